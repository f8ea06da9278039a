// The words around an answer that aren't part of it, as in "um, maybe a whale, please".
import ./speech
import ./words { Span }

// The line without its hedges. They may come on either side of a "say", which is kept.
pub fn dropped_from(line: Str) -> Text {
  spans = words.spans(line)
  if spans.get(opening_run(spans)) is some(verb) and speech.is_marked(verb.word) {
    return "{verb.word} {trimmed(line[verb.end..])}"
  }

  trimmed(line)
}

// This cuts the text and not its words, since capitals and punctuation matter to what's left.
fn trimmed(line: Str) -> Str {
  spans = words.spans(line)
  first = opening_run(spans)
  var last = spans.size - 1
  while last >= first and is_closing(line, spans, last) { last -= 1 }
  if last < first { return line }  // Hedges alone are an answer.

  start = line[..spans[first].start].trim_suffix("\"").size
  line[start..spans.get(last + 1)?.start else line.size]
}

fn is_closing(line: Str, spans: [Span], at: Int) -> Bool {
  Span { word, start, .. } = spans[at]
  word == "please" or (word == "admiral" and at > 0 and line[spans[at - 1].end..start].has(','))
}

// How many words at the start are hedges.
fn opening_run(spans: [Span]) -> Int {
  said = spans.map(span => span.word)
  var count = 0
  while opening_size(said[count..]) is some(size) { count += size }
  count
}

// How many words the hedge has, if these begin with one that can open an answer.
pub fn opening_size(said: [Text]) -> Int? {
  match said {
    ["um" | "hmm" | "yes" | "ok" | "okay" | "maybe" | "perhaps", ..] => 1
    ["how" | "what", "about", ..] | ["i", "think", ..] => 2
    else => none
  }
}

// The words of a command without the hedges before it, or a "please" at either end.
pub fn dropped_from_a_command(said: [Text]) -> [Text] {
  var start = 0, end = said.size
  while start < end {
    size = if said[start] is "please" | "now" { some(1) } else { opening_size(said[start..]) }
    start += size else break
  }

  while start < end and said[end - 1] == "please" { end -= 1 }
  said[start..end]
}

const pleasantries: [Str] = [
  "aye", "hello", "hi", "ahoy", "sorry", "what", "why", "admiral", "please",
]

// Whether there's nothing here but hedges and pleasantries, in any order.
pub fn is_small_talk(said: [Text]) -> Bool {
  var at = 0
  while at < said.size {
    size = opening_size(said[at..])
    if size is none and not pleasantries.has(said[at]) { return false }
    at += size else 1
  }

  true
}
