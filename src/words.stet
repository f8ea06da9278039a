// Splits what the player types into plain, lower-case words.
import unicode

pub const articles: [Str] = ["the", "a", "an", "my", "our", "your", "some"]

pub const particles: [Str] = [
  "up", "down", "back", "out", "off", "again", "around", "away", "please",
]

pub const conjunctions: [Str] = ["and", "then", "but"]
const abbreviations: [Str] = ["mr", "mrs", "ms", "dr", "st"]

pub fn split(line: Str) -> List<Text> {
  var spaced = ""
  for char in unicode.lower(line).replace("’", "'").chars {
    if is_in_a_word(char) { spaced.push_char(char) } else { spaced.push(' ') }
  }

  typed = spaced.words().map(word => word.trim_chars("'")).filter(word => not word.is_empty())
  var words = List<Text>()
  for at, word in typed { words.append(spelled_out(word, typed.get(at + 1) else "")) }
  words
}

fn is_in_a_word(char: Char) -> Bool {
  unicode.is_letter(char) or char.is_digit() or char is '\'' | '’'
}

// The next word tells "the duck's a shark" from "the duck's hat".
fn spelled_out(word: Str, next: Str) -> List<Text> {
  if word.strip_suffix("'s") is some(stem) and stem != "let" {
    is_verb = stem is "it" | "that" | "he" | "she" | "who" | "what" | "where"
      or articles.has(next)
      or next is "not" | "just" | "only"
    if is_verb { return [stem, "is"] }
  }

  match word {
    "i'm" | "im" => ["i", "am"]
    "you're" | "youre" => ["you", "are"]
    "isn't" | "isnt" => ["is", "not"]
    "aren't" | "arent" => ["are", "not"]
    else => [word]
  }
}

// One word as it was typed, in lower case, and where it is in the line.
pub data Span { word: Text, start: Int, end: Int }

pub fn spans(line: Str) -> List<Span> {
  var found = List<Span>(), start = 0
  for (end, char) in unicode.char_indices(line + " ") {
    if is_in_a_word(char) { continue }
    word = split(line[start..end]).join(" ")
    if not word.is_empty() { found.push(Span { word, start, end }) }
    start = end + char.utf8_size()
  }

  found
}

// The words between one punctuation mark or conjunction and the next, and where they are in the
// line.
pub data Piece { words: List<Text>, start: Int, end: Int }

pub fn pieces(line: Str, other_joints: [Str] = []) -> List<Piece> {
  var found = List<Piece>(), start = 0
  for (end, next_start) in breaks(line, conjunctions + other_joints) + [(line.size, line.size)] {
    words = split(line[start..end])
    if not words.is_empty() { found.push(Piece { words, start, end }) }
    start = next_start
  }

  found
}

// Where each punctuation mark and conjunction starts and ends.
fn breaks(line: Str, joints: [Str]) -> List<(Int, Int)> {
  var found = List<(Int, Int)>(), word_start = 0
  for (at, char) in unicode.char_indices(line + " ") {
    if is_in_a_word(char) { continue }
    word = line[word_start..at]
    if joints.any(each => word.equals_no_case_ascii(each)) { found.push((word_start, at)) }
    word_start = at + char.utf8_size()
    if char == '.' and abbreviations.any(each => word.equals_no_case_ascii(each)) { continue }
    is_dash = char is '–' | '—' or (char == '-' and word.is_empty())
    if is_dash or char is ',' | ';' | ':' | '.' | '!' | '?' | '…' | '(' | ')' | '/' | '&' {
      found.push((at, word_start))
    }
  }

  found
}

// All of the line from the first of these pieces to the last.
pub fn text_of(run: [Piece], line: Str) -> Str { line[run[0].start..run[run.size - 1].end].trim() }

pub fn has_any(words: [Text], wanted: [Str]) -> Bool { words.any(word => wanted.has(word)) }

pub fn is_negative(word: Str) -> Bool {
  word is "not" | "never" | "cannot" | "cant" | "dont" | "wont" or word.ends_with("n't")
}

pub fn without(words: [Text], unwanted: [Str]) -> List<Text> {
  words.filter(word => not unwanted.has(word))
}

// With a space at each end, a phrase can only match whole words. Searching the text is quick even
// if a role's name runs to thousands of words.
fn padded(phrase: Str) -> Text { " {phrase} " }

// Where the first run of words that spells the phrase begins.
pub fn find_phrase(words: [Text], phrase: Str) -> Int? {
  text = padded(words.join(" "))
  text[..(try text.find_bytes(padded(phrase)))].count(" ")
}

pub fn has_phrase(words: [Text], phrase: Str) -> Bool { find_phrase(words, phrase) is not none }

// The words, with `stand_in` wherever a run of them spells the phrase, unless that run comes
// straight after one that was replaced.
pub fn replaced(words: [Text], phrase: Str, stand_in: Str) -> List<Text> {
  padded(words.join(" ")).replace(padded(phrase), padded(stand_in)).words().map(word => "{word}")
}

expect split("  It's NOT a sponge!") == ["it", "is", "not", "a", "sponge"]
expect split("the duck’s a king's 'pet'") == ["the", "duck", "is", "a", "king's", "pet"]
expect split("let's just pretend") == ["let's", "just", "pretend"]
expect split("Zoë\u{1b}$$ ''") == ["zoë"]

expect pieces("Zoë, AND then sand-pie - oh…").map(piece => piece.words.join(" "))
  == ["zoë", "sand pie", "oh"]

expect find_phrase(split("the pirate ships and a pirate ship"), "pirate ship") == 5
expect find_phrase(split("pirate ship"), "pirate ship") == 0
expect find_phrase([], "ship") == none
