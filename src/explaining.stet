// Reads a line that says why a mishap happened.
import printf
import unicode
import ./hedges
import ./names
import ./objections { Objection }
import ./reasons { Mishap, MishapKind }
import ./speech
import ./stage { Stage }
import ./things { Thing }
import ./words { articles, has_any }

// Which mishap the player means. It may never have happened.
pub type Subject =
  | last                 // Because...
  | last_of(MishapKind)  // It sank because...
  | named(Mishap)        // The ship sank because...
  | misnamed(Objection)  // The sponge sank because...
  | unknown              // The piano sank because...

pub fn Subject.among(self, mishaps: [Mishap]) -> Mishap? {
  match self {
    :last => mishaps.last()
    :last_of(kind) => mishaps.last_where(each => each.kind == kind)
    :named(mishap) => mishaps.last_where(each => each == mishap)
    :misnamed(_) | :unknown => none
  }
}

pub data Offer { subject: Subject, reason: Text }

// Returns none unless the line is `because REASON` or `NAME KIND because REASON`.
pub fn read(stage: Stage, line: Str) -> Offer? {
  if not line.lower_ascii().contains("because") { return none }
  spans = words.spans(line)
  said = spans.map(span => span.word)
  start = lead_in_size(said)
  for at, span in spans {
    if span.word != "because" { continue }
    subject: Subject = if at == start {
      :last
    } else {
      kind = kind_at_end(said[..at]) else continue
      name_end = spans[at - kind.words.words().count()].start
      try subject_of(stage, words.split(line[..name_end]), kind)
    }

    return Offer { subject, reason: try reason_in(line[span.end..]) }
  }

  none
}

// How many words at the start only lead in, as in "no, I think that's".
fn lead_in_size(said: [Text]) -> Int {
  var count = 0
  loop {
    count += match said[count..] {
      ["that", "is", ..] => 2
      ["no" | "that is" | "thats", ..] => 1
      [word, ..] if speech.is_marked(word) => 1
      else => hedges.opening_size(said[count..]) else return count
    }
  }
}

fn kind_at_end(said: [Text]) -> MishapKind? {
  ending = " {said.last_items(2).join(" ")}"
  MishapKind.all.first_where(kind => ending.ends_with(" {kind.words}"))
}

// Returns none if there's more than a name after the lead-in, as in "fix the ship that".
fn subject_of(stage: Stage, opening: [Text], kind: MishapKind) -> Subject? {
  name = opening[start_of_name(stage, opening)..]
  last = try name.last()
  if names.exact_player(stage, name) is some(thing) { return :named(Mishap { thing, kind }) }
  if names.pronouns.has(last) {
    return if name.size == 1 { :last_of(kind) } else { none }
  }

  is_old = names.is_an_old_name(stage, name)
  is_a_clause = has_any(name[1..], articles) or speech.has_verb(name) or last.ends_with("'s")
  if is_a_clause and not is_old { return none }

  has_article = articles.has(name[0])
  thing = names.find(stage, none, words.without(name, articles)) catch muddle {
    if muddle is :outdated(player) and (has_article or is_old or name.size == 1) {
      return :misnamed(:outdated(player, stage.roles.get(player)))
    }

    if not has_article { return none }
    return if objections.to_words(stage, name) is some(slip) { :misnamed(slip) } else { :unknown }
  }

  // "The ship never sank" gives no reason for its sinking.
  if last != "one" and not names.may_mean(stage, thing, last) { return none }
  if not has_article and not names.may_mean(stage, thing, name[0]) { return none }
  if slip_in(stage, thing, name) is some(slip) {
    :misnamed(slip)
  } else {
    :named(Mishap { thing, kind })
  }
}

// A title such as "No Beard" may begin with what would otherwise lead in.
fn start_of_name(stage: Stage, opening: [Text]) -> Int {
  var start = lead_in_size(opening)
  for _, role in stage.roles {
    title = words.split(role.title)
    if opening.last_items(title.size) == title { start = min(start, opening.size - title.size) }
  }

  start
}

// "The soap" is a slip even if something else is the soap monster.
fn slip_in(stage: Stage, thing: Thing, name: [Text]) -> Objection? {
  if stage.roles.get(thing) is some(role)
      and names.is_real_name(stage, thing, name)
      and not role.is_known_by(Set.of(name)) {
    return :real_name(thing, role)
  }

  objections.to_words(stage, name)
}

// The text as it was typed, less the punctuation at its ends. Returns none if it has no word.
fn reason_in(text: Str) -> Text? {
  worded = text[..(try words.spans(text).last()).end]
  bare = unicode.trim_where(text, char => match char {
    '.' | ',' | ';' | ':' | '!' | '?' | '…' | '-' | '–' | '—' => true
    '"' => not worded.contains("\"")
    '”' => not worded.contains("“")
    '\'' | '’' => not worded.contains(" '") and not worded.contains("‘")
    ')' => not worded.contains("(")
    else => char.is_space()
  })

  // Nell will say it back, to a terminal.
  printf.replace_control_chars(bare.replace("\t", " "))
}
