// Reads the lines that the player says aloud.
import unicode
import ./context { Context }
import ./names
import ./roles { Role }
import ./stage { Stage }
import ./things { Thing }
import ./words { articles, has_any, without }

part sentences

pub type Person = player | nell

pub type Form =
  | statement(Thing, Role)                     // The duck is a shark.
  | proposal(Thing, Role)                      // Pretend the duck is a shark.
  | denial(Thing, Role)                        // The duck is not a shark.
  | identity(Person, Role, is_affirmed: Bool)  // I am the Sea King.
  | question(Thing)                            // Who is the duck?
  | decree(Thing?)                             // I command the ship to rise.
  | supposition                                // Pretend the ship can fly.
  | remark(Thing?)

pub fn Form.says_who_is_who(self) -> Bool {
  self is :statement(_, _) | :proposal(_, _) | :denial(_, _) | :identity(_, _, _)
}

pub fn Form.topic(self) -> Thing? {
  match self {
    :statement(thing, _) | :proposal(thing, _) | :denial(thing, _) | :question(thing) => thing
    :decree(thing) | :remark(thing) => thing
    :identity(_, _, _) | :supposition => none
  }
}

// `as_role` reads all of the words as a role, in case Nell has just asked for one.
pub data Speech {
  line: Text,
  words: List<Text>,
  form: Form,
  as_role: Role?,
  is_mere_talk: Bool = false,
}

// Read as a sentence, "if it roars, make it a big storm" would give "it" a new role.
pub fn Speech.as_mere_talk(self) -> Speech {
  form: Form = if @form.says_who_is_who() { :remark(@form.topic()) } else { @form }
  Speech { ..self, form, as_role: none, is_mere_talk: true }
}

const titles: [Str] = ["shrimp", "admiral", "king"]

const speaking_verbs: [Str] = ["say", "shout", "whisper", "sing", "ask", "answer"]

const linking_verbs: [Str] = ["is", "am", "are", "be", "becomes", "as"]

const fillers: [Str] = [
  "just", "only", "really", "actually", "still", "now", "instead", "again", "not", "please", "even",
  "definitely", "certainly", "obviously", "clearly",
]

// Words that may follow a role's name, as in "the ship today" or "the captain who steers".
const afterwords: [Str] = [
  "who", "which", "that", "so", "when", "while", "since", "for", "in", "on", "at", "with", "too",
  "today", "any", "anymore", "admiral", "nell",
]

// In "a friend of the captain", the role after one of these words is somebody else's.
const links: [Str] = ["of", "to", "for", "with", "in", "on"]

// What the player and Nell are outside the story.
const real_people: [Str] = [
  "father", "mother", "daddy", "mommy", "mummy", "parent", "grownup", "adult", "child", "kid",
  "daughter", "person", "human",
]

// Whether the player marked the line as speech.
pub fn is_marked(line: Str) -> Bool { is_marked_with(line, words.split(line)) }

// The same, for a line that has been split already.
pub fn is_marked_with(line: Str, typed: [Text]) -> Bool {
  line.trim().starts_with("\"") or speaking_verbs.has(typed.first() else "")
}

pub fn read(context: Context, line: Str) -> Speech {
  var said = words.split(line)
  if speaking_verbs.has(said.first() else "") { _ = said.remove(0) }
  form = form_of(context, line, said)
    else if said is ["pretend", _, ..] | ["let's" | "lets", "pretend", ..] {
      :supposition
    } else {
      :remark(thing_in(context, said))
    }

  Speech { line, words: said, form, as_role: role_from(said, line) }
}

fn thing_in(context: Context, phrase: [Text]) -> Thing? {
  if names.exact_player(context.stage, phrase) is some(thing) { return thing }
  some(context.find(without(phrase, articles))) catch muddle {
    if muddle is :unknown_name { thing_by_part_of_its_name(context.stage, phrase) } else { none }
  }
}

// The words around "the big one" aren't added to its name, in "ok, the big one is hungry".
fn thing_by_part_of_its_name(stage: Stage, phrase: [Text]) -> Thing? {
  end = phrase.find("one").map(at => at + 1) else phrase.size
  start = try phrase[..end].find_last_where(word => articles.has(word))
  some(names.find(stage, none, phrase[start + 1..end])) catch _ { none }
}

fn is_a_title(stage: Stage, phrase: [Text]) -> Bool {
  names.exact_player(stage, phrase) is not none
}

fn form_of(context: Context, line: Str, said: [Text]) -> Form? {
  // The "as" in "no such thing as a shark" gives nothing a role.
  if says_no_such_thing(said) { return none }

  match said {
    ["command" | "order", ..] | ["i", "command" | "order", ..] =>
      return :decree(thing_in(context, said))
    ["who" | "what", "is" | "was", ..] if has_real_name(said) => return question(context, said[2..])
    ["who", "is" | "was", ..] => return question(context, said[2..])
    else => {}
  }

  // "Turn it into a whale" asks as "make it be a whale" does, but "into the wind" is steering.
  if said.first_items(2).find("turn") is some(verb_at)
      and said.find("into") is some(at)
      and at > verb_at + 1
      and said.get(at + 1) != "the" {
    return read_sentence(
      context,
      line,
      said[..verb_at] + ["make"] + said[verb_at + 1..at] + ["be"] + said[at + 1..],
    )
  }

  read_sentence(context, line, said)
}

// The name has to come first, since "who is steering the ship" doesn't ask who the ship is.
fn question(context: Context, asked: [Text]) -> Form? {
  thing = try thing_in(context, asked)
  if articles.has(asked[0]) or names.may_mean(context.stage, thing, asked[0]) {
    :question(thing)
  } else {
    none
  }
}

// If the words call something made up, returns the one that gives it away. They have to come first
// or follow "is", since "tell us a story" and "he made up a song" are harmless.
pub fn word_for_made_up(said: [Text]) -> Str? {
  var is_after_verb = true, is_belittled = false
  for at, word in said {
    if is_after_verb {
      match said[at..] {
        ["make", "believe", _, ..] if at == 0 => {}  // This asks her to pretend.
        ["made", "up", "of", ..] => {}
        ["make", "believe", ..] => return "believe"
        ["made", "up", ..] | ["makebelieve", ..] => return word
        ["a", "story", ..] | ["a", _, "story", ..] if is_belittled => return "story"
        else => {}
      }
    }

    is_belittled = word is "just" | "only" | "all"
    if not is_belittled and (not fillers.has(word) or word == "not") {
      is_after_verb = word is "is" | "am" | "are" | "was" | "were" | "its" | "they're"
        or (word.ends_with("'s") and word != "let's")
    }
  }

  none
}

pub fn says_no_such_thing(said: [Text]) -> Bool { words.has_phrase(said, "no such thing") }

fn has_real_name(phrase: [Text]) -> Bool { phrase.any(word => names.real_thing(word) is not none) }

pub fn has_verb(said: [Text]) -> Bool { halves(said) is not none }

// "The comb is a..." has its role still to come.
pub fn can_end_a_statement(said: [Text]) -> Bool {
  last = said.last() else return false
  not linking_verbs.has(last) and not articles.has(last) and last != "not"
}

// Splits a sentence into its subject and what's said of it.
fn halves(said: [Text]) -> ([Text], [Text])? {
  if said.find_where(word => linking_verbs.has(word)) is some(at) {
    return (said[..at], said[at + 1..])
  }

  // "Make the duck a shark" has no verb between the two.
  if said is not ["make" | "call" | "declare", _, ..] { return none }
  at = 2 + (try said[2..].find_where(word => articles.has(word)))
  (said[1..at], said[at..])
}

pub fn has_a_known_noun(stage: Stage, phrase: [Text]) -> Bool {
  said = words.replaced(phrase, "grown up", "grownup")
  said.any(word => Role(word).kind is not :mystery or titles.has(word) or real_people.has(word))
    or stage.roles.any((_, role) => has_any(said, [role.noun()]))
}

pub fn before_afterwords(name: [Text]) -> [Text] { before_any(name, afterwords) }
fn before_a_link(name: [Text]) -> [Text] { before_any(name, links) }

// A name keeps its first word, whatever that is.
pub fn before_any(name: [Text], endings: [Str]) -> [Text] {
  name[..name[1..].find_where(word => endings.has(word)).map(at => at + 1) else name.size]
}

fn role_from(phrase: [Text], line: Str) -> Role? {
  name = phrase[(try phrase.find_where(word => not articles.has(word)))..]
  role = Role(name.join(" "))
  if as_proper_name(phrase, line) is some(title) { Role { ..role, title } } else { role }
}

// The phrase as the line spells it, if its words are capitalized there.
fn as_proper_name(phrase: [Text], line: Str) -> Text? {
  if articles.has(try phrase.first()) { return none }
  var capitalized = Map<Text, Text>()
  for span in words.spans(line) {
    typed = line[span.start..span.end].replace("’", "'")
    if is_capitalized(typed.trim_chars("'")) { capitalized[span.word] = typed.trim_chars("'") }
  }

  var spelled = List<Text>()
  for at, word in phrase {
    is_link = 0 < at < phrase.size - 1 and word is "the" | "of"
    spelled.push(if is_link { word } else { try capitalized.get(word) })
  }

  spelled.join(" ")
}

// "GREAT" is only shouted.
fn is_capitalized(word: Str) -> Bool {
  chars = word.char_list()
  unicode.is_upper(chars[0])
    and (chars.size == 1 or chars.any(char => unicode.is_lower(char) or char.is_digit()))
}
