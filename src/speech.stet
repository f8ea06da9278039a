// Reads the lines that the player says aloud.
import unicode
import ./context { Context }
import ./names
import ./roles { Role }
import ./stage { Stage }
import ./things { Thing }
import ./words { articles, has_any, without }

pub type Person = player | nell

pub type Form =
  | statement(Thing, Role)                     // The duck is a shark.
  | proposal(Thing, Role)                      // Pretend the duck is a shark.
  | denial(Thing, Role)                        // The duck is not a shark.
  | identity(Person, Role, is_affirmed: Bool)  // I am the Sea King.
  | question(Thing)                            // Who is the duck?
  | decree(Thing?)                             // I command the ship to rise.
  | supposition                                // Pretend the ship can fly.
  | remark(Thing?)

pub fn Form.says_who_is_who(self) -> Bool {
  self is :statement(_, _) | :proposal(_, _) | :denial(_, _) | :identity(_, _, _)
}

pub fn Form.topic(self) -> Thing? {
  match self {
    :statement(thing, _) | :proposal(thing, _) | :denial(thing, _) | :question(thing) => thing
    :decree(thing) | :remark(thing) => thing
    :identity(_, _, _) | :supposition => none
  }
}

// `as_role` reads all of the words as a role, in case Nell has just asked for one.
pub data Speech {
  line: Text,
  words: List<Text>,
  form: Form,
  as_role: Role?,
  is_mere_talk: Bool = false,
}

// Read as a sentence, "if it roars, make it a big storm" would give "it" a new role.
pub fn Speech.as_mere_talk(self) -> Speech {
  form: Form = if @form.says_who_is_who() { :remark(@form.topic()) } else { @form }
  Speech { ..self, form, as_role: none, is_mere_talk: true }
}

const titles: [Str] = ["shrimp", "admiral", "king"]

const speaking_verbs: [Str] = ["say", "shout", "whisper", "sing", "ask", "answer"]

const linking_verbs: [Str] = ["is", "am", "are", "be", "becomes", "as"]

const proposing_words: [Str] = [
  "pretend", "let's", "lets", "let", "now", "instead", "suppose", "if", "be", "becomes", "make",
  "cast", "recast", "declare",
]

const casting_verbs: [Str] = ["make", "let", "suppose", "cast", "recast", "declare"]
const casting_helpers: [Str] = ["believe", "can", "become", "turn", "change", "into", "to", "now"]

const fillers: [Str] = [
  "just", "only", "really", "actually", "still", "now", "instead", "again", "not", "please", "even",
  "definitely", "certainly", "obviously", "clearly",
]

// Words that begin a description, as in "the soap is slippery", and not a role.
const describing_words: [Str] = [
  "in", "on", "at", "under", "so", "very", "too", "wet", "dry", "soggy", "slippery", "gone", "sunk",
  "yellow", "nice", "real", "fake", "pretend", "here", "there", "empty", "full", "half", "heavy",
  "upside", "worn", "melted", "next", "near", "beside", "behind", "no", "never",
]

// Words that may follow a role's name, as in "the ship today" or "the captain who steers".
const afterwords: [Str] = [
  "who", "which", "that", "so", "when", "while", "since", "for", "in", "on", "at", "with", "too",
  "today", "any", "anymore", "admiral", "nell",
]

// In "a friend of the captain", the role after one of these words is somebody else's.
const links: [Str] = ["of", "to", "for", "with", "in", "on"]

// What the player and Nell are outside the story.
const real_people: [Str] = [
  "father", "mother", "daddy", "mommy", "mummy", "parent", "grownup", "adult", "child", "kid",
  "daughter", "person", "human",
]

// Whether the player marked the line as speech.
pub fn is_marked(line: Str) -> Bool {
  line.trim().starts_with("\"") or speaking_verbs.has(words.split(line).first() else "")
}

pub fn read(context: Context, line: Str) -> Speech {
  var said = words.split(line)
  if speaking_verbs.has(said.first() else "") { _ = said.remove(0) }
  listener = Listener { context, line }
  form = listener.form(said)
    else if said is ["pretend", _, ..] | ["let's" | "lets", "pretend", ..] {
      :supposition
    } else {
      :remark(listener.thing(said))
    }

  Speech { line, words: said, form, as_role: role_from(said, line) }
}

data Listener { context: Context, line: Str }

fn Listener.thing(self, phrase: [Text]) -> Thing? {
  if names.exact_player(@context.stage, phrase) is some(thing) { return thing }
  some(@context.find(without(phrase, articles))) catch muddle {
    if muddle is :unknown_name { @thing_by_part_of_its_name(phrase) } else { none }
  }
}

// The words around "the big one" aren't added to its name, in "ok, the big one is hungry".
fn Listener.thing_by_part_of_its_name(self, phrase: [Text]) -> Thing? {
  end = phrase.find("one").map(at => at + 1) else phrase.size
  start = try phrase[..end].find_last_where(word => articles.has(word))
  some(names.find(@context.stage, none, phrase[start + 1..end])) catch _ { none }
}

fn Listener.is_a_title(self, phrase: [Text]) -> Bool {
  names.exact_player(@context.stage, phrase) is not none
}

fn Listener.form(self, said: [Text]) -> Form? {
  // The "as" in "no such thing as a shark" gives nothing a role.
  if says_no_such_thing(said) { return none }

  match said {
    ["command" | "order", ..] | ["i", "command" | "order", ..] => return :decree(@thing(said))
    ["who" | "what", "is" | "was", ..] if has_real_name(said) => return @question(said[2..])
    ["who", "is" | "was", ..] => return @question(said[2..])
    else => {}
  }

  // "Turn it into a whale" asks as "make it be a whale" does, but "into the wind" is steering.
  if said.first_items(2).find("turn") is some(verb_at)
      and said.find("into") is some(at)
      and at > verb_at + 1
      and said.get(at + 1) != "the" {
    return @sentence(said[..verb_at] + ["make"] + said[verb_at + 1..at] + ["be"] + said[at + 1..])
  }

  @sentence(said)
}

// The name has to come first, since "who is steering the ship" doesn't ask who the ship is.
fn Listener.question(self, asked: [Text]) -> Form? {
  thing = try @thing(asked)
  if articles.has(asked[0]) or names.may_mean(@context.stage, thing, asked[0]) {
    :question(thing)
  } else {
    none
  }
}

fn Listener.sentence(self, said: [Text]) -> Form? {
  (subject, predicate) = try halves(said)
  opening = said[..said.size - predicate.size]
  is_denial = predicate.has("not")
  noun_phrase = without(before_instead_of(predicate), fillers)
  if subject.last() is some("i" | "you") {
    is_title = has_any(without(noun_phrase, ["sea"]).first_items(1), titles)
    is_judged = is_title or (@is_plainly_a_role(noun_phrase) and @names_somebody(noun_phrase))
    if not is_judged { return none }
    person: Person = if subject.has("i") { :player } else { :nell }
    return :identity(person, try role_from(noun_phrase, @line), not is_denial)
  }

  // "The ship is the sponge" gives the role first.
  topic = @without_asking_words(subject)
  is_reversed = noun_phrase is ["the", _]
    and has_real_name(noun_phrase)
    and (@is_a_title(topic) or (topic is ["the", ..] and not has_real_name(topic)))
  name: [Text] = if is_reversed { noun_phrase } else { topic }
  if @names_only_a_relation(topic)
      and not has_real_name(said)
      and not @is_asking(opening, predicate, name) {
    return none
  }

  // "It's just a sponge" is about the sponge, whatever was touched last.
  is_pointing = topic is [word]
    and names.pronouns.has(word)
    and noun_phrase.last() is some(noun)
    and names.real_thing(noun) is not none
    and not @is_asking(opening, predicate, name)
  thing = try @thing(if is_pointing { noun_phrase } else { name })
  role = try role_from(if is_reversed { topic } else { noun_phrase }, @line)
  if is_denial {
    // "The sponge is not wet" is a remark, as "the sponge is wet" is.
    is_remark = @gives_away_a_real_name(said) and not @can_be_denied(noun_phrase)
    return if is_remark { none } else { :denial(thing, role) }
  }

  if word_for_made_up(said) is not none and @context.stage.player_of(role.name) is none {
    return none
  }

  current = @context.stage.roles.get(thing)
  if not @is_plainly_a_role(noun_phrase) {
    // A name that the thing has already needs no capital, and may have words after it.
    if has_real_name(name) and words.split(@context.stage.title(thing))[0] == noun_phrase[0] {
      return if @is_refusing(thing, opening) {
        :denial(thing, role)
      } else {
        :statement(thing, role)
      }
    }

    is_description = describing_words.has(noun_phrase[0])
      or noun_phrase[0].ends_with("ing")
      or says_how_much(noun_phrase)

    // "The soap is cheese" gives a role, but "this is fun" doesn't.
    is_comment = not has_real_name(name) and not @is_asking(opening, predicate, name)
    if is_description or is_comment or current is not none { return none }
  }

  if @is_refusing(thing, opening) { return :denial(thing, role) }
  if @is_asking(opening, predicate, name) { return :proposal(thing, role) }

  // "Make the ship go to the island" doesn't say that it's an island.
  if said is ["make", ..] { return none }

  // "The captain is a hero" is talk inside the story, and doesn't say who plays what.
  is_in_story = not is_reversed
    and not names.is_real_name(@context.stage, thing, topic)
    and @context.stage.player_of(role.name) is none
  if is_in_story and current is some(played) and @only_describes(role, played) { return none }

  :statement(thing, role)
}

// "The friend of the captain" isn't the captain.
fn Listener.names_only_a_relation(self, subject: [Text]) -> Bool {
  name = subject[(subject.find_where(word => articles.has(word)) else return false)..]
  head = before_a_link(name)
  head.size < name.size and not @is_a_title(name) and @thing(head) is none
}

// The captain may be called "a sailor" or "a friend of the whale", but not "the giraffe on the
// ship" if there's a giraffe.
fn Listener.only_describes(self, said: Role, played: Role) -> Bool {
  given = Role(before_a_link(words.split(said.name)).join(" "))
  given.could_describe(played)
    and (@context.stage.player_of(given.name) is none or said.could_describe(played))
}

fn Listener.gives_away_a_real_name(self, said: [Text]) -> Bool {
  real_names = Set.of(
    said.filter(
      word => names.real_thing_in_any_form(word) is some(thing) and @context.stage.roles.has(thing)
    )
  )
  real_names.any(word => not @context.stage.roles.any((_, role) => role.name.words().has(word)))
}

// A plain role can be, or one in use. "Not real" has an objection of its own.
fn Listener.can_be_denied(self, phrase: [Text]) -> Bool {
  named = before_afterwords(phrase)
  @is_plainly_a_role(named)
    or names.is_a_role(@context.stage, named)
    or @begins_with_a_role(phrase)
    or phrase.has("real")
}

// Those in a role's name are kept, since "the pretend shark" needn't be the shark.
fn Listener.without_asking_words(self, subject: [Text]) -> List<Text> {
  start = subject.find_where(word => not proposing_words.has(word)) else subject.size
  if @is_a_title(subject[start..]) { subject[start..] } else { without(subject, proposing_words) }
}

// "The duck can't be" and "don't pretend" refuse a role. "Why not pretend" and "don't forget"
// don't.
fn Listener.is_refusing(self, thing: Thing, opening: [Text]) -> Bool {
  said = @without_its_name(thing, opening)
  at = said.find_last_where(word => words.is_negative(word)) else return false
  rest = said[at + 1..]
  is_a_suggestion = said.has("why") or rest is ["we" | "you", ..]
  is_reassuring = rest is ["forget" | "worry" | "mind" | "care" | "wait", ..]
  not is_a_suggestion and not is_reassuring and has_any(rest, proposing_words + ["think"])
}

// Nothing is asked by the "make" in "the make-believe whale".
fn Listener.without_its_name(self, thing: Thing, said: [Text]) -> List<Text> {
  words.replaced(said, @context.stage.roles.get(thing)?.name else "it", "it")
}

// Whether a sentence asks for a new role for the thing that it calls `name`. Words such as "now"
// and "if" are common inside the story, so they only ask beside a real name.
fn Listener.is_asking(self, opening: [Text], predicate: [Text], name: [Text]) -> Bool {
  if not has_any(opening + predicate, proposing_words) or predicate.has("pretend") { return false }
  thing = @thing(name) else return false
  request = @without_its_name(thing, opening)
  said = request + if @is_a_title(predicate) { [] } else { predicate }
  if not has_any(said, proposing_words) { return false }
  names.is_real_name(@context.stage, thing, name)
    or has_any(request, ["pretend", "becomes"])
    or said.has("instead")
    or @is_told_to_cast(thing, request)
}

// The verb's object has to be the thing and no more, as it isn't in "make sure the ship is a
// beauty" or "make the captain walk the plank".
fn Listener.is_told_to_cast(self, thing: Thing, opening: [Text]) -> Bool {
  at = opening.find_last_where(word => casting_verbs.has(word)) else return false
  if opening[..=at] is [.., "i", "suppose"] | [.., "don't" | "not" | "never", _] { return false }
  if opening is [.., verb, "to"] and verb is not "turn" | "change" { return false }
  object = without(opening[at + 1..], linking_verbs + casting_helpers)
  (some(first), some(last)) = (object.first(), object.last()) else return false

  // In "cast off! the show-off is a hero", the name doesn't begin until the article.
  openers = articles + names.pronouns
  begins_a_name = openers.has(first)
    or (names.may_mean(@context.stage, thing, first) and not has_any(object, openers))
  begins_a_name and names.may_mean(@context.stage, thing, last)
}

// If the words call something made up, returns the one that gives it away. They have to come first
// or follow "is", since "tell us a story" and "he made up a song" are harmless.
pub fn word_for_made_up(said: [Text]) -> Str? {
  var is_after_verb = true, is_belittled = false
  for at, word in said {
    if is_after_verb {
      match said[at..] {
        ["make", "believe", _, ..] if at == 0 => {}  // This asks her to pretend.
        ["made", "up", "of", ..] => {}
        ["make", "believe", ..] => return "believe"
        ["made", "up", ..] | ["makebelieve", ..] => return word
        ["a", "story", ..] | ["a", _, "story", ..] if is_belittled => return "story"
        else => {}
      }
    }

    is_belittled = word is "just" | "only" | "all"
    if not is_belittled and (not fillers.has(word) or word == "not") {
      is_after_verb = word is "is" | "am" | "are" | "was" | "were" | "its" | "they're"
        or (word.ends_with("'s") and word != "let's")
    }
  }

  none
}

pub fn says_no_such_thing(said: [Text]) -> Bool { words.has_phrase(said, "no such thing") }

fn has_real_name(phrase: [Text]) -> Bool { phrase.any(word => names.real_thing(word) is not none) }

pub fn has_verb(said: [Text]) -> Bool { halves(said) is not none }

// "The comb is a..." has its role still to come.
pub fn can_end_a_statement(said: [Text]) -> Bool {
  last = said.last() else return false
  not linking_verbs.has(last) and not articles.has(last) and last != "not"
}

// Splits a sentence into its subject and what's said of it.
fn halves(said: [Text]) -> ([Text], [Text])? {
  if said.find_where(word => linking_verbs.has(word)) is some(at) {
    return (said[..at], said[at + 1..])
  }

  // "Make the duck a shark" has no verb between the two.
  if said is not ["make" | "call" | "declare", _, ..] { return none }
  at = 2 + (try said[2..].find_where(word => articles.has(word)))
  (said[1..at], said[at..])
}

fn Listener.is_plainly_a_role(self, phrase: [Text]) -> Bool {
  first = phrase.first() else return false
  (articles.has(first) and not says_how_much(phrase))
    or Role(first).kind is not :mystery
    or as_proper_name(phrase, @line) is not none
}

// "A brave pirate" and "the Great Gonzo" do, but "the hero of the ship" is only a compliment.
fn Listener.names_somebody(self, phrase: [Text]) -> Bool {
  start = phrase.find_where(word => not articles.has(word)) else return false
  name = phrase[start..]
  named = before_a_link(before_afterwords(name))
  has_a_known_noun(@context.stage, named)
    or name.get(named.size) == "admiral"
    or @begins_with_a_role(name)
    or (phrase is not ["a" | "an", ..] and as_proper_name(name, @line) is not none)
}

// Whether the words begin with the whole name of a role that's in use.
fn Listener.begins_with_a_role(self, phrase: [Text]) -> Bool {
  said = "{phrase.join(" ")} "
  @context.stage.roles.any((_, role) => said.starts_with("{role.name} "))
}

pub fn has_a_known_noun(stage: Stage, phrase: [Text]) -> Bool {
  said = words.replaced(phrase, "grown up", "grownup")
  said.any(word => Role(word).kind is not :mystery or titles.has(word) or real_people.has(word))
    or stage.roles.any((_, role) => has_any(said, [role.noun()]))
}

pub fn before_afterwords(name: [Text]) -> [Text] { before_any(name, afterwords) }
fn before_a_link(name: [Text]) -> [Text] { before_any(name, links) }

// A name keeps its first word, whatever that is.
pub fn before_any(name: [Text], endings: [Str]) -> [Text] {
  name[..name[1..].find_where(word => endings.has(word)).map(at => at + 1) else name.size]
}

fn before_instead_of(phrase: [Text]) -> [Text] {
  if phrase.find("instead") is some(at) and phrase.get(at + 1) == "of" {
    phrase[..at]
  } else {
    phrase
  }
}

// "A bit wet" does, but "a bit of cheese" is something.
fn says_how_much(phrase: [Text]) -> Bool {
  phrase is ["a", "bit" | "lot", next, ..] and next != "of"
}

fn role_from(phrase: [Text], line: Str) -> Role? {
  name = phrase[(try phrase.find_where(word => not articles.has(word)))..]
  role = Role(name.join(" "))
  if as_proper_name(phrase, line) is some(title) { Role { ..role, title } } else { role }
}

// The phrase as the line spells it, if its words are capitalized there.
fn as_proper_name(phrase: [Text], line: Str) -> Text? {
  if articles.has(try phrase.first()) { return none }
  var capitalized = Map<Text, Text>()
  for span in words.spans(line) {
    typed = line[span.start..span.end].replace("’", "'")
    if is_capitalized(typed.trim_chars("'")) { capitalized[span.word] = typed.trim_chars("'") }
  }

  var spelled = List<Text>()
  for at, word in phrase {
    is_link = 0 < at < phrase.size - 1 and word is "the" | "of"
    spelled.push(if is_link { word } else { try capitalized.get(word) })
  }

  spelled.join(" ")
}

// "GREAT" is only shouted.
fn is_capitalized(word: Str) -> Bool {
  chars = word.char_list()
  unicode.is_upper(chars[0])
    and (chars.size == 1 or chars.any(char => unicode.is_lower(char) or char.is_digit()))
}
