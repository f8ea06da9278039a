// Reads a sentence that may say who is who, such as "the duck is a shark".
part of speech

const proposing_words: [Str] = [
  "pretend", "let's", "lets", "let", "now", "instead", "suppose", "if", "be", "becomes", "make",
  "cast", "recast", "declare",
]

const casting_verbs: [Str] = ["make", "let", "suppose", "cast", "recast", "declare"]
const casting_helpers: [Str] = ["believe", "can", "become", "turn", "change", "into", "to", "now"]

// Words that begin a description, as in "the soap is slippery", and not a role.
const describing_words: [Str] = [
  "in", "on", "at", "under", "so", "very", "too", "wet", "dry", "soggy", "slippery", "gone", "sunk",
  "yellow", "nice", "real", "fake", "pretend", "here", "there", "empty", "full", "half", "heavy",
  "upside", "worn", "melted", "next", "near", "beside", "behind", "no", "never",
]

// The noun phrase is the predicate without its fillers.
data Sentence {
  context: Context,
  line: Str,
  said: [Text],
  subject: [Text],
  predicate: [Text],
  noun_phrase: List<Text>,
}

// Returns none if the words are only talk.
fn read_sentence(context: Context, line: Str, said: [Text]) -> Form? {
  (subject, predicate) = try halves(said)
  noun_phrase = without(before_instead_of(predicate), fillers)
  sentence = Sentence { context, line, said, subject, predicate, noun_phrase }
  if subject.last() is some("i" | "you") {
    sentence.about_a_person()
  } else {
    sentence.about_a_thing()
  }
}

// All that comes before the predicate.
fn Sentence.opening(self) -> [Text] { @said[..@said.size - @predicate.size] }

fn Sentence.is_denial(self) -> Bool { @predicate.has("not") }

fn Sentence.about_a_person(self) -> Form? {
  is_title = has_any(without(@noun_phrase, ["sea"]).first_items(1), titles)
  is_judged = is_title or (@is_plainly_a_role(@noun_phrase) and @names_somebody(@noun_phrase))
  if not is_judged { return none }
  person: Person = if @subject.has("i") { :player } else { :nell }
  :identity(person, try role_from(@noun_phrase, @line), not @is_denial())
}

// The first arm that fits decides.
fn Sentence.about_a_thing(self) -> Form? {
  pairing = try @pairing()
  Pairing { thing, role, is_asking, .. } = pairing
  match @naming(pairing) {
    // With no role, there's nothing to deny or ask for, as in "pretend the ship is fast".
    :no_role => none
    // "Don't pretend the ship is a whale" has the words that ask, so refusing comes before asking.
    _ if @is_denial() or is_refusing(@context.stage, thing, @opening()) => :denial(thing, role)
    // "The cup is bob now" asks for no change, if the cup is Bob.
    :own_name => :statement(thing, role)
    // Asking comes before talk, or "pretend the captain is a hero" would change nothing.
    :role if is_asking => :proposal(thing, role)
    :role if @is_in_the_story(pairing) => none
    :role => :statement(thing, role)
  }
}

// The thing that a sentence is about, and the words said of it, as a role. `name` is what the
// sentence calls the thing. "The ship is the sponge" is reversed, since it gives the role first.
data Pairing { thing: Thing, role: Role, name: List<Text>, is_reversed: Bool, is_asking: Bool }

fn Sentence.pairing(self) -> Pairing? {
  topic = without_asking_words(@context.stage, @subject)
  is_reversed = @noun_phrase is ["the", _]
    and has_real_name(@noun_phrase)
    and (is_a_title(@context.stage, topic) or (topic is ["the", ..] and not has_real_name(topic)))
  name: [Text] = if is_reversed { @noun_phrase } else { topic }
  named = thing_in(@context, name)
  is_asking = named is some(found) and @asks_to_cast(found, name)

  // A request is taken at its word, so "pretend it is a duck" isn't about the duck.
  thing = try if is_asking { named } else { @thing_meant(topic, named) }
  role = try role_from(if is_reversed { topic } else { @noun_phrase }, @line)
  Pairing { thing, role, name, is_reversed, is_asking }
}

// That's the thing that was named, unless the topic only seems to name it.
fn Sentence.thing_meant(self, topic: [Text], named: Thing?) -> Thing? {
  if not has_real_name(@said) {
    return if names_only_a_relation(@context, topic) { none } else { named }
  }

  // "It's just a sponge" is about the sponge, whatever was touched last.
  is_pointing =
    topic is [word] and names.pronouns.has(word) and has_real_name(@noun_phrase.last_items(1))
  if is_pointing { thing_in(@context, @noun_phrase) } else { named }
}

// "The friend of the captain" isn't the captain.
fn names_only_a_relation(context: Context, subject: [Text]) -> Bool {
  name = subject[(subject.find_where(word => articles.has(word)) else return false)..]
  head = before_a_link(name)
  head.size < name.size and not is_a_title(context.stage, name) and thing_in(context, head) is none
}

// Those in a role's name are kept, since "the pretend shark" needn't be the shark.
fn without_asking_words(stage: Stage, subject: [Text]) -> List<Text> {
  start = subject.find_where(word => not proposing_words.has(word)) else subject.size
  if is_a_title(stage, subject[start..]) {
    subject[start..]
  } else {
    without(subject, proposing_words)
  }
}

// What the predicate names. The thing's own name is only told apart if it's no plain role.
type Naming = no_role | own_name | role

fn Sentence.naming(self, pairing: Pairing) -> Naming {
  stage = @context.stage

  // Anything can be denied, but "the sponge is not wet" says "sponge", as "the sponge is wet" does.
  if @is_denial() {
    is_remark = gives_away_a_real_name(stage, @said) and not @can_be_denied(@noun_phrase)
    return if is_remark { :no_role } else { :role }
  }

  // "It's just a story" has a plain role's article, but she has to hear it as a slip.
  if word_for_made_up(@said) is not none and stage.player_of(pairing.role.name) is none {
    return :no_role
  }

  if @is_plainly_a_role(@noun_phrase) { :role } else { @naming_of_bare_words(pairing) }
}

// With no article, capital or known noun, the words can only give a spare thing its first role.
fn Sentence.naming_of_bare_words(self, pairing: Pairing) -> Naming {
  Pairing { thing, name, is_asking, .. } = pairing
  first = @noun_phrase[0]

  // A name that the thing has already needs no capital, and may have words after it.
  if has_real_name(name) and words.split(@context.stage.title(thing))[0] == first {
    return :own_name
  }

  is_description =
    describing_words.has(first) or first.ends_with("ing") or says_how_much(@noun_phrase)

  // "The soap is cheese" gives a role, but "this is fun" doesn't.
  is_comment = not has_real_name(name) and not is_asking
  if is_description or is_comment or @context.stage.roles.has(thing) { :no_role } else { :role }
}

fn Sentence.is_plainly_a_role(self, phrase: [Text]) -> Bool {
  first = phrase.first() else return false
  (articles.has(first) and not says_how_much(phrase))
    or Role(first).kind is not :mystery
    or as_proper_name(phrase, @line) is not none
}

// "A brave pirate" and "the Great Gonzo" do, but "the hero of the ship" is only a compliment.
fn Sentence.names_somebody(self, phrase: [Text]) -> Bool {
  start = phrase.find_where(word => not articles.has(word)) else return false
  name = phrase[start..]
  named = before_a_link(before_afterwords(name))
  has_a_known_noun(@context.stage, named)
    or name.get(named.size) == "admiral"
    or begins_with_a_role(@context.stage, name)
    or (phrase is not ["a" | "an", ..] and as_proper_name(name, @line) is not none)
}

// A plain role can be, or one in use. "Not real" has an objection of its own.
fn Sentence.can_be_denied(self, phrase: [Text]) -> Bool {
  named = before_afterwords(phrase)
  @is_plainly_a_role(named)
    or names.is_a_role(@context.stage, named)
    or begins_with_a_role(@context.stage, phrase)
    or phrase.has("real")
}

// Whether the words begin with the whole name of a role that's in use.
fn begins_with_a_role(stage: Stage, phrase: [Text]) -> Bool {
  said = "{phrase.join(" ")} "
  stage.roles.any((_, role) => said.starts_with("{role.name} "))
}

fn gives_away_a_real_name(stage: Stage, said: [Text]) -> Bool {
  real_names = Set.of(
    said.filter(
      word => names.real_thing_in_any_form(word) is some(thing) and stage.roles.has(thing)
    )
  )
  real_names.any(word => not stage.roles.any((_, role) => role.name.words().has(word)))
}

// "A bit wet" does, but "a bit of cheese" is something.
fn says_how_much(phrase: [Text]) -> Bool {
  phrase is ["a", "bit" | "lot", next, ..] and next != "of"
}

fn before_instead_of(phrase: [Text]) -> [Text] {
  if phrase.find("instead") is some(at) and phrase.get(at + 1) == "of" {
    phrase[..at]
  } else {
    phrase
  }
}

// "The captain is a hero" is talk inside the story, and doesn't say who plays what.
fn Sentence.is_in_the_story(self, pairing: Pairing) -> Bool {
  // Nor does "make the ship go to the island" say that it's an island.
  if @said is ["make", ..] { return true }

  Pairing { thing, role, name, is_reversed, .. } = pairing
  stage = @context.stage
  not is_reversed
    and not names.is_real_name(stage, thing, name)
    and stage.player_of(role.name) is none
    and stage.roles.get(thing) is some(played)
    and only_describes(stage, role, played)
}

// The captain may be called "a sailor" or "a friend of the whale", but not "the giraffe on the
// ship" if there's a giraffe.
fn only_describes(stage: Stage, said: Role, played: Role) -> Bool {
  given = Role(before_a_link(words.split(said.name)).join(" "))
  given.could_describe(played)
    and (stage.player_of(given.name) is none or said.could_describe(played))
}

// Whether the sentence asks for a new role for the thing, which it calls `name`. Words such as
// "now" and "if" are common inside the story, so they only ask beside a real name.
fn Sentence.asks_to_cast(self, thing: Thing, name: [Text]) -> Bool {
  if not has_any(@said, proposing_words) or @predicate.has("pretend") { return false }
  stage = @context.stage
  request = without_its_name(stage, thing, @opening())
  rest: [Text] = if is_a_title(stage, @predicate) { [] } else { @predicate }
  if not has_any(request, proposing_words) and not has_any(rest, proposing_words) { return false }
  names.is_real_name(stage, thing, name)
    or has_any(request, ["pretend", "becomes", "instead"])
    or rest.has("instead")
    or is_told_to_cast(stage, thing, request)
}

// The verb's object has to be the thing and no more, as it isn't in "make sure the ship is a
// beauty" or "make the captain walk the plank".
fn is_told_to_cast(stage: Stage, thing: Thing, opening: [Text]) -> Bool {
  at = opening.find_last_where(word => casting_verbs.has(word)) else return false
  if opening[..=at] is [.., "i", "suppose"] | [.., "don't" | "not" | "never", _] { return false }
  if opening is [.., verb, "to"] and verb is not "turn" | "change" { return false }
  object = without(opening[at + 1..], linking_verbs + casting_helpers)
  (some(first), some(last)) = (object.first(), object.last()) else return false

  // In "cast off! the show-off is a hero", the name doesn't begin until the article.
  openers = articles + names.pronouns
  begins_a_name =
    openers.has(first) or (names.may_mean(stage, thing, first) and not has_any(object, openers))
  begins_a_name and names.may_mean(stage, thing, last)
}

// "The duck can't be" and "don't pretend" refuse a role. "Why not pretend" and "don't forget"
// don't.
fn is_refusing(stage: Stage, thing: Thing, opening: [Text]) -> Bool {
  said = without_its_name(stage, thing, opening)
  at = said.find_last_where(word => words.is_negative(word)) else return false
  rest = said[at + 1..]
  is_a_suggestion = said.has("why") or rest is ["we" | "you", ..]
  is_reassuring = rest is ["forget" | "worry" | "mind" | "care" | "wait", ..]
  not is_a_suggestion and not is_reassuring and has_any(rest, proposing_words + ["think"])
}

// Nothing is asked by the "make" in "the make-believe whale".
fn without_its_name(stage: Stage, thing: Thing, said: [Text]) -> List<Text> {
  words.replaced(said, stage.roles.get(thing)?.name else "it", "it")
}
