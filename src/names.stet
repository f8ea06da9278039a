// Works out which thing the player means.
import ./roles { Role }
import ./stage { Stage }
import ./things { Thing }
import ./words { articles, without }

// A name is outdated if it belongs to a role that the thing has given up.
pub type Muddle =
  | no_name
  | unknown_name
  | unknown_verb
  | unknown_place
  | ambiguous(Thing, Thing)
  | outdated(Thing)

pub table real_thing(word: Str) -> Thing? {
  "sponge"                            => :sponge
  "duck" or "ducky" or "duckie"       => :duck
  "cup" or "beaker"                   => :cup
  "soap"                              => :soap
  "washcloth" or "cloth" or "flannel" => :washcloth
  "comb"                              => :comb
  "bottle" or "shampoo"               => :bottle
  "foam" or "bubbles" or "suds"       => :foam
  else                                => none
}

// As in "sponges" and "sponge's".
pub fn real_thing_in_any_form(word: Str) -> Thing? {
  real_thing(word) else real_thing(word.trim_suffix("s").trim_suffix("'"))
}

// A role's whole name or a real name is best. Failing that, part of a role's name may do.
pub fn find(stage: Stage, last_named: Thing?, phrase: [Text]) -> Thing {
  if phrase.is_empty() { fail Muddle.no_name }
  if phrase is [only] and pronouns.has(only) { return last_named else fail Muddle.no_name }

  if exact_player(stage, phrase) is some(thing) { return thing }

  said = Set.of(phrase)
  if called_by_a_long_old_name(stage, said) is some(thing) { fail Muddle.outdated(thing) }

  cast = stage.roles.map((thing, role) => Named { thing, role, key_words: key_words(role.name) })
  whole = cast.filter(named => not named.key_words.is_empty() and said.has_all(named.key_words))

  // "Baby whale" doesn't also name the whale, nor "duck king" the duck.
  longest = whole.filter(named => not whole.any(other => other.includes(named)))
  real = phrase
    .filter(word => not whole.any(named => named.key_words.has(word)))
    .filter_map(word => real_thing(word))
  if only_one(longest.map(named => named.thing) + real) is some(thing) { return thing }

  // "The big one" may be the big bad wolf, but "the big piano" isn't.
  in_name = key_words(without(phrase, words.particles + ["one"]).join(" "))
  partial = cast
    .filter(named => said.has_any(named.key_words))
    .filter(named => named.key_words.has_all(in_name) or named.role.is_known_by(said))
  if only_one(partial.map(named => named.thing)) is some(thing) { return thing }

  former = phrase.filter_map(word => stage.former_player_of(word))
  if former.first() is some(thing) { fail Muddle.outdated(thing) }

  // Any vessel answers to these.
  is_any_vessel = said.has("boat") or said.has("vessel")
  boats = Thing.all.filter(thing => is_any_vessel and stage.roles.get(thing)?.kind == :vessel)
  only_one(boats) else fail Muddle.unknown_name
}

// Once the baby whale is no more, its name doesn't pass to the baby.
fn called_by_a_long_old_name(stage: Stage, said: Set<Text>) -> Thing? {
  for noun in said {
    old_name = stage.former_name_with(noun) else continue
    name = key_words(old_name)
    if name.size < 2 or not said.has_all(name) { continue }
    thing = stage.former_player_of(noun) else panic("an old name has a player")
    still_fits = said.any(word => may_mean(stage, thing, word))
      or stage.roles.any((_, role) => key_words(role.name).has_all(name))
    if not still_fits { return thing }
  }

  none
}

// Key words alone can't tell "other mermaid" from "other other mermaid".
pub fn exact_player(stage: Stage, phrase: [Text]) -> Thing? {
  if phrase is [only] and pronouns.has(only) { return none }
  start = try phrase.find_where(word => not articles.has(word))
  stage.player_of(phrase[start..].join(" "))
}

// Whether the phrase is the whole name of a role that has been given up.
pub fn is_an_old_name(stage: Stage, phrase: [Text]) -> Bool {
  start = phrase.find_where(word => not articles.has(word)) else return false
  role = Role(phrase[start..].join(" "))
  stage.former_name_with(role.noun()) == role.name
}

pub const pronouns: [Str] = ["it", "that", "this", "he", "she", "him", "her"]

// Whether the word could be part of a name for the thing.
pub fn may_mean(stage: Stage, thing: Thing, word: Str) -> Bool {
  if pronouns.has(word) or real_thing(word) == thing { return true }
  role = stage.roles.get(thing) else return false
  key_words(role.name).has(word) or (word == "boat" and role.kind is :vessel)
}

// Whether the word is part of a role's name, or names a role that has been given up.
pub fn is_in_a_role(stage: Stage, word: Str) -> Bool {
  stage.roles.any((_, role) => role.name.words().has(word))
    or stage.former_player_of(word) is not none
}

// Whether the words are the name of a role in use, or a main part of one, and no more.
pub fn is_a_role(stage: Stage, phrase: [Text]) -> Bool {
  said = key_words(phrase.join(" "))
  exact_player(stage, phrase) is not none
    or stage.roles.any((_, role) => role.is_known_by(said) and key_words(role.name).has_all(said))
}

// Whether the words are from a role's name, but might begin another, as "big" might.
pub fn lacks_its_noun(stage: Stage, phrase: [Text]) -> Bool {
  if phrase.is_empty() or phrase.any(word => real_thing(word) is not none) { return false }
  said = Set.of(phrase)
  stage.roles.any((_, role) => key_words(role.name).has_all(said) and not role.is_known_by(said))
}

// Whether the word is a thing's real name, or the noun in a role's.
pub fn is_a_things_noun(stage: Stage, word: Str) -> Bool {
  real_thing(word) is not none or stage.roles.any((_, role) => role.noun() == word)
}

// Whether the phrase has the whole of a role's name, of which the word is only a part. The royal
// beard doesn't count, since it's the only beard there is.
pub fn has_a_long_name(stage: Stage, phrase: [Text], word: Str) -> Bool {
  stage.roles.any((_, role) => {
    name = key_words(role.name)
    role.kind is not :beard and name.size > 1 and name.has(word) and Set.of(phrase).has_all(name)
  })
}

// "Captain Duck" calls the duck by its role, though its real name is in there too.
pub fn is_real_name(stage: Stage, thing: Thing, phrase: [Text]) -> Bool {
  word = phrase.first_where(each => real_thing(each) == thing) else return false
  role = stage.roles.get(thing) else return true
  role_words = key_words(role.name)
  not (role_words.has(word) and Set.of(phrase).has_all(role_words))
}

data Named { thing: Thing, role: Role, key_words: Set<Text> }

fn Named.includes(self, other: Named) -> Bool {
  @key_words.size > other.key_words.size and @key_words.has_all(other.key_words)
}

pub fn key_words(name: Str) -> Set<Text> {
  Set.of(without(without(words.split(name), articles), ["of"]))
}

fn only_one(candidates: [Thing]) -> Thing? {
  first = try candidates.first()
  if candidates.first_where(each => each != first) is some(other) {
    fail Muddle.ambiguous(first, other)
  }

  first
}
