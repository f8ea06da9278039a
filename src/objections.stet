// When Nell objects to what the player says.
import ./context { Context }
import ./names { key_words, real_thing }
import ./parts
import ./roles { Role }
import ./speech { Speech }
import ./stage { Stage }
import ./things { Thing }
import ./words { Piece, has_any }

// Each role here is the one that the thing really has, so that Nell can set the player right.
pub type Objection =
  // The player broke the fiction.
  | real_name(Thing, Role)
  | denied(Thing, Role)
  | only_pretend
  | grown_up_talk
  // The player forgot who is who.
  | wrong_role(Thing, Role)
  | taken(Thing, Role)
  | outdated(Thing, Role?)
  | forgotten(Thing, Role)
  | wrong_player(has_beard: Bool)
  | wrong_nell
  | wrong_password(Text)

pub fn Objection.topic(self) -> Thing? {
  match self {
    :real_name(thing, _) | :denied(thing, _) | :wrong_role(thing, _) => thing
    :taken(thing, _) | :outdated(thing, _) | :forgotten(thing, _) => thing
    :only_pretend | :grown_up_talk | :wrong_player(_) | :wrong_nell | :wrong_password(_) => none
  }
}

const spoilers: [Str] = [
  "pretend", "pretending", "imaginary", "fake", "toy", "toys", "plastic", "game",
]

const grown_up_words: [Str] = [
  "bath", "bathtub", "tub", "bathroom", "bed", "bedtime", "pajamas", "pyjamas", "toothbrush",
  "hair", "homework",
]

pub fn objection_to(context: Context, said: Speech) -> Objection? {
  // Naming a role that's being played is fine for the thing that plays it, and for no other.
  claim if said.form is :statement(thing, role) {
    every holder, played in context.stage.roles {
      if played.name == role.name { (result is none) == (holder == thing) }
    }
  }

  // Denying it is fine for every other thing, and not for that one.
  claim if said.form is :denial(thing, role) {
    every holder, played in context.stage.roles {
      if played.name == role.name { (result is none) == (holder != thing) }
    }
  }

  Context { stage, has_beard, .. } = context
  match said.form {
    :statement(thing, role) => to_statement(stage, thing, role)
    :proposal(thing, role) => to_real_name(stage, thing, role)
    :denial(thing, role) => to_denial(stage, thing, role)
    :identity(:player, role, is_affirmed) => {
      played = Role(if has_beard { "sea king" } else { "shrimp" })
      to_comparison(stage, role, played, is_affirmed, if_wrong: :wrong_player(has_beard))
    }
    :identity(:nell, role, is_affirmed) =>
      to_comparison(stage, role, Role("admiral"), is_affirmed, if_wrong: :wrong_nell)
    :question(thing) => :forgotten(thing, try stage.roles.get(thing))
    :supposition => to_disbelief(stage, said)
    :decree(_) if not has_beard => :wrong_player(has_beard)
    :decree(_) | :remark(_) => to_disbelief(stage, said) else to_words(stage, said.words)
  }
}

fn to_statement(stage: Stage, thing: Thing, role: Role) -> Objection? {
  if stage.player_of(role.name) is some(holder) {
    return if holder == thing { none } else { :taken(holder, try stage.roles.get(holder)) }
  }

  played = try stage.roles.get(thing)
  if_wrong = to_real_name(stage, thing, role) else :wrong_role(thing, played)
  to_comparison(stage, role, played, true, if_wrong)
}

fn to_denial(stage: Stage, thing: Thing, role: Role) -> Objection? {
  if stage.player_of(role.name) is some(holder) {
    return if holder == thing { :denied(thing, try stage.roles.get(thing)) } else { none }
  }

  if key_words(role.name).has("real") { return :only_pretend }

  played = try stage.roles.get(thing)
  to_comparison(stage, role, played, false, if_wrong: :denied(thing, played))
}

// Judges a role that somebody is said to have, or not to have, by the one that they play.
fn to_comparison(
  stage: Stage,
  said: Role,
  played: Role,
  is_affirmed: Bool,
  if_wrong: Objection,
) -> Objection? {
  spoken = words.split(said.name)
  start = if spoken is ["real" | "actual" | "proper", _, ..] { 1 } else { 0 }
  name = speech.before_afterwords(spoken[start..])

  // "The captain to the whale" is still the captain.
  end = start + if is_affirmed { speech.before_any(name, ["to"]).size } else { name.size }
  named = Role(spoken[start..end].join(" "))

  // "Not a bad captain" leaves him a captain.
  if not is_affirmed {
    return if is_part_of(named, played) { if_wrong } else { none }
  }

  if not means(said, played) and not means(named, played) { return if_wrong }
  own_words = key_words(played.name)
  if has_a_spoiler(spoken.filter(word => not own_words.has(word))) { return :only_pretend }
  if end < spoken.size { to_words(stage, spoken[end - 1..]) } else { none }
}

fn to_real_name(stage: Stage, thing: Thing, role: Role) -> Objection? {
  if is_itself(thing, role) { :real_name(thing, try stage.roles.get(thing)) } else { none }
}

// "A rubber duck" is only the duck, but "Captain Duck" is somebody.
pub fn is_itself(thing: Thing, role: Role) -> Bool {
  role.kind is :mystery and (real_thing(role.noun()) == thing or spoilers.has(role.noun()))
}

// "A fine ship" means the ship, and "the captain" means Captain Quack.
fn means(said: Role, played: Role) -> Bool {
  said.noun() == played.noun() or is_part_of(said, played)
}

fn is_part_of(said: Role, played: Role) -> Bool {
  key_words(played.name).has_all(key_words(said.name))
}

// An earlier slip in the line comes first.
fn to_disbelief(stage: Stage, said: Speech) -> Objection? {
  part = try first_disbelief(stage, said)
  to_words(stage, words.split(said.line[..part.start])) else :only_pretend
}

// The first part of the line that denies the story.
pub fn first_disbelief(stage: Stage, said: Speech) -> Piece? {
  if not has_any(said.words, ["no", "any"]) { return none }
  parts.pieces_of(stage, said.line).first_where(piece => denies_the_story(stage, piece.words))
}

// "There is no captain" does, but "there is no captain on the ship" is news.
pub fn denies_the_story(stage: Stage, part: [Text]) -> Bool {
  said = if part is [first, ..] and speech.is_marked(first) { part[1..] } else { part }
  match said {
    _ if speech.says_no_such_thing(said) => true
    ["there's" | "theres", "no", ..] => names.is_a_role(stage, said[2..])
    ["there", "is", "no", ..] => names.is_a_role(stage, said[3..])
    ["there", "is", "not", "any", ..] => names.is_a_role(stage, said[4..])
    else => false
  }
}

pub fn to_words(stage: Stage, said: [Text]) -> Objection? {
  // A word that's part of somebody's role is always fair.
  var fair = Set.of<Text>(["king", "shrimp", "admiral"])
  for _, role in stage.roles { fair.add_all(key_words(role.name)) }
  others = said.filter(word => not fair.has(word))

  for word in others {
    if names.real_thing_in_any_form(word) is some(thing) and stage.roles.get(thing) is some(role) {
      return :real_name(thing, role)
    }

    if stage.former_player_of(word) is some(thing) {
      return :outdated(thing, stage.roles.get(thing))
    }
  }

  is_called_unreal = (others.has("not") and others.has("real"))
    or (others.has("exist") and others.any(word => words.is_negative(word)))
  if has_a_spoiler(others) or is_called_unreal or says_who_made_it_up(said) { return :only_pretend }

  if speech.word_for_made_up(said) is some(word) and not fair.has(word) { return :only_pretend }
  if is_grown_up_talk(others) { return :grown_up_talk }
  if others.has("nell") and not said.has("admiral") { :wrong_nell } else { none }
}

// "It's not just a game" is on her side.
fn has_a_spoiler(said: [Text]) -> Bool {
  bare = words.without(said, words.articles + ["just", "only"])
  any at in 0..bare.size { spoilers.has(bare[at]) and bare.get(at - 1) != "not" }
}

// The words have to come last, since "we made it up the river" is harmless.
fn says_who_made_it_up(said: [Text]) -> Bool {
  words.without(said, ["all"])
    is [.., "made" | "making", "it" | "that" | "this" | "everything", "up"]
}

pub fn is_grown_up_talk(said: [Text]) -> Bool { has_any(said, grown_up_words) }
