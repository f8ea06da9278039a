// Reads the lines that ask for something to be done with the hands.
import ./names { Muddle }
import ./reports { Act, Handling, Spot }
import ./stage { Stage }
import ./things { Thing }
import ./wording
import ./words { articles, has_any, particles, without }

type Verb = put | lift | wear | pour | handle(Handling)

table verb_of(word: Str) -> Verb? {
  "put" or "place" or "set" or "move" or "drop" or "launch" or "float" or "bring" or "hide" => :put
  "take" or "get" or "lift" or "grab" or "pick" or "fetch" or "remove" or "pull" => :lift
  "rescue" or "save" or "raise" or "dock" or "catch" => :lift
  "wear"                                   => :wear
  "pour" or "empty"                        => :pour
  "push" or "sail" or "steer" or "row" or "swim" or "blow" or "drag" => :handle(:push)
  "dunk" or "sink" or "dive" or "submerge" => :handle(:dunk)
  "squeeze" or "wring" or "squash" or "squish" or "squeak" or "hug" => :handle(:squeeze)
  "flip" or "turn" or "tip" or "spin" or "capsize" or "shake" => :handle(:flip)
  "fix" or "mend" or "repair" or "bail" or "drain" => :handle(:mend)
  "fly" or "throw" or "toss"               => :handle(:fly)
  "pat" or "touch" or "poke" or "tickle" or "stroke" or "pet" or "tap" or "rub" => :handle(:pat)
  "wash" or "rinse" or "shower" or "fill"  => :handle(:shower)
  else                                     => none
}

// Real and pretend names for a spot work alike.
pub table spot_of(word: Str) -> Spot? {
  "water" or "bath" or "tub" or "bathtub" or "sea" or "ocean" or "deep" => :water
  "edge" or "rim" or "side" or "harbor" or "harbour" or "shore" or "ashore" or "home" => :edge
  "floor" or "mat" or "desert" => :floor
  "chin" or "face"             => :chin
  "head" or "hair"             => :head
  else                         => none
}

pub const prepositions: [Str] = ["in", "into", "inside", "on", "onto", "aboard", "to", "over"]
const lead_ins: [Str] = ["i", "we", "let's", "lets", "now", "then", "ok", "please"]

const nearby_words: [Str] = ["near", "next", "close", "beside", "by", "behind"]
const afterthoughts: [Str] = ["with", "so", "because", "while", "before", "after", "or"]

// The words of a command, without "now" and the adverbs at either end.
pub fn plain_words(stage: Stage, text: Str) -> List<Text> {
  typed = words.split(text)
  var start = 0, end = typed.size
  while start < end and (lead_ins.has(typed[start]) or is_adverb(stage, text, typed, start)) {
    start += 1
  }

  while start < end and (particles.has(typed[end - 1]) or is_adverb(stage, text, typed, end - 1)) {
    end -= 1
  }

  var plain = List<Text>()
  for at, word in typed {
    if start <= at < end or not is_adverb(stage, text, typed, at) { plain.push(word) }
  }

  plain
}

fn is_adverb(stage: Stage, text: Str, typed: [Text], at: Int) -> Bool {
  word = typed[at]
  if word == "now" { return true }
  if not word.ends_with("ly") or verb_of(word) is not none { return false }

  // If "on my belly" or "on Molly" lost its noun, the thing would go in the water instead.
  before = typed.get(at - 1) else ""
  is_noun = articles.has(before)
    or (prepositions.has(before) and text.contains(wording.capitalize_sentences(word)))
  not is_noun and not names.is_in_a_role(stage, word)
}

// Puts a thing's real name wherever a command has its whole title, so that no word in "the cat in
// the hat" or "the spark plug" is read as part of the command.
pub fn with_real_names(stage: Stage, typed: [Text]) -> List<Text> {
  verb_at = typed.find_where(word => not lead_ins.has(word)) else return typed
  if verb_of(typed[verb_at]) is none { return typed }

  titles = stage.roles.map((thing, role) => Title { thing, words: words.split(role.title) })
  longest_first = titles.sorted_by(title => -title.words.size)
  var plain: List<Text> = typed[..=verb_at], at = verb_at + 1
  while at < typed.size {
    if longest_first.first_where(title => title.is_at(typed, at)) is some(title) {
      plain += ["the", title.thing.name]
      at += title.words.size
    } else {
      plain.push(typed[at])
      at += 1
    }
  }

  plain
}

data Title { thing: Thing, words: List<Text> }

// Whether the command has this title here, as all of its object or all of its destination.
fn Title.is_at(self, command: [Text], at: Int) -> Bool {
  if command[at..].first_items(@words.size) != @words { return false }
  before = command[at - 1]
  after = command.get(at + @words.size)

  // No role may take over the words that reach the plug or a spot.
  if @words is ["the", "plug"] { return false }
  if prepositions.has(before) and @words is [noun] | ["the", noun] and spot_of(noun) is not none {
    return false
  }

  (verb_of(before) is not none or borders_a_name(before)) and (after.map(borders_a_name) else true)
}

fn borders_a_name(word: Str) -> Bool {
  prepositions.has(word) or particles.has(word) or word is "from" | "home" | "ashore"
}

// Returns none if the words aren't a command. `find` says which thing a phrase names.
pub fn read_act(stage: Stage, typed: [Text], find: fn([Text]) -> Thing fails Muddle) -> Act? {
  words = typed[(try typed.find_where(word => not lead_ins.has(word)))..]

  // "A dive boat" only names something.
  verb_at = try words.find_where(word => not particles.has(word))
  first = words[verb_at]
  if articles.has(first) { return none }

  line = without(without(words, articles), particles)
  rest = line[1..]
  following = without(words[verb_at + 1..], articles)
  if act_without_a_thing(stage, first, following) is some(act) { return act }
  if line is ["sail"] | ["set", "sail"] { return :handle(find(["vessel"]), :push) }
  if line is ["sail", "home"] { return :put(find(["vessel"]), :edge) }

  verb = try verb_of(first)
  if is_going_somewhere(first, following) {
    // "Get out of the bath" fails here, as any unknown name does, and so is heard as talk.
    _ = find(without(rest, prepositions))
    fail Muddle.no_name
  }

  if verb is :lift and words.find_last_where(says_where_from) is some(at) and at > 1 {
    return lift_to_a_place(words, find) else :put(find(without(words[1..at], articles)), :edge)
  }

  Clause { object, preposition, target } = clause(up_to_the_spot(rest))
  if first == "turn" and preposition == "into" { return none }  // That's done with words.
  is_emptied = ends_in_the_water(target) and not has_any(object, prepositions)
  if verb is :pour and not target.is_empty() and not is_emptied {
    return :handle(find(target), :shower)
  }

  // In "put on the beard", the thing comes after the preposition.
  thing = find(if object.is_empty() { target } else { object })
  has_destination = not object.is_empty() and not target.is_empty()
  is_thrown = verb is :handle(:fly) and first != "fly"
  is_put_away =
    first is "put" | "move" | "bring" and has_any(words, ["out", "away"]) and not has_destination
  if is_put_away or ((verb is :put or is_thrown) and says_only_nearby(object, rest)) {
    fail Muddle.unknown_place
  }

  match verb {
    :put | :lift if target is ["board"] or (preposition == "aboard" and not has_destination) =>
      :put(thing, :on(find(["vessel"])))
    :handle(:push) if spot_of(target.last() else "") == :edge => :put(thing, :edge)
    :put | :lift | :wear if has_destination => :put(thing, read_spot(target, find))
    :handle(:fly) if has_destination and is_thrown => :put(thing, read_spot(target, find))
    :put if thing is :foam and first == "put" and preposition != "in" => :put(thing, :chin)
    :put => :put(thing, :water)
    :lift => :put(thing, :edge)
    :wear => :put(thing, if thing is :foam { :chin } else { :head })
    :pour => :handle(thing, :flip)
    :handle(handling) => :handle(thing, handling)
  }
}

fn says_where_from(word: Str) -> Bool { word is "from" | "off" | "out" }

// "In" and "on" may only say where something is.
fn says_where_to(word: Str) -> Bool { word is "to" | "into" | "onto" | "aboard" }

// Returns none unless the command says where to, as "take the ship out to sea" does.
fn lift_to_a_place(command: [Text], find: fn([Text]) -> Thing fails Muddle) -> Act? {
  end = 2 + (try command[2..].find_where(word => says_where_from(word) or says_where_to(word)))
  way = try way_to_a_place(command[end..])
  Clause { preposition, target, .. } = clause(up_to_the_spot(without(way, articles + particles)))
  spot: Spot = match target {
    ["board"] => :on(find(["vessel"]))
    [] if preposition == "aboard" => :on(find(["vessel"]))
    [] => return none
    // "To the moon" is meant as a place, but "to dry" isn't.
    else => read_spot(target, find) catch muddle {
      if muddle is :unknown_name and not has_any(way, articles) { return none }
      fail muddle
    }
  }

  :put(find(without(command[1..end], articles)), spot)
}

// The "onto the ship" in "out of the sea onto the ship", or in "onto the ship from the sea".
fn way_to_a_place(said: [Text]) -> [Text]? {
  var is_after_from = false
  for at, word in said {
    if begins_an_afterthought(said[at..]) { return none }
    before = said.get(at - 1) else ""
    is_after_from = is_after_from or word == "from"
    if before == "from" or nearby_words.has(before) { continue }
    if says_where_to(word) or (prepositions.has(word) and not is_after_from) {
      return first_place(said[at..])
    }
  }

  none
}

// "To meet the whale" and "from falling into the sea" say why, and not where.
fn begins_an_afterthought(said: [Text]) -> Bool {
  match said {
    ["to", verb, next, ..] => not articles.has(verb) and articles.has(next)
    ["from", verb, ..] => verb.ends_with("ing") and verb != "king"
    else => has_any(said.first_items(1), afterthoughts)
  }
}

// The "over to sea" in "over to sea to dry".
fn first_place(way: [Text]) -> [Text] {
  start = way.find_where(word => not prepositions.has(word)) else return way
  size = way[start..].find_where(
    word => prepositions.has(word) or says_where_from(word) or afterthoughts.has(word)
  )
  if size is some(found) { way[..start + found] } else { way }
}

// In "dive off the ship" and "get on it", the ship is a place, and nothing is to be moved.
fn is_going_somewhere(verb: Str, following: [Text]) -> Bool {
  way = following.first_where(word => word is not "up" | "down" | "back" | "out" | "away")
    else return false
  verb is "get" | "swim" | "dive" | "fly" | "hide" | "sail" | "steer" | "row" | "float" | "move"
    and (prepositions.has(way)
      or nearby_words.has(way)
      or way is "off" | "of" | "from" | "under" | "around" | "past" | "toward" | "towards")
}

fn ends_in_the_water(phrase: [Text]) -> Bool { spot_of(phrase.last() else "") == :water }

// The tub has no such place as "near the edge" or "next to the ship".
fn says_only_nearby(object: [Text], whole: [Text]) -> Bool {
  if whole is [.., "next"] or ends_in_the_water(whole) { return false }
  has_any(object, nearby_words) or (object.has("at") and object is not [.., "at", "once" | "last"])
}

pub fn only_leads_in(typed: [Text]) -> Bool { typed.all(word => lead_ins.has(word)) }

// Unlike "out" and "back", these words never help to say what's to be done.
pub fn is_ignored(word: Str) -> Bool { lead_ins.has(word) or word == "again" }

pub fn has_known_verb(typed: [Text]) -> Bool {
  (read_act(Stage(), typed, _ => :sponge) is not none) catch _ { true }
}

// In "and the rescue boat" or "but not the cup", the command before goes on.
pub fn can_begin_a_command(word: Str) -> Bool {
  not articles.has(word)
    and not prepositions.has(word)
    and word is not "not" | "also" | "for" | "off"
}

pub fn names_a_destination(typed: [Text]) -> Bool { not clause(typed).target.is_empty() }

// As "sink the big" does in "sink the big, black piano".
pub fn ends_inside_a_name(stage: Stage, typed: [Text]) -> Bool {
  at = typed.find_last_where(
    word => articles.has(word) or prepositions.has(word) or verb_of(word) is not none
  ) else return false
  ends_at_a_spot = spot_of(clause(typed).target.last() else "") is not none
  not ends_at_a_spot and names.lacks_its_noun(stage, typed[at + 1..])
}

// As in "put the duck, gently, on the ship", or "put the duck in... the cup".
pub fn is_destination_for(command: [Text], phrase: [Text]) -> Bool {
  [first, _, ..] = phrase else return false
  if not has_any(command.last_items(1), prepositions) { return prepositions.has(first) }
  articles.has(first) and phrase.size == 2
}

pub fn is_a_verb(word: Str) -> Bool {
  verb_of(word) is not none
    or act_without_a_thing(Stage(), word, []) is not none
    or word is "make" | "summon" | "grow" | "replace"
}

// `following` is all that comes after the verb.
fn act_without_a_thing(stage: Stage, verb: Str, following: [Text]) -> Act? {
  last = without(following, particles).last()
  match verb {
    "splash" => :splash
    "storm" if last is none => :splash
    "make" | "summon" | "raise"
      if is_the_object(stage, following, ["storm", "wave", "waves", "splash"]) => :splash
    "scoop" | "grow" | "make" | "fix" | "mend"
      if last is some("beard" | "foam" | "bubbles")
        and is_the_object(stage, following, ["beard", "foam", "bubbles"]) => :put(:foam, :chin)
    "scoop" if last is none => :put(:foam, :chin)
    "watch" if following is ["out", ..] => none
    "wait" | "z" | "watch" => :wait
    "unplug" => :pull_plug
    "drain" if last is none or is_the_bath(stage, following) => :pull_plug
    "pull" | "remove" | "take" if is_the_object(stage, following, ["plug"]) => :pull_plug
    "plug" => :replace_plug
    "put" | "replace" if is_the_object(stage, following, ["plug"]) => :replace_plug
    else => none
  }
}

// Whether the verb acts on one of the nouns. It doesn't in "make the captain wave", "take it off
// the plug" or "take the old spark plug".
fn is_the_object(stage: Stage, following: [Text], nouns: [Str]) -> Bool {
  at = following.find_where(word => nouns.has(word)) else return false
  start = following[..at].find_where(word => not borders_a_name(word)) else at
  not following[start..at].any(word => borders_a_name(word) or names.is_a_things_noun(stage, word))
    and not names.has_a_long_name(stage, following[start..], following[at])
}

// "The water out of the tub" is, but "the ship in the tub" isn't.
fn is_the_bath(stage: Stage, phrase: [Text]) -> Bool {
  noun = phrase.last_where(word => not particles.has(word)) else return false
  (spot_of(noun) == :water or noun is "plug" | "bathwater")
    and not phrase.any(word => word != noun and names.is_a_things_noun(stage, word))
    and not names.has_a_long_name(stage, phrase, noun)
}

// Neither "in the sea next to the ship" nor "in the sea push the ship" means on the ship.
fn up_to_the_spot(words: [Text]) -> [Text] {
  for at in 2..words.size {
    if prepositions.has(words[at - 2])
        and spot_of(words[at - 1]) is not none
        and (nearby_words.has(words[at])
          or afterthoughts.has(words[at])
          or (verb_of(words[at]) is not none and at + 1 < words.size)) {
      return words[..at]
    }
  }

  words
}

data Clause { object: [Text], preposition: Str, target: [Text] }

fn clause(words: [Text]) -> Clause {
  if words.find_last_where(word => prepositions.has(word)) is some(at) {
    return Clause { object: words[..at], preposition: words[at], target: words[at + 1..] }
  }

  end = if words.last() is some("home" | "ashore") { words.size - 1 } else { words.size }
  Clause { object: words[..end], preposition: "", target: words[end..] }
}

fn read_spot(phrase: [Text], find: fn([Text]) -> Thing fails Muddle) -> Spot {
  // The noun in "edge of the tub" is "edge".
  noun = phrase[..phrase.find("of") else phrase.size].last() else ""
  if has_any(phrase, ["nell's", "her"]) { fail Muddle.unknown_name }
  spot = spot_of(noun) else return :on(find(phrase))

  // The Sea King's head is the player's, and the captain's isn't.
  owner = owner_in(phrase) else return spot
  if owner == "king" or spot_of(owner) is not none { return spot }
  :on(find([owner]) catch _ { return spot })
}

fn owner_in(phrase: [Text]) -> Text? {
  if phrase.has("of") { return phrase.last() }
  phrase.last_where(word => word.ends_with("'s")).map(word => "{word.trim_suffix("'s")}")
}
