// Reads the lines that ask for something to be done with the hands.
import ./context { Context }
import ./destinations {
  Clause, nearby_words, prepositions, says_where_from, says_where_to, spot_of,
}
import ./names { Muddle }
import ./reports { Act, Handling, Spot }
import ./stage { Stage }
import ./things { Thing }
import ./wording
import ./words { articles, has_any, particles, without }

pub type Verb = put | lift | wear | throw | pour | handle(Handling)

pub table verb_of(word: Str) -> Verb? {
  "put" or "place" or "set" or "move" or "drop" or "launch" or "float" or "bring" or "hide" => :put
  "take" or "get" or "lift" or "grab" or "pick" or "fetch" or "remove" or "pull" => :lift
  "rescue" or "save" or "raise" or "dock" or "catch" => :lift
  "wear"                                   => :wear
  "throw" or "toss"                        => :throw
  "pour" or "empty"                        => :pour
  "push" or "sail" or "steer" or "row" or "swim" or "blow" or "drag" => :handle(:push)
  "dunk" or "sink" or "dive" or "submerge" => :handle(:dunk)
  "squeeze" or "wring" or "squash" or "squish" or "squeak" or "hug" => :handle(:squeeze)
  "flip" or "turn" or "tip" or "spin" or "capsize" or "shake" => :handle(:flip)
  "fix" or "mend" or "repair" or "bail" or "drain" => :handle(:mend)
  "fly"                                    => :handle(:fly)
  "pat" or "touch" or "poke" or "tickle" or "stroke" or "pet" or "tap" or "rub" => :handle(:pat)
  "wash" or "rinse" or "shower" or "fill"  => :handle(:shower)
  else                                     => none
}

const lead_ins: [Str] = ["i", "we", "let's", "lets", "now", "then", "ok", "please"]

// The words of a command, without "now" and the adverbs at either end.
pub fn plain_words(stage: Stage, text: Str) -> List<Text> {
  typed = words.split(text)
  var start = 0, end = typed.size
  while start < end and (lead_ins.has(typed[start]) or is_adverb(stage, text, typed, start)) {
    start += 1
  }

  while start < end and (particles.has(typed[end - 1]) or is_adverb(stage, text, typed, end - 1)) {
    end -= 1
  }

  var plain = List<Text>()
  for at, word in typed {
    if start <= at < end or not is_adverb(stage, text, typed, at) { plain.push(word) }
  }

  plain
}

fn is_adverb(stage: Stage, text: Str, typed: [Text], at: Int) -> Bool {
  word = typed[at]
  if word == "now" { return true }
  if not word.ends_with("ly") or verb_of(word) is not none { return false }

  // If "on my belly" or "on Molly" lost its noun, the thing would go in the water instead.
  before = typed.get(at - 1) else ""
  is_noun = articles.has(before)
    or (prepositions.has(before) and text.contains(wording.capitalize_sentences(word)))
  not is_noun and not names.is_in_a_role(stage, word)
}

// Puts a thing's real name wherever a command has its whole title, so that no word in "the cat in
// the hat" or "the spark plug" is read as part of the command.
pub fn with_real_names(stage: Stage, typed: [Text]) -> List<Text> {
  verb_at = typed.find_where(word => not lead_ins.has(word)) else return typed
  if verb_of(typed[verb_at]) is none { return typed }

  titles = stage.roles.map((thing, role) => Title { thing, words: words.split(role.title) })
  longest_first = titles.sorted_by(title => -title.words.size)
  var plain: List<Text> = typed[..=verb_at], at = verb_at + 1
  while at < typed.size {
    if longest_first.first_where(title => title.is_at(typed, at)) is some(title) {
      plain += ["the", title.thing.name]
      at += title.words.size
    } else {
      plain.push(typed[at])
      at += 1
    }
  }

  plain
}

data Title { thing: Thing, words: List<Text> }

// Whether the command has this title here, as all of its object or all of its destination.
fn Title.is_at(self, command: [Text], at: Int) -> Bool {
  if command[at..].first_items(@words.size) != @words { return false }
  before = command[at - 1]
  after = command.get(at + @words.size)

  // No role may take over the words that reach the plug or a spot.
  if @words is ["the", "plug"] { return false }
  if prepositions.has(before) and @words is [noun] | ["the", noun] and spot_of(noun) is not none {
    return false
  }

  (verb_of(before) is not none or borders_a_name(before)) and (after.map(borders_a_name) else true)
}

fn borders_a_name(word: Str) -> Bool {
  prepositions.has(word) or particles.has(word) or word is "from" | "home" | "ashore"
}

// The words of what may be a command, after any that only lead in.
data Command {
  words: [Text],
  first: Str,             // The verb, if there is one.
  following: List<Text>,  // What comes after that, without articles.
  rest: List<Text>,       // The same, without particles either.
}

fn command_in(typed: [Text]) -> Command? {
  words = typed[(try typed.find_where(word => not lead_ins.has(word)))..]
  at = try words.find_where(word => not particles.has(word))

  // "A dive boat" only names something.
  if articles.has(words[at]) { return none }
  following = without(words[at + 1..], articles)
  Command { words, first: words[at], following, rest: without(following, particles) }
}

// "Turn it into a whale" is done with words.
fn Command.verb(self) -> Verb? {
  if @first == "turn" and destinations.clause(@rest).preposition == "into" { return none }
  verb_of(@first)
}

// Whether the words have the shape of a command. The stage is empty so that who is who makes no
// difference: "make the captain wave" has that shape, though by itself it's heard as talk.
pub fn has_known_verb(typed: [Text]) -> Bool {
  command = command_in(typed) else return false
  command.verb() is not none
    or act_without_a_thing(Stage(), command.first, command.following) is not none
}

// Returns none if the words aren't a command, and fails with a Muddle if they're an unclear one.
pub fn read_act(context: Context, typed: [Text]) -> Act? {
  command = try command_in(typed)
  act_without_a_thing(context.stage, command.first, command.following)
    else command.sailing(context)
    else command.act_on_a_thing(context, try command.verb())
}

fn Command.sailing(self, context: Context) -> Act? {
  match (@first, @rest[..]) {
    ("sail", []) | ("set", ["sail"]) => :handle(context.vessel(), :push)
    ("sail", ["home"]) => :put(context.vessel(), :edge)
    else => none
  }
}

fn Command.act_on_a_thing(self, context: Context, verb: Verb) -> Act {
  if is_going_somewhere(@first, @following) {
    // "Get out of the bath" fails here, as any unknown name does, and so is heard as talk.
    _ = context.find(without(@rest, prepositions))
    fail Muddle.no_name
  }

  if verb is :lift and @lifting_out(context) is some(act) { return act }
  clause = destinations.clause(@rest)
  if verb is :pour and pours_on_a_thing(clause) {
    return :handle(context.find(clause.target), :shower)
  }

  thing = context.find(clause.name())
  if @is_vague_about_where(verb, clause) { fail Muddle.unknown_place }
  @act_for(verb, thing, clause, context)
}

// Each verb has its own place for a thing, if the command names none.
fn Command.act_for(self, verb: Verb, thing: Thing, clause: Clause, context: Context) -> Act {
  is_put_on = thing is :foam and @first == "put" and clause.preposition != "in"
  match verb {
    :put => :put(thing, clause.destination(context) else if is_put_on { :chin } else { :water })
    :lift => :put(thing, clause.destination(context) else :edge)
    :wear => :put(thing, clause.place(context) else if thing is :foam { :chin } else { :head })
    :throw => if clause.place(context) is some(spot) {
      :put(thing, spot)
    } else {
      :handle(thing, :fly)
    }
    :pour => :handle(thing, :flip)
    :handle(:push) if destinations.ends_at(clause.target, :edge) => :put(thing, :edge)
    :handle(handling) => :handle(thing, handling)
  }
}

// Returns none unless a source follows the thing, as it doesn't in "take off the beard".
fn Command.lifting_out(self, context: Context) -> Act? {
  source_at = try @words.find_last_where(says_where_from)
  if source_at < 2 { return none }
  end = 2 + (try @words[2..].find_where(word => says_where_from(word) or says_where_to(word)))
  (name_end, spot) = match destinations.beside_a_source(context, @words[1..end], @words[end..]) {
    some(spot) => (end, spot)
    none => (source_at, Spot.edge)
  }

  :put(context.find(without(@words[1..name_end], articles)), spot)
}

// "Pour water on the duck" does, but "empty the cup into the sea" tips the cup.
fn pours_on_a_thing(clause: Clause) -> Bool {
  is_emptied =
    destinations.ends_at(clause.target, :water) and not has_any(clause.object, prepositions)
  not clause.target.is_empty() and not is_emptied
}

// As "put it away" and "throw it near the ship" are.
fn Command.is_vague_about_where(self, verb: Verb, clause: Clause) -> Bool {
  is_put_away = @first is "put" | "move" | "bring"
    and has_any(@words, ["out", "away"])
    and not clause.has_a_place()
  is_put_away or (verb is :put | :throw and destinations.says_only_nearby(clause.object, @rest))
}

// In "dive off the ship" and "get on it", the ship is a place, and nothing is to be moved.
fn is_going_somewhere(verb: Str, following: [Text]) -> Bool {
  way = following.first_where(word => word is not "up" | "down" | "back" | "out" | "away")
    else return false
  verb is "get" | "swim" | "dive" | "fly" | "hide" | "sail" | "steer" | "row" | "float" | "move"
    and (prepositions.has(way)
      or nearby_words.has(way)
      or way is "off" | "of" | "from" | "under" | "around" | "past" | "toward" | "towards")
}

pub fn only_leads_in(typed: [Text]) -> Bool { typed.all(word => lead_ins.has(word)) }

// Unlike "out" and "back", these words never help to say what's to be done.
pub fn is_ignored(word: Str) -> Bool { lead_ins.has(word) or word == "again" }

// In "and the rescue boat" or "but not the cup", the command before goes on.
pub fn can_begin_a_command(word: Str) -> Bool {
  not articles.has(word)
    and not prepositions.has(word)
    and word is not "not" | "also" | "for" | "off"
}

// As "sink the big" does in "sink the big, black piano".
pub fn ends_inside_a_name(stage: Stage, typed: [Text]) -> Bool {
  at = typed.find_last_where(
    word => articles.has(word) or prepositions.has(word) or verb_of(word) is not none
  ) else return false
  not destinations.ends_with_a_spot(typed) and names.lacks_its_noun(stage, typed[at + 1..])
}

pub fn is_a_verb(word: Str) -> Bool {
  verb_of(word) is not none
    or act_without_a_thing(Stage(), word, []) is not none
    or word is "make" | "summon" | "grow" | "replace"
}

// `following` is all that comes after the verb.
fn act_without_a_thing(stage: Stage, verb: Str, following: [Text]) -> Act? {
  last = without(following, particles).last()
  match verb {
    "splash" => :splash
    "storm" if last is none => :splash
    "make" | "summon" | "raise"
      if is_the_object(stage, following, ["storm", "wave", "waves", "splash"]) => :splash
    "scoop" | "grow" | "make" | "fix" | "mend"
      if last is some("beard" | "foam" | "bubbles")
        and is_the_object(stage, following, ["beard", "foam", "bubbles"]) => :put(:foam, :chin)
    "scoop" if last is none => :put(:foam, :chin)
    "watch" if following is ["out", ..] => none
    "wait" | "z" | "watch" => :wait
    "unplug" => :pull_plug
    "drain" if last is none or is_the_bath(stage, following) => :pull_plug
    "pull" | "remove" | "take" if is_the_object(stage, following, ["plug"]) => :pull_plug
    "plug" => :replace_plug
    "put" | "replace" if is_the_object(stage, following, ["plug"]) => :replace_plug
    else => none
  }
}

// Whether the verb acts on one of the nouns. It doesn't in "make the captain wave", "take it off
// the plug" or "take the old spark plug".
fn is_the_object(stage: Stage, following: [Text], nouns: [Str]) -> Bool {
  at = following.find_where(word => nouns.has(word)) else return false
  start = following[..at].find_where(word => not borders_a_name(word)) else at
  not following[start..at].any(word => borders_a_name(word) or names.is_a_things_noun(stage, word))
    and not names.has_a_long_name(stage, following[start..], following[at])
}

// "The water out of the tub" is, but "the ship in the tub" isn't.
fn is_the_bath(stage: Stage, phrase: [Text]) -> Bool {
  noun = phrase.last_where(word => not particles.has(word)) else return false
  (spot_of(noun) == :water or noun is "plug" | "bathwater")
    and not phrase.any(word => word != noun and names.is_a_things_noun(stage, word))
    and not names.has_a_long_name(stage, phrase, noun)
}

// "Lick the soap" was meant as a command, so Nell mustn't hear "soap" in it.
pub fn has_unknown_verb(typed: [Text]) -> Bool {
  typed is [_, "the", name, ..] and names.real_thing(name) is not none
}
