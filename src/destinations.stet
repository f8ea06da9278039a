// Reads where a command sends a thing.
import ./commands
import ./context { Context }
import ./names { Muddle }
import ./reports { Spot }
import ./words { articles, has_any, particles, without }

// Real and pretend names for a spot work alike.
pub table spot_of(word: Str) -> Spot? {
  "water" or "bath" or "tub" or "bathtub" or "sea" or "ocean" or "deep" => :water
  "edge" or "rim" or "side" or "harbor" or "harbour" or "shore" or "ashore" or "home" => :edge
  "floor" or "mat" or "desert" => :floor
  "chin" or "face"             => :chin
  "head" or "hair"             => :head
  else                         => none
}

pub const prepositions: [Str] = ["in", "into", "inside", "on", "onto", "aboard", "to", "over"]
pub const nearby_words: [Str] = ["near", "next", "close", "beside", "by", "behind"]
const afterthoughts: [Str] = ["with", "so", "because", "while", "before", "after", "or"]

pub fn ends_at(phrase: [Text], spot: Spot) -> Bool { spot_of(phrase.last() else "") == spot }

// As in "duck", "on" and "ship". The object or the target may be empty.
pub data Clause { object: [Text], preposition: Str, target: [Text] }

// The words are those after a verb, with no articles or particles.
pub fn clause(words: [Text]) -> Clause { split(up_to_the_spot(words)) }

fn split(words: [Text]) -> Clause {
  if words.find_last_where(word => prepositions.has(word)) is some(at) {
    return Clause { object: words[..at], preposition: words[at], target: words[at + 1..] }
  }

  end = if words.last() is some("home" | "ashore") { words.size - 1 } else { words.size }
  Clause { object: words[..end], preposition: "", target: words[end..] }
}

// Neither "in the sea next to the ship" nor "in the sea push the ship" means on the ship.
fn up_to_the_spot(words: [Text]) -> [Text] {
  for at in 2..words.size {
    if prepositions.has(words[at - 2])
        and spot_of(words[at - 1]) is not none
        and (nearby_words.has(words[at])
          or afterthoughts.has(words[at])
          or (commands.verb_of(words[at]) is not none and at + 1 < words.size)) {
      return words[..at]
    }
  }

  words
}

// In "put on the beard", the thing comes after the preposition, and so that's no place.
pub fn Clause.has_a_place(self) -> Bool { not @object.is_empty() and not @target.is_empty() }

pub fn Clause.name(self) -> [Text] {
  if @object.is_empty() { @target } else { @object }
}

// Where a thing that's put or lifted goes, if the clause says.
pub fn Clause.destination(self, context: Context) -> Spot? {
  if @means_the_vessel() { :on(context.vessel()) } else { @place(context) }
}

// "On board" and a bare "aboard" do, but "aboard the raft" names its own.
fn Clause.means_the_vessel(self) -> Bool {
  @target is ["board"] or (@preposition == "aboard" and not @has_a_place())
}

// The spot or the thing that the target names.
pub fn Clause.place(self, context: Context) -> Spot? {
  if not @has_a_place() { return none }
  if has_any(@target, ["nell's", "her"]) { fail Muddle.unknown_name }

  // The noun in "edge of the tub" is "edge".
  noun = @target[..@target.find("of") else @target.size].last() else ""
  spot = spot_of(noun) else return :on(context.find(@target))

  // The Sea King's head is the player's, and the captain's isn't.
  owner = owner_in(@target) else return spot
  if owner == "king" or spot_of(owner) is not none { return spot }
  :on(context.find([owner]) catch _ { return spot })
}

fn owner_in(phrase: [Text]) -> Text? {
  if phrase.has("of") { return phrase.last() }
  phrase.last_where(word => word.ends_with("'s")).map(word => "{word.trim_suffix("'s")}")
}

// The tub has no such place as "near the edge" or "next to the ship".
pub fn says_only_nearby(object: [Text], whole: [Text]) -> Bool {
  if whole is [.., "next"] or ends_at(whole, :water) { return false }
  has_any(object, nearby_words) or (object.has("at") and object is not [.., "at", "once" | "last"])
}

pub fn says_where_from(word: Str) -> Bool { word is "from" | "off" | "out" }

// "In" and "on" may only say where something is.
pub fn says_where_to(word: Str) -> Bool { word is "to" | "into" | "onto" | "aboard" }

// Where the object goes, if the words after it say that as well as where it's from. They can't be
// read as one clause, since the last place in "onto the ship from the sea" is the wrong one.
pub fn beside_a_source(context: Context, object: [Text], after: [Text]) -> Spot? {
  way = try way_to_a_place(after)
  bare = without(way, articles + particles)
  going = Clause { ..clause(bare), object }
  going.destination(context) catch muddle {
    // "To the moon" is meant as a place, but "to dry" isn't.
    is_a_place = has_any(way, articles) or going.means_the_vessel()
    if muddle is :unknown_name and not is_a_place { return none }
    fail muddle
  }
}

// The "onto the ship" in "out of the sea onto the ship", or in "onto the ship from the sea".
fn way_to_a_place(said: [Text]) -> [Text]? {
  var is_after_from = false
  for at, word in said {
    if begins_an_afterthought(said[at..]) { return none }
    before = said.get(at - 1) else ""
    is_after_from = is_after_from or word == "from"
    if before == "from" or nearby_words.has(before) { continue }
    if says_where_to(word) or (prepositions.has(word) and not is_after_from) {
      return first_place(said[at..])
    }
  }

  none
}

// "To meet the whale" and "from falling into the sea" say why, and not where.
fn begins_an_afterthought(said: [Text]) -> Bool {
  match said {
    ["to", verb, next, ..] => not articles.has(verb) and articles.has(next)
    // "King" ends as "falling" does, but "from King Bob" says where from.
    ["from", verb, ..] => verb.ends_with("ing") and verb != "king"
    else => has_any(said.first_items(1), afterthoughts)
  }
}

// The "over to sea" in "over to sea to dry".
fn first_place(way: [Text]) -> [Text] {
  start = way.find_where(word => not prepositions.has(word)) else return way
  size = way[start..].find_where(
    word => prepositions.has(word) or says_where_from(word) or afterthoughts.has(word)
  )
  if size is some(found) { way[..start + found] } else { way }
}

pub fn names_a_destination(typed: [Text]) -> Bool { not split(typed).target.is_empty() }

pub fn ends_with_a_spot(typed: [Text]) -> Bool {
  spot_of(split(typed).target.last() else "") is not none
}

// As in "put the duck, gently, on the ship", or "put the duck in... the cup".
pub fn is_destination_for(command: [Text], phrase: [Text]) -> Bool {
  [first, _, ..] = phrase else return false
  if not has_any(command.last_items(1), prepositions) { return prepositions.has(first) }
  articles.has(first) and phrase.size == 2
}
