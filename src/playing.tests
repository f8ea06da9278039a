// Helpers for tests that play the game by typing.
import random { Rng }
import ./beats { Beat }
import ./game { Game }
import ./things { Thing }
import ./voice { Voice }

// After these, Nell asks what the friend is.
pub const under_way: [Str] = ["launch the ship", "put the captain aboard"]

// Without a seed, there are no accidents.
pub fn game_after(lines: [Str], seed: Int? = none) -> Game {
  var game = Game(seed)
  _ = game.begin()
  for line in lines { _ = enter(edit game, line) }
  game
}

// Types the line, and returns the reply before it's put into words.
pub fn beats_for(edit game: Game, line: Str) -> List<Beat> {
  reading = game.understand(line)
  game.play(reading)
}

// The same, for a line that's tried on a copy of the game.
pub fn beats_if(take game: Game, line: Str) -> List<Beat> { beats_for(edit game, line) }

// Returns all that's printed in reply.
pub fn enter(edit game: Game, line: Str) -> Text {
  var voice = Voice()
  voice.tell(beats_for(edit game, line)).map(paragraph => paragraph.text).join("\n")
}

pub fn last_reply(lines: [Str]) -> Text {
  var game = game_after(lines[..lines.size - 1])
  enter(edit game, lines[lines.size - 1])
}

// Types each hint until a reply contains the text, and returns that reply.
pub fn follow_hints(edit game: Game, until: Str) -> Text {
  for _ in 0..150 {
    reply = enter(edit game, hint(game))
    if reply.contains(until) { return reply }
  }

  panic("the story is stuck")
}

pub fn hint(take game: Game) -> Text {
  reply = enter(edit game, "hint")
  reply.trim_prefix("(Try: ").trim_suffix(")")
}

// Whether a hint is something to say, and not something to do.
pub fn is_spoken(hinted: Str) -> Bool { hinted.starts_with("say ") or hinted.contains(" is ") }

// These are from README.md and not from the program, so that a slip in its list shows.
pub const opening_hedges: [Str] = [
  "um", "Hmm", "yes", "OK", "okay", "maybe", "Maybe", "perhaps", "how about", "what about",
  "What about", "I think",
]

// Every role that Nell uses herself is here, so that the player's castings collide with hers.
const role_words = "ship captain penguin treasure kraken princess tower witch dragon whale island submarine mermaid crown camel sorry pickles water"
const other_words = "the a is am are not i you it's duck's duck sponge cup foam beard pretend now of on off put take make who say command king real Nell Bob , . and then slowly"

fn random_thing(edit luck: Rng) -> Thing { Thing.all[luck.below(Thing.all.size)] }

fn random_act(edit luck: Rng) -> Text {
  thing = random_thing(edit luck)
  if luck.below(2) == 0 {
    "put {thing} on {pick(edit luck, "water edge floor head chin sponge cup")}"
  } else {
    "{pick(edit luck, "push dunk squeeze flip fix fly pat wash splash wait")} {thing}"
  }
}

// A line from an unruly player, who does anything but pull the plug.
pub fn random_line(edit luck: Rng, game: Game) -> Text {
  thing = random_thing(edit luck)
  match luck.below(10) {
    0..=3 => random_act(edit luck)
    4 => "pretend the {thing} is a {pick(edit luck, role_words)}"
    5 => "pretend the {thing} is a {word_salad(edit luck)}"
    6 => word_salad(edit luck)
    else => hint(game).replace("pull the plug", "wait")
  }
}

// Some have the same words as others, and some have words that mean something in a command.
const tricky_roles: [Str] = [
  "a mermaid",
  "an other mermaid",
  "an other other mermaid",
  "a pirate ship",
  "a ship pirate",
  "a king of the crabs",
  "a king crabs",
  "a whale",
  "a baby whale",
  "Bob",
  "Captain Bob",
  "Captain Duck",
  "a soap monster",
  "the cat in the hat",
  "a hat",
  "a fish out of water",
  "a man from Mars",
  "a duck on the sponge",
  "a pick-up truck",
  "a truck",
  "a spark plug",
  "a storm cloud",
  "some sea foam",
  "a motor home",
  "a hammer head",
  "a dragonfly",
  "a search and rescue boat",
  "a make-believe whale",
]

// A bath at any point of the story, in which the player began by handing out tricky roles.
pub fn tricky_game(edit luck: Rng) -> Game {
  castings = List.filled_by(
    luck.below(12),
    _ => "pretend the {random_thing(edit luck)} is {one_of(edit luck, tricky_roles)}",
  )
  random_game(edit luck, castings.map(line => line[..]))
}

// A bath that began with these lines, at any point of the story. Nell may be calling for a rescue,
// or sulking, or both.
pub fn random_game(edit luck: Rng, opening: [Str] = []) -> Game {
  var game = game_after(opening, luck.below(1000))
  for _ in 0..luck.below(45) {
    line = if luck.below(5) == 0 { random_act(edit luck) } else { hint(game) }

    // Her questions last only a move each, so they need more than their share of the stops.
    if line == "pull the plug" or (is_spoken(line) and luck.below(8) == 0) { break }
    _ = enter(edit game, line)
  }

  maybe_interrupt(edit luck, edit game)
  game
}

// May begin a rescue and let some of her patience run out, and may make her cross.
pub fn maybe_interrupt(edit luck: Rng, edit game: Game) {
  if luck.below(2) == 0 {
    mishaps: [Str] = ["dunk the sponge", "flip the duck", "put the duck on the floor", "take foam"]
    _ = enter(edit game, one_of(edit luck, mishaps))
    for _ in 0..luck.below(4) { _ = enter(edit game, "wait") }
  }

  for _ in 0..luck.below(4) { _ = enter(edit game, "bedtime") }
}

fn word_salad(edit luck: Rng) -> Text {
  var salad = ""
  for _ in 0..=luck.below(5) { salad += pick(edit luck, "{role_words} {other_words}") + " " }
  salad
}

fn pick(edit luck: Rng, words: Str) -> Text { one_of(edit luck, words.words().list()) }

pub fn one_of(edit luck: Rng, phrases: [Str]) -> Text {
  luck.choice(phrases) else panic("there are no phrases to pick from")
}
