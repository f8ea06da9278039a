// Helpers for tests that play the game by typing.
import ./game { Game }
import ./voice { Voice }

// Without a seed, there are no accidents.
pub fn game_after(lines: [Str], seed: Int? = none) -> Game {
  var game = Game(seed)
  _ = game.begin()
  for line in lines { _ = enter(edit game, line) }
  game
}

// Returns all that's printed in reply.
pub fn enter(edit game: Game, line: Str) -> Text {
  var voice = Voice()
  move = game.understand(line)
  voice.tell(game.play(move)).map(paragraph => paragraph.text).join("\n")
}

pub fn last_reply(lines: [Str]) -> Text {
  var game = game_after(lines[..lines.size - 1])
  enter(edit game, lines[lines.size - 1])
}

// Types each hint until a reply contains the text, and returns that reply.
pub fn follow_hints(edit game: Game, until: Str) -> Text {
  for _ in 0..150 {
    hint = enter(edit game, "hint")
    reply = enter(edit game, hint.trim_prefix("(Try: ").trim_suffix(")"))
    if reply.contains(until) { return reply }
  }

  panic("the story is stuck")
}
