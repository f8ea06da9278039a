// Helpers for tests that play the game by typing.
import ./game { Game }
import ./voice { Voice }

// Without a seed, there are no accidents.
pub fn game_after(lines: [Str], seed: Int? = none) -> Game {
  var game = Game(seed)
  _ = game.begin()
  for line in lines { _ = enter(edit game, line) }
  game
}

// Returns all that's printed in reply.
pub fn enter(edit game: Game, line: Str) -> Text {
  var voice = Voice()
  move = game.understand(line)
  voice.tell(game.play(move)).map(paragraph => paragraph.text).join("\n")
}

pub fn last_reply(lines: [Str]) -> Text {
  var game = game_after(lines[..lines.size - 1])
  enter(edit game, lines[lines.size - 1])
}
