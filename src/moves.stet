// Reads one line of the player's.
import ./commands
import ./names { Muddle }
import ./reports { Act }
import ./stage { Stage }
import ./things { Thing }
import ./words

pub type Move = act(Act) | muddled(Muddle) | look | story | help | quit

pub const help: [Str] = [
  "DO things, by their real or pretend names. Each takes a turn:",
  "- put the duck in the water (or on the edge, the ship, my head...)",
  "- take, push, dunk, squeeze, flip, fly, tickle or fix the duck",
  "- pour water on the duck, splash, scoop a beard, wait, pull the plug",
  "ALSO: look (the real tub), story (who is who), help, quit",
]

pub fn read(stage: Stage, last_named: Thing?, line: Str) -> Move {
  typed = words.split(line)
  match typed {
    ["look" | "l" | "examine", ..] => return :look
    ["story" | "who" | "cast", ..] => return :story
    ["quit" | "exit" | "q"] => return :quit
    else => {}
  }

  act = commands.read_act(typed, phrase => names.find(stage, last_named, phrase)) catch muddle {
    return :muddled(muddle)
  }

  :act(act else return :help)
}
