// Reads the player's lines and prints the game's. No other module uses a port.
import cli
import io
import unicode/wrapping
import ./commands
import ./names
import ./narrator
import ./tub { Tub }
import ./words

const line_width = 78.0

// Make-believe at bath time. Type `help` once it has started.
data Options {
  seed: Int?,  // play the same bath again
}

Options is cli.Cli { seed as "--seed N" }

fn print(paragraph: Str) {
  for row in wrapping.at_spaces(paragraph, line_width, word => F64(word.char_count())) {
    Console.print(row)
  }
}

fn play(seed: Int) {
  var bath = Tub(seed), input = io.stdin()
  print(narrator.opening)
  while not bath.is_empty() {
    line = input.read_line() else return
    act = (commands.read_act(words.split(line.utf8_lossy()), phrase => names.find(phrase)) catch _ {
      none
    }) else {
      print(narrator.survey(bath).join(" "))
      continue
    }

    outcome = bath.after(act)
    bath = outcome.tub
    print(outcome.reports.filter_map(report => narrator.tell(report)).join(" "))
  }
}

fn main() -> u8 {
  options = cli.read<Options>("sponge") catch e { return cli.report(e) }
  play(options.seed else Random.below(Int.max_value())) catch e {
    return io.report(1, "sponge: {e}")
  }

  0
}
