// Reads the player's lines and prints the game's. No other module uses a port.
import cli
import io
import printf
import unicode/wrapping
import ./game { Game }
import ./moves { Reading }
import ./voice { Paragraph, Voice }

const line_width = 78

// Make-believe at bath time. Type `help` once it has started.
data Options {
  seed: Int?,  // play the same bath again
}

Options is cli.Cli { seed as "--seed N" }

fn print(paragraph: Paragraph) {
  (label, text) = match paragraph.speaker {
    :narrator => ("", paragraph.text)
    :nell => ("  Nell: ", "\"{paragraph.text}\"")
    :aside => ("  ", paragraph.text)
  }

  rows = wrapping.at_spaces(text, F64(line_width - label.size), word => F64(word.char_count()))
  for at, row in rows {
    Console.print(if at == 0 { label + row } else { " ".repeat(label.size) + row })
  }
}

// Lines that come from a file or a pipe are echoed, so that the output reads as a transcript.
fn ask(edit input: io.Reader) -> Text? {
  Console.print("")
  is_typed = Terminal.is_terminal(:input)
  if is_typed { io.write_stdout("> ") }
  line = (try input.read_line()).utf8_lossy()
  if not is_typed { Console.print("> {printf.replace_control_chars(line)}") }
  line
}

fn play(seed: Int) {
  var game = Game(seed), voice = Voice(), input = io.stdin()
  for paragraph in voice.tell(game.begin()) { print(paragraph) }
  while not game.is_over {
    reading = if ask(edit input) is some(line) {
      game.understand(line)
    } else {
      Reading { move: :quit }
    }

    for paragraph in voice.tell(game.play(reading)) { print(paragraph) }
  }
}

fn main() -> u8 {
  options = cli.read<Options>("sponge") catch e { return cli.report(e) }
  play(options.seed else Random.below(Int.max_value())) catch e {
    return io.report(1, "sponge: {e}")
  }

  0
}
