// Splits what the player types into plain, lower-case words.
import unicode

pub const articles: [Str] = ["the", "a", "an", "my", "our", "your", "some"]

pub fn split(line: Str) -> List<Text> {
  var spaced = ""
  for char in unicode.lower(line).replace("’", "'").chars {
    if unicode.is_letter(char) or char.is_digit() or char == '\'' {
      spaced.push_char(char)
    } else {
      spaced.push(' ')
    }
  }

  typed = spaced.words().map(word => word.trim_chars("'")).filter(word => not word.is_empty())
  var words = List<Text>()
  for at, word in typed { words.append(spelled_out(word, typed.get(at + 1) else "")) }
  words
}

// The next word tells "the duck's a shark" from "the duck's hat".
fn spelled_out(word: Str, next: Str) -> List<Text> {
  if word.strip_suffix("'s") is some(stem) {
    is_verb = stem is "it" | "that" | "he" | "she" | "who" | "what" | "where"
      or articles.has(next)
      or next is "not" | "just" | "only"
    if is_verb { return [stem, "is"] }
  }

  match word {
    "i'm" | "im" => ["i", "am"]
    "you're" | "youre" => ["you", "are"]
    "isn't" | "isnt" => ["is", "not"]
    "aren't" | "arent" => ["are", "not"]
    else => [word]
  }
}

pub fn has_any(words: [Text], wanted: [Str]) -> Bool { words.any(word => wanted.has(word)) }

pub fn without(words: [Text], unwanted: [Str]) -> List<Text> {
  words.filter(word => not unwanted.has(word))
}

expect split("  It's NOT a sponge!") == ["it", "is", "not", "a", "sponge"]
expect split("the duck’s a king's 'pet'") == ["the", "duck", "is", "a", "king's", "pet"]
expect split("Zoë\u{1b}$$ ''") == ["zoë"]
