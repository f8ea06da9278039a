// Turns templates into sentences. A template has blanks such as $it, and may offer several
// wordings with " / " between them.

// Takes each template's wordings in turn, so that Nell doesn't repeat herself.
pub type Variety { uses: Map<Text, Int> = Map() }

pub fn Variety.new() -> Variety { Variety {} }

pub fn Variety.pick(edit self, template: Str) -> Text {
  wordings = template.split_text(" / ").list()
  edit uses = @uses.get_or_insert(template, 0)
  uses += 1
  wordings[(uses - 1) % wordings.size]
}

pub fn fill(template: Str, blanks: [(Str, Str)]) -> Text {
  var text: Text = template
  for (blank, value) in blanks { text = text.replace(blank, value) }
  text
}

// A title such as "the ship" may have landed at the start of a sentence.
pub fn capitalize_sentences(text: Str) -> Text {
  var capitalized = "", is_at_start = true
  for char in text.chars {
    if is_at_start { capitalized.add("{char}".upper_ascii()) } else { capitalized.push_char(char) }
    is_at_start = char is '.' | '!' | '?' or (is_at_start and char == ' ')
  }

  capitalized
}

expect capitalize_sentences(fill("$it sank! $it!", [("$it", "the ship")]))
  == "The ship sank! The ship!"

test "wordings take turns" {
  var variety = Variety()
  for expected in ["a", "b", "a"] { expect variety.pick("a / b") == expected }
}
