// Cuts a line where one command may end and another begin.
import ./commands
import ./stage { Stage }
import ./words

// What comes before a phrase. A comma outranks whatever else is there.
pub type Joint = comma | conjunction | other

// The words have no adverbs at their ends.
pub data Phrase { joint: Joint, words: List<Text> }

// A role's name isn't cut, even if it's "the search and rescue boat".
pub fn cut(stage: Stage, line: Str) -> List<Phrase> {
  pieces = words.pieces(line)
  in_names = if pieces.size > 1 { neighbors_in_names(stage) } else { Set<Text>() }
  var found = List<Phrase>(), first = 0
  for at, piece in pieces {
    if pieces.get(at + 1) is some(next) {
      seam = piece.words.last_items(1)
        + words.split(line[piece.end..next.start])
        + next.words.first_items(1)
      if neighbors(seam).all(pair => in_names.has(pair)) { continue }
    }

    before = if first == 0 { "" } else { line[pieces[first - 1].end..pieces[first].start] }
    text = words.text_of(pieces[first..=at], line)
    found.push(Phrase { joint: joint_of(before), words: commands.plain_words(stage, text) })
    first = at + 1
  }

  found
}

fn joint_of(between: Str) -> Joint {
  if between.has(',') { return :comma }
  if words.split(between).is_empty() { :other } else { :conjunction }
}

fn neighbors_in_names(stage: Stage) -> Set<Text> {
  var pairs = Set<Text>()
  for _, role in stage.roles { pairs.extend(neighbors(words.split(role.name))) }
  pairs
}

// Each word, with the one after it.
fn neighbors(run: [Text]) -> List<Text> {
  var pairs = List<Text>()
  for at in 1..run.size { pairs.push("{run[at - 1]} {run[at]}") }
  pairs
}
