// Cuts a line where one command may end and another begin.
import ./commands
import ./game_commands
import ./speech
import ./stage { Stage }
import ./words

// A figure of speech, such as "I get it", only looks like a command. From a warning on, such as
// "don't splash" or "if it sinks", nothing in the line is one.
pub type Mood = plain | figure | warning

// The words have no adverbs at their ends. The last two fields say what came before them.
pub data Phrase { words: List<Text>, mood: Mood, is_after_comma: Bool, conjunction: Text? }

// Whether the phrase is a command, even one that the hands can't do.
pub fn Phrase.is_command(self) -> Bool {
  first = @words.first() else return false
  if @mood is :figure or not commands.can_begin_a_command(first) { return false }
  commands.has_known_verb(@words)
    or game_commands.in_words(@words) is not none
    or speech.is_marked(first)
    or commands.has_unknown_verb(@words)
    or (@conjunction is not none and @words is [_, "the" | "it", ..])
}

// A role's name isn't cut, even if it's "the search and rescue boat".
pub fn cut(stage: Stage, line: Str) -> List<Phrase> {
  pieces = words.pieces(line)
  in_names = if pieces.size > 1 { neighbors_in_names(stage, line) } else { Set<Text>() }
  var found = List<Phrase>(), first = 0
  for at, piece in pieces {
    if pieces.get(at + 1) is some(next) {
      seam = piece.words.last_items(1)
        + words.split(line[piece.end..next.start])
        + next.words.first_items(1)
      if neighbors(seam).all(pair => in_names.has(pair)) { continue }
    }

    before = if first == 0 { "" } else { line[pieces[first - 1].end..pieces[first].start] }
    text = words.text_of(pieces[first..=at], line)
    for typed in cut_before_a_warning(stage, commands.plain_words(stage, text)) {
      found.push(Phrase {
        words: typed,
        mood: mood_of(stage, typed),
        is_after_comma: before.has(','),
        conjunction: words.split(before).first(),
      })
    }

    first = at + 1
  }

  found
}

// "Because" doesn't end a command, but a warning may begin after it.
fn cut_before_a_warning(stage: Stage, typed: [Text]) -> List<List<Text>> {
  parts = typed.split_where(word => word == "because")
  if parts.find_where(is_warning) is some(at) and at > 0 {
    command = parts[..at].map(part => part.join(" ")).join(" because ")
    return [commands.plain_words(stage, command), parts[at..].flat_map(part => copy part)]
  }

  [typed]
}

fn is_warning(part: [Text]) -> Bool {
  match part.filter(word => not may_pad_a_warning(word)) {
    ["if" | "when", ..] => true
    ["don't" | "dont" | "never", verb, ..] | ["do", "not", verb, ..] => commands.is_a_verb(verb)
      or speech.is_marked(verb)
      or verb is "look" | "examine" | "help" | "quit" | "exit"
    else => false
  }
}

fn may_pad_a_warning(word: Str) -> Bool {
  commands.is_ignored(word)
    or word == "ever"
    or (word.ends_with("ly") and not commands.is_a_verb(word))
}

fn mood_of(stage: Stage, typed: [Text]) -> Mood {
  if is_warning(typed) { return :warning }
  part: [Text] = if typed.find("because") is some(end) {
    commands.plain_words(stage, typed[..end].join(" "))
  } else {
    typed
  }

  start = part.find_where(word => not commands.is_ignored(word)) else return :plain
  match part.filter(word => not commands.is_ignored(word)) {
    ["get", "it"] | ["take", "it" | "that", "back"] if part[..start].has("i") => :figure
    ["take", "that"] | ["make", "him" | "her" | "it", "wave", ..] => :figure
    else => :plain
  }
}

// Old names count too, so that Nell can object to them.
fn neighbors_in_names(stage: Stage, line: Str) -> Set<Text> {
  var pairs = Set<Text>()
  for _, role in stage.roles {
    name = words.split(role.name)
    pairs.extend(neighbors(name))
    if name is [first, ..] and words.conjunctions.has(first) { _ = pairs.add("the {first}") }
  }

  for word in Set.of(words.split(line)) {
    if stage.former_name_with(word) is some(name) { pairs.extend(neighbors(words.split(name))) }
  }

  pairs
}

// Each word, with the one after it.
fn neighbors(run: [Text]) -> List<Text> {
  var pairs = List<Text>()
  for at in 1..run.size { pairs.push("{run[at - 1]} {run[at]}") }
  pairs
}

pub fn before_a_warning(all: [Phrase]) -> [Phrase] {
  all[..all.find_where(phrase => phrase.mood is :warning) else all.size]
}

// Where a line's first command may begin. It may follow a comma, as in "aye aye, push the ship",
// but "whales swim and splash" is talk.
pub fn starts(all: [Phrase]) -> List<Int> {
  var found = List<Int>(), is_in_talk = false
  for at, phrase in before_a_warning(all) {
    if phrase.is_after_comma and phrase.conjunction is none | some("then") { is_in_talk = false }
    if is_in_talk or commands.only_leads_in(phrase.words) { continue }
    if phrase.mood is :plain { found.push(at) }
    is_in_talk = true
  }

  found
}
