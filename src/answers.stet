// Picks apart the words that the player says in answer to one of Nell's questions.
import ./hedges
import ./names { key_words }
import ./phrases
import ./roles { Role }
import ./speech { Speech }
import ./stage { Stage }
import ./words { articles, has_any }

// What Nell is waiting to hear. An idea is the player's to make up: the friend, or a new password.
pub type Awaited = nothing | idea | very_words(Text)

// The very words that Nell has asked for are right, however else they could be read.
pub fn Awaited.is_exactly(self, said: Speech) -> Bool {
  self is :very_words(wanted) and said.words == words.split(wanted)
}

// The role that a remark gives the friend. A bare "a robot" names one, and "I don't know" leaves it
// to her.
pub fn friend_in(stage: Stage, said: Speech, her_choice: Str) -> Role? {
  role = try said.as_role
  if leaves_it_to_her(said.words) { return Role(her_choice) }
  if is_sentence(said.words) or hedges.is_small_talk(said.words) { return none }
  if phrases.cut(stage, said.line).any(phrase => phrase.mood is :warning) { return none }
  role
}

fn leaves_it_to_her(said: [Text]) -> Bool {
  has_any(said, ["no", "know", "dunno", "you"])
    or said is ["i", "am", "not", "sure"] | ["not", "sure"]
}

// An article inside gives away "we need a shark", but not "captain of the guard".
fn is_sentence(said: [Text]) -> Bool {
  has_any(said, ["is", "am", "are", "be", "we're", "they're"])
    or has_any(said, ["it", "its", "this", "that"])
    or (has_any(said[1..], articles) and not said.has("of"))
}

// Any word of the name will do, unless the name comes straight after "not".
pub fn gives_the_name(said: [Text], role: Role) -> Bool {
  keys = key_words(role.name)
  name = Set.of(words.split(role.name))
  var is_denied = false
  for at, word in said {
    if keys.has(word) and not is_denied { return true }
    is_its_article = articles.has(word) and said.get(at - 1) == "not"
    is_denied = word == "not" or is_its_article or (is_denied and name.has(word))
  }

  false
}

// An introduction is only dropped if a word follows it.
pub fn password_in(said: [Text]) -> Text {
  start = match words.find_phrase(said, "password is") {
    some(at) if at + 2 < said.size => at + 2
    _ if said is ["it", "is", _, ..] => 2
    else => 0
  }

  said[start..].join(" ")
}
