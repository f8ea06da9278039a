// The words around an answer that aren't part of it, as in "um, maybe a whale, please".

// How many words the hedge has, if these begin with one that can open an answer.
fn opening_size(said: [Text]) -> Int? {
  match said {
    ["um" | "hmm" | "yes" | "ok" | "okay" | "maybe" | "perhaps", ..] => 1
    ["how" | "what", "about", ..] | ["i", "think", ..] => 2
    else => none
  }
}

const pleasantries: [Str] = [
  "aye", "hello", "hi", "ahoy", "sorry", "what", "why", "admiral", "please",
]

// Whether there's nothing here but hedges and pleasantries, in any order.
pub fn is_small_talk(said: [Text]) -> Bool {
  var at = 0
  while at < said.size {
    size = opening_size(said[at..])
    if size is none and not pleasantries.has(said[at]) { return false }
    at += size else 1
  }

  true
}
