// The mishaps that the player may explain, and the reasons that Nell has taken for them.
import ./reports { Effect, Happening }
import ./roles { Role }
import ./things { Thing }
import ./wording { capitalize_sentences }
import ./words

pub table MishapKind | words: Str {
  sank               | "sank"
  got_soaked         | "got soaked"
  tipped_over        | "tipped over"
  got_lost           | "got lost"
  fell_off           | "fell off"
  melted             | "melted"
}

table kind_of(effect: Effect) -> MishapKind? {
  :sank                 => :sank
  :soaked               => :got_soaked
  :tipped               => :tipped_over
  :fell                 => :got_lost
  :overboard or :slid   => :fell_off
  :vanished or :thinned => :melted
  else                  => none
}

pub data Mishap { thing: Thing, kind: MishapKind }

pub fn mishap_in(happening: Happening) -> Mishap? {
  Mishap { thing: happening.thing, kind: try kind_of(happening.effect) }
}

// `title` is what Nell calls the thing.
pub data Explanation { mishap: Mishap, title: Text, reason: Text }

pub fn Explanation.headline(self) -> Text { "{capitalize_sentences(@title)} {@mishap.kind.words}" }
pub fn Explanation.sentence(self) -> Text { "{@headline()} because {@reason}." }
pub fn Explanation.memory(self) -> Text { "{@title} {@mishap.kind.words} because {@reason}" }

// How early the reason has the role's whole name, as "the captain's hat" has.
fn Explanation.find(self, role: Role) -> Int? {
  said = words.split(@reason)
  [role.name, "{role.name}'s"].filter_map(name => words.find_phrase(said, name)).min()
}

// Of "the pirate" and "the pirate ship", which begin at the same word, it's the longer.
pub fn Explanation.culprit(self, cast: Map<Thing, Role>) -> Thing? {
  suspects = cast.filter_map((thing, role) => {
    if thing == @mishap.thing or role.kind is :beard { return none }
    some((thing, try @find(role), role.name.size))
  })

  (try suspects.min_by(((_, at, size)) => (at, -size))).0
}

pub type Reasons {
  // Those that still count, with the last told at the end.
  pub readonly mishaps: List<Mishap> = [],
  pub readonly kept: List<Explanation> = [],  // The oldest is first.
}

pub fn Reasons.new() -> Reasons { Reasons {} }

// Call this when something has happened to a thing that has a role.
pub fn Reasons.note(edit self, happening: Happening) {
  mishap = mishap_in(happening) else return
  @mishaps.retain(each => each != mishap)
  @mishaps.push(mishap)
}

pub fn Reasons.for_happening(self, happening: Happening) -> Explanation? {
  mishap = try mishap_in(happening)
  @kept.first_where(each => each.mishap == mishap)
}

pub fn Reasons.keep(edit self, explanation: Explanation) {
  @kept.retain(each => each.mishap != explanation.mishap)
  @kept.push(explanation)
}

// Call this when the thing gives up its role.
pub fn Reasons.forget(edit self, thing: Thing, role: Role) {
  @mishaps.retain(mishap => mishap.thing != thing)
  @kept.retain(each => each.mishap.thing != thing and each.find(role) is none)
}
