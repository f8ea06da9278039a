// The mishaps that the player may explain.
import ./reports { Effect, Happening }
import ./things { Thing }

pub table MishapKind | words: Str {
  sank               | "sank"
  got_soaked         | "got soaked"
  tipped_over        | "tipped over"
  got_lost           | "got lost"
  fell_off           | "fell off"
  melted             | "melted"
}

table kind_of(effect: Effect) -> MishapKind? {
  :sank                 => :sank
  :soaked               => :got_soaked
  :tipped               => :tipped_over
  :fell                 => :got_lost
  :overboard or :slid   => :fell_off
  :vanished or :thinned => :melted
  else                  => none
}

pub data Mishap { thing: Thing, kind: MishapKind }

pub fn mishap_in(happening: Happening) -> Mishap? {
  Mishap { thing: happening.thing, kind: try kind_of(happening.effect) }
}

pub type Reasons {
  // Those that still count, with the last told at the end.
  pub readonly mishaps: List<Mishap> = [],
}

pub fn Reasons.new() -> Reasons { Reasons {} }

// Call this when something has happened to a thing that has a role.
pub fn Reasons.note(edit self, happening: Happening) {
  mishap = mishap_in(happening) else return
  @mishaps.retain(each => each != mishap)
  @mishaps.push(mishap)
}

// Call this when the thing gives up its role.
pub fn Reasons.forget(edit self, thing: Thing) { @mishaps.retain(mishap => mishap.thing != thing) }
