// What the player can really do, and what the tub reports back.
import ./things { Condition, Place, State, Thing }

pub type Spot = water | edge | floor | chin | head | on(Thing)
pub type Handling = push | dunk | squeeze | flip | mend | fly | pat | shower

pub type Act = put(Thing, Spot) | handle(Thing, Handling) | splash | pull_plug | replace_plug | wait

// Nell wriggles, and the player sneezes.
pub type Accident = kick | sneeze | elbow(Thing) | knee(Thing) | sit(Thing)

pub type Drain = already_open | already_shut | gurgling | empty

// Why an act can't be done to a thing.
pub type Obstacle =
  | already_there
  | melted
  | wont_stick
  | wont_fit(Thing)
  | unsteady(Thing)
  | no_cure

pub type Effect =
  // The thing has moved.
  | launched
  | surfaced
  | sank
  | landed
  | fell
  | boarded
  | overboard
  | bearded
  | hatted
  | slid
  | vanished
  | stranded
  // Its condition has changed.
  | soaked
  | tipped
  | drooped
  | thinned
  | mended
  // It ends up as it began.
  | glided
  | dragged
  | bobbed
  | squeezed
  | spun
  | swooped
  | patted
  | showered
  | rocked
  | carried

pub data Happening { thing: Thing, effect: Effect, before: State, after: State }

pub type Report =
  | did(Act)
  | refused(Thing, Obstacle)
  | accident(Accident)
  | drain(Drain)
  | happened(Happening)

// A move that also changes a thing's condition is one effect, as when a cup fills and sinks.
pub fn effect_between(before: State, after: State) -> Effect {
  claim is_true_of(result, after)

  if before.place == after.place { return effect_of_becoming(after.condition) }
  effect_of_moving(before.place, after.place)
}

// Whether a thing is as somebody would suppose who had been told of this change.
spec fn is_true_of(effect: Effect, state: State) -> Bool {
  match effect {
    :launched | :surfaced | :overboard | :slid => state.place is :afloat
    :sank => state.place is :sunk
    :landed => state.place is :edge
    :fell => state.place is :floor
    :boarded => state.place is :aboard(_)
    :bearded => state.place is :chin
    :hatted => state.place is :head
    :vanished => state.place is :gone
    :stranded => state.place is :stranded
    :soaked => state.condition is :soggy
    :tipped => state.condition is :tipped
    :drooped => state.condition is :drooping
    :thinned => state.condition is :thin
    :mended => state.condition is :sound
    else => false  // A gesture would hide that anything had changed.
  }
}

table effect_of_moving(from: Place, to: Place) -> Effect {
  :sunk          | :afloat    => :surfaced
  :aboard(_)     | :afloat    => :overboard
  :chin or :head | :afloat    => :slid
  _              | :afloat    => :launched
  _              | :sunk      => :sank
  _              | :edge      => :landed
  _              | :floor     => :fell
  _              | :aboard(_) => :boarded
  _              | :chin      => :bearded
  _              | :head      => :hatted
  _              | :gone      => :vanished
  _              | :stranded  => :stranded
}

table effect_of_becoming(condition: Condition) -> Effect {
  :sound    => :mended
  :soggy    => :soaked
  :tipped   => :tipped
  :drooping => :drooped
  :thin     => :thinned
}
