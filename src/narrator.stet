// Tells what really happens, by the things' real names.
import ./reports { Accident, Act, Drain, Effect, Happening, Obstacle, Report }
import ./things { Condition, Place, Thing }
import ./tub { Tub }

pub const opening = "Bath time. Nell, who is five, is in the tub. You are kneeling beside it, and she has just finished patting a heap of foam onto your chin. Along the edge stand a sponge, a rubber duck, a cup, the soap, a washcloth, a comb and an empty shampoo bottle."

// Returns none for an act whose effects speak for themselves.
pub fn tell(report: Report) -> Text? {
  match report {
    :did(act) => tell_act(act)
    :refused(thing, obstacle) => tell_obstacle(thing, obstacle)
    :accident(accident) => tell_accident(accident)
    :drain(drain) => tell_drain(drain)
    :happened(happening) => tell_happening(happening)
  }
}

table tell_act(act: Act) -> Text? {
  :handle(thing, :dunk)       => "You push the {thing} under."
  :handle(thing, :squeeze)    => "You squeeze the {thing}."
  :handle(thing, :shower)     => "You pour a handful of water over the {thing}."
  :splash                     => "You slap the water, and a wave runs the length of the tub."
  :pull_plug                  => "You pull the plug."
  :replace_plug               => "You push the plug back in and top up the bath."
  :wait                       => "You wait. The tap drips."
  :put(_, _) or :handle(_, _) => none
}

table tell_obstacle(thing: Thing, obstacle: Obstacle) -> Text {
  _ | :already_there     => "The {thing} is there already."
  _ | :melted            => "That foam has melted, but you could scoop some more."
  _ | :wont_stick        => "The {thing} won't stick to your chin."
  _ | :wont_fit(:cup)    => "The {thing} won't fit in the cup."
  _ | :wont_fit(carrier) => "The {thing} won't balance on the {carrier}."
  _ | :unsteady(carrier) => "The {carrier} can't carry anything where it is."
  _ | :no_cure           => "There's no putting dissolved {thing} back."
}

table tell_accident(accident: Accident) -> Text {
  :kick         => "Nell kicks, and a wave runs the length of the tub."
  :sneeze       => "A bubble goes up your nose. You sneeze."
  :elbow(thing) => "Nell's elbow catches the {thing}."
  :knee(thing)  => "Nell's knee bumps the {thing} off the edge."
  :sit(thing)   => "Nell shuffles around and sits on the {thing}."
}

table tell_drain(drain: Drain) -> Text {
  :already_open => "The plug is out already."
  :already_shut => "The plug is in already."
  :gurgling     => "The drain gurgles, and the water drops."
  :empty        => "The last of the water goes, with a slurp."
}

fn tell_happening(happening: Happening) -> Text {
  Happening { thing, effect, before, after } = happening
  if effect is :sank and before.place is :head | :aboard(_) {
    return "The {thing} leaves its perch and drops to the bottom."
  }

  if after.place is :afloat and after.condition is :soggy and effect is :launched | :surfaced {
    return "The {thing} floats, barely. It's still full of water."
  }

  "The {thing} {predicate(thing, effect, after.place)}."
}

table predicate(thing: Thing, effect: Effect, place: Place) -> Text {
  _                     | :launched  | _ => "settles on the water and floats"
  _                     | :surfaced  | _ => "comes up, rid of its water, and floats again"
  :soap or :comb        | :sank      | _ => "goes straight to the bottom"
  _                     | :sank      | _ => "fills right up and sinks"
  _                     | :landed    | _ => "sits dripping on the edge of the tub"
  :soap                 | :fell      | _ => "shoots out of the tub and skates across the floor"
  _                     | :fell      | _ => "lands on the bathroom floor"
  _                     | :boarded   | _ => "now sits {whereabouts(place)}"
  _                     | :overboard | _ => "tumbles off into the water"
  _                     | :bearded   | _ => "goes on your chin in a fresh, cold heap"
  _                     | :hatted    | _ => "wobbles on top of your head"
  _                     | :slid      | _ => "slides off you and plops into the water"
  _                     | :vanished  | _ => "fizzes away to nothing"
  _                     | :stranded  | _ => "is left lying in the empty tub"
  :cup                  | :soaked    | _ => "is half full of water"
  _                     | :soaked    | _ => "has gone dark and heavy with water"
  _                     | :tipped    | _ => "rolls upside down"
  _                     | :drooped   | _ => "is starting to slip down your chin"
  _                     | :thinned   | _ => "has dissolved to a sliver"
  :duck or :bottle      | :mended    | _ => "is the right way up again"
  :foam                 | :mended    | _ => "is patted back into shape"
  _                     | :mended    | _ => "gives up its water in a long dribble"
  _                     | :glided    | _ => "glides across the tub and bumps Nell's knee"
  _                     | :dragged   | _ => "scrapes along the bottom"
  _                     | :bobbed    | _ => "pops straight back up"
  :duck                 | :squeezed  | _ => "squeaks"
  :bottle               | :squeezed  | _ => "wheezes out one bubble"
  :sponge or :washcloth | :squeezed  | _ => "scrunches up, and slowly unfolds"
  _                     | :squeezed  | _ => "doesn't give at all"
  _                     | :spun      | _ => "turns over once in your fingers"
  _                     | :swooped   | _ => "sails through the air for exactly as long as you hold it"
  _                     | :patted    | _ => "jiggles under your finger"
  _                     | :showered  | _ => "streams with water"
  _                     | :rocked    | _ => "rocks, and stays up"
  _                     | :carried   | _ => "rides along"
}

table whereabouts(place: Place) -> Text {
  :edge            => "on the edge of the tub"
  :afloat          => "floating"
  :sunk            => "on the bottom"
  :aboard(:cup)    => "in the cup"
  :aboard(carrier) => "on the {carrier}"
  :floor           => "on the floor"
  :chin            => "on your chin"
  :head            => "on your head"
  :stranded        => "in the empty tub"
  :gone            => "melted, though there's more to scoop"
}

table condition_note(condition: Condition) -> Str {
  :sound    => ""
  :soggy    => ", full of water"
  :tipped   => ", upside down"
  :drooping => ", sagging"
  :thin     => ", worn to a sliver"
}

// A line for each thing.
pub fn survey(bath: Tub) -> List<Text> {
  Thing.all.map(
    thing => "The {thing} is {whereabouts(bath.place(thing))}{condition_note(bath.condition(thing))}."
  )
}
