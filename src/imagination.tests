import ./beats { Beat, interpreted_by }
import ./reports { Act }
import ./roles

fn beats_after(cast: [(Thing, Role)], acts: [Act]) -> List<Beat> {
  var stage = Stage(), bath = Tub()
  for (thing, role) in cast { stage.cast(thing, role, :nells_idea) }
  for act in acts {
    _ = stage.take_beats()
    outcome = bath.after(act)
    bath = outcome.tub
    witness(edit stage, bath, outcome.reports)
  }

  stage.take_beats()
}

test "a thing with no role is only narrated" {
  expect beats_after([], [:put(:soap, :water)]).all(beat => beat is :real(_))
}

test "a ship of soap sinks, and so was a submarine all along" {
  told = beats_after([(:soap, Role("ship"))], [:put(:soap, :water)])
  expect told.last() is some(:casting(casting)) and casting.now == Role("submarine")
}

test "a twist never steals a role" {
  told = beats_after([(:soap, Role("ship")), (:cup, Role("submarine"))], [:put(:soap, :water)])
  expect told.last() is some(:event(event)) and event.role == Role("ship")
}

test "a monster gets the blame only if it's in the water" {
  cast = [(Thing.sponge, Role("ship")), (Thing.comb, Role("shark"))]
  blamed = beats_after(cast, [:put(:comb, :water), :handle(:sponge, :dunk)])
  expect blamed.last() is some(:event(event)) and event.other == Role("shark")
  expect beats_after(cast, [:handle(:sponge, :dunk)]).last()
    is some(:event(Event { other: none, .. }))
}

test "the crown comes and goes with the beard" {
  cast = [(Thing.foam, roles.beard)]
  expect beats_after(cast, [:put(:foam, :water)]).last() == :dethroned
  expect beats_after(cast, [:put(:foam, :water), :put(:foam, :chin)]).last() == :crowned
}

test "each happening to a cast thing is explained exactly once" (
  kinds: [Kind; 8],
  acts: List<Act>,
) {
  cast = Thing.all.map(thing => (thing, Role { ..Role("{thing}"), kind: kinds[Int(thing)] }))
  told = beats_after(cast, acts)
  for beat in told {
    :real(:happened(happening)) = beat else continue
    expect told.count(each => interpreted_by(each) == happening) == told.count(each => each == beat)
  }
}
