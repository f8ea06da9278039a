fn tub_after(acts: [Act]) -> Tub {
  var tub = Tub()
  for act in acts { tub = tub.after(act).tub }
  tub
}

test "soap sinks, and a duck can't be sunk" {
  expect tub_after([:put(:soap, :water)]).place(:soap) == :sunk
  expect tub_after([:handle(:duck, :dunk)]).place(:duck) == :afloat
}

test "a dunked sponge stays down until it's squeezed" {
  sunk = tub_after([:handle(:sponge, :dunk)])
  expect sunk.state(:sponge) == State { place: :sunk, condition: :soggy }
  expect sunk.after(:handle(:sponge, :squeeze)).tub.state(:sponge) == State { place: :afloat }
}

test "squeezed soap shoots out of the tub" {
  expect tub_after([:handle(:soap, :squeeze)]).place(:soap) == :floor
}

test "whatever is flown comes down" {
  thing = each(Thing.all)
  expect tub_after([:handle(thing, :fly)]).place(thing).is_in_water()
}

test "a rider goes where its carrier does, until that sinks" {
  sailing = tub_after([:put(:duck, :on(:sponge)), :put(:sponge, :water)])
  expect sailing.place(:duck) == :aboard(:sponge)
  expect sailing.after(:handle(:sponge, :dunk)).tub.place(:duck) == :afloat
  expect sailing.after(:put(:sponge, :floor)).tub.place(:duck) == :floor
}

test "one wave swamps the cup, and a second sinks it" {
  swamped = tub_after([:put(:cup, :water), :splash])
  expect swamped.state(:cup) == State { place: :afloat, condition: :soggy }
  expect swamped.after(:splash).tub.place(:cup) == :sunk
}

test "what can't be done is refused" {
  expect Tub().after(:put(:duck, :on(:cup))).reports == [:refused(:duck, :wont_fit(:cup))]
  expect Tub().after(:put(:comb, :chin)).reports == [:refused(:comb, :wont_stick)]
  expect Tub().after(:put(:comb, :edge)).reports == [:refused(:comb, :already_there)]
}

test "the reports alone are enough to follow every thing" (seed: Int, acts: List<Act>) {
  var tub = Tub(seed)
  var followed = Map.of(Thing.all, thing => (thing, tub.state(thing)))
  for act in acts {
    outcome = tub.after(act)
    tub = outcome.tub
    for report in outcome.reports {
      :happened(happening) = report else continue
      expect followed.get(happening.thing) == happening.before
      followed[happening.thing] = happening.after
    }

    for thing in Thing.all {
      expect followed.get(thing) == tub.state(thing)
      if tub.place(thing) is :aboard(carrier) { expect tub.place(carrier).is_steady() }
    }
  }
}

// Everything that happens to the thing while the player waits.
fn fate(tub: Tub, thing: Thing) -> List<Effect> {
  var now = copy tub, effects = List<Effect>()
  for _ in 0..40 {
    outcome = now.after(:wait)
    now = outcome.tub
    for report in outcome.reports {
      if report is :happened(happening) and happening.thing == thing {
        effects.push(happening.effect)
      }
    }
  }

  effects
}

test "left alone, the sponge sinks, the soap wears thin and the beard slides off" {
  expect fate(tub_after([:put(:sponge, :water)]), :sponge) == [:soaked, :sank]
  expect fate(tub_after([:put(:soap, :water)]), :soap) == [:thinned]
  expect fate(Tub(), :foam) == [:drooped, :slid, :vanished]
  expect fate(Tub(), :sponge).is_empty()
}

test "a melted beard can be scooped afresh" {
  tub = tub_after([:handle(:foam, :squeeze), :put(:foam, :chin)])
  expect tub.state(:foam) == State { place: :chin }
}

test "the tub drains in three turns, unless the plug goes back" {
  draining = tub_after([:put(:duck, :water), :pull_plug, :wait])
  expect not draining.is_empty()
  expect draining.after(:wait).tub.is_empty()
  expect draining.after(:wait).tub.place(:duck) == :stranded
  expect not draining.after(:replace_plug).tub.is_empty()
}

test "accidents come by themselves, though not at once" {
  var tub = Tub(each(0..20)), turns = List<Int>()
  for turn in 0..60 {
    outcome = tub.after(:wait)
    tub = outcome.tub
    if outcome.reports.any(report => report is :accident(_)) { turns.push(turn) }
  }

  expect turns.size >= 2 and turns[0] >= 3
}
