// The real bathtub. It imports nothing of the story, so no role can bend its physics.
import random
import ./reports {
  Accident, Act, Effect, Handling, Happening, Obstacle, Report, Spot, effect_between,
}
import ./things { Condition, Place, State, Thing, can_be }

part chance_and_time

const thing_count = Thing.all.size

pub type Tub {
  states: [State; thing_count],
  ages: [Int; thing_count] = [0; thing_count],  // Turns since each thing last changed.
  turn: Int = 0,
  unplugged_turn: Int? = none,
  seed: Int?,  // With none there are no accidents.
}
  claim every thing: Thing { can_be(thing.build, @states[Int(thing)].place) }

// The bath begins with the foam on the player's chin, and all else on the edge.
pub fn Tub.new(seed: Int? = none) -> Tub {
  var tub = Tub { states: [State { place: :edge }; thing_count], seed }
  tub.move(:foam, :chin)
  tub
}

pub fn Tub.state(self, thing: Thing) -> State { @states[Int(thing)] }
pub fn Tub.place(self, thing: Thing) -> Place { @state(thing).place }
pub fn Tub.condition(self, thing: Thing) -> Condition { @state(thing).condition }
pub fn Tub.has_beard(self) -> Bool { @place(:foam) is :chin }
pub fn Tub.is_unplugged(self) -> Bool { @unplugged_turn is not none }

pub fn Tub.is_empty(self) -> Bool {
  @unplugged_turn is some(since) and @turn - since >= turns_to_drain
}

pub proof fn things_keep_their_nature(tub: Tub) {
  claim tub.place(:duck) is not :sunk and tub.place(:bottle) is not :sunk
  claim tub.place(:soap) is not :afloat and tub.place(:comb) is not :afloat
}

pub data Outcome { tub: Tub, reports: List<Report> }

// Whether one of the reports leaves the thing in this state.
pub spec fn is_reported(seen: [Report], thing: Thing, state: State) -> Bool {
  any report in seen {
    report is :happened(each) and each.thing == thing and each.after == state
  }
}

pub spec fn reports_every_change(earlier: Tub, outcome: Outcome) -> Bool {
  every thing: Thing {
    outcome.tub.state(thing) == earlier.state(thing)
      or is_reported(outcome.reports, thing, outcome.tub.state(thing))
  }
}

// Whether each difference between the tubs is among the reports, with both of its states.
spec fn reports_the_step(seen: [Report], earlier: Tub, later: Tub) -> Bool {
  every thing: Thing {
    before = earlier.state(thing)
    after = later.state(thing)
    before == after or seen.has(:happened(Happening {
      thing,
      effect: effect_between(before, after),
      before,
      after,
    }))
  }
}

// A change is reported even if another overtakes it in the same turn.
pub proof fn each_step_is_reported(tub: Tub, act: Act, acted: Tub, jostled: Tub, turn: Outcome) {
  require acted == tub.after_phase(:act(act)).tub
  require jostled == acted.after_phase(:accident).tub
  require turn == tub.after(act)
  claim reports_the_step(turn.reports, tub, acted)
  claim reports_the_step(turn.reports, acted, jostled)
  claim reports_the_step(turn.reports, jostled, turn.tub)
}

// One turn: the player acts, and then chance and time do their work.
pub fn Tub.after(self, act: Act) -> Outcome {
  acted = @after_act(act)
  later = acted.tub.after_chance_and_time()
  Outcome { tub: later.tub, reports: acted.reports + later.reports }
}

pub fn Tub.after_act(self, act: Act) -> Outcome {
  claim reports_every_change(self, result)

  @after_phase(:act(act))
}

pub fn Tub.after_chance_and_time(self) -> Outcome {
  claim reports_every_change(self, result)

  jostled = @after_phase(:accident)
  aged = jostled.tub.after_phase(:time)
  Outcome { tub: aged.tub, reports: jostled.reports + aged.reports }
}

type Phase = act(Act) | accident | time

fn Tub.after_phase(self, phase: Phase) -> Outcome {
  claim reports_every_change(self, result)
  claim reports_the_step(result.reports, self, result.tub)

  var tub = copy self
  causes = match phase {
    :act(act) => tub.perform(act)
    :accident => tub.risk_accident()
    :time => tub.pass_time()
  }

  tub.spill_riders()
  Outcome { tub, reports: causes + changes(self, tub) }
}

// Changes are found by comparing two tubs, so no rule of physics can forget to report one.
fn changes(earlier: Tub, later: Tub) -> List<Report> {
  claim reports_the_step(result, earlier, later)
  claim every thing: Thing {
    later.state(thing) == earlier.state(thing) or is_reported(result, thing, later.state(thing))
  }

  var found = List<Report>()
  for thing in Thing.all {
    before = earlier.state(thing)
    after = later.state(thing)
    if before != after {
      found.push(:happened(Happening {
        thing,
        effect: effect_between(before, after),
        before,
        after,
      }))
    } else if after.place is :aboard(carrier) and earlier.place(carrier) != later.place(carrier) {
      found.push(later.gesture(thing, :carried))
    }
  }

  found
}

fn Tub.gesture(self, thing: Thing, effect: Effect) -> Report {
  :happened(Happening { thing, effect, before: @state(thing), after: @state(thing) })
}

fn Tub.set(edit self, thing: Thing, state: State) {
  proved require can_be(thing.build, state.place)

  if @state(thing) != state { @ages[Int(thing)] = 0 }
  @states[Int(thing)] = state
}

// Whatever is moved lands the right way up, and what has melted has no shape left to lose.
fn Tub.move(edit self, thing: Thing, place: Place) {
  proved require can_be(thing.build, place)

  condition = @condition(thing)
  is_reset = condition is :tipped or place is :gone
  @set(thing, State { place, condition: if is_reset { :sound } else { condition } })
}

fn Tub.alter(edit self, thing: Thing, condition: Condition) {
  @set(thing, State { place: @place(thing), condition })
}

fn Tub.drop_in(edit self, thing: Thing) { @move(thing, thing.place_in_water()) }

fn Tub.spill_riders(edit self) {
  for thing in Thing.all {
    if @place(thing) is :aboard(carrier) and not @place(carrier).is_steady() {
      if @place(carrier) is :floor { @move(thing, :floor) } else { @drop_in(thing) }
    }
  }
}

fn Tub.riders(self, carrier: Thing) -> List<Thing> {
  Thing.all.filter(thing => @place(thing) == :aboard(carrier))
}

// Returns the act and its gestures, or else its refusal. Lasting changes are left to `changes`.
fn Tub.perform(edit self, act: Act) -> List<Report> {
  var reports: List<Report> = [:did(act)]
  match act {
    :put(thing, spot) => {
      if @obstacle_to_putting(thing, spot) is some(obstacle) { return [:refused(thing, obstacle)] }
      place = destination(thing, spot)

      // Foam is scooped afresh each time.
      if thing is :foam { @set(thing, State { place }) } else { @move(thing, place) }
    }
    :handle(thing, handling) => {
      if @obstacle_to_handling(thing, handling) is some(obstacle) {
        return [:refused(thing, obstacle)]
      }

      effect = @handle(thing, handling) else return reports
      reports.push(@gesture(thing, effect))
      if effect is :glided | :swooped {
        for rider in @riders(thing) { reports.push(@gesture(rider, :carried)) }
      }

      // Nothing stays in the air, and what bobs up is left in the water.
      if effect is :swooped | :bobbed { @drop_in(thing) }
    }
    :splash => reports.append(@make_wave())
    :pull_plug if @is_unplugged() => return [:drain(:already_open)]
    :pull_plug => @unplugged_turn = @turn
    :replace_plug if @is_unplugged() => @unplugged_turn = none
    :replace_plug => return [:drain(:already_shut)]
    :wait => {}
  }

  reports
}

table destination(thing: Thing, spot: Spot) -> Place {
  _ | :water       => thing.place_in_water()
  _ | :edge        => :edge
  _ | :floor       => :floor
  _ | :chin        => :chin
  _ | :head        => :head
  _ | :on(carrier) => :aboard(carrier)
}

fn Tub.obstacle_to_putting(self, thing: Thing, spot: Spot) -> Obstacle? {
  if spot is :chin and thing is not :foam { return :wont_stick }
  if spot is :on(carrier) {
    if not carrier.can_carry(thing) { return :wont_fit(carrier) }
    if not @place(carrier).is_steady() { return :unsteady(carrier) }
  }

  is_there = @place(thing) == destination(thing, spot)
  if is_there and @condition(thing) is not :drooping | :tipped { :already_there } else { none }
}

fn Tub.obstacle_to_handling(self, thing: Thing, handling: Handling) -> Obstacle? {
  if @place(thing) is :gone { return :melted }
  if handling is :mend and @condition(thing) is :thin { :no_cure } else { none }
}

// Returns the gesture, if the handling makes one.
fn Tub.handle(edit self, thing: Thing, handling: Handling) -> Effect? {
  State { place, condition } = @state(thing)
  match (handling, thing.build) {
    (:push, _) if place is :afloat => return :glided
    (:push | :dunk, _) if place is :sunk => return :dragged
    (:push, _) | (:dunk, :dense) => @drop_in(thing)
    (:dunk | :squeeze | :shower, :frothy) => @move(thing, :gone)
    (:dunk, :absorbent | :hollow) => @set(thing, State { place: :sunk, condition: :soggy })
    (:dunk, :buoyant) => return :bobbed
    (:squeeze, :absorbent) | (:flip, :hollow) if condition is :soggy => @mend(thing)
    (:squeeze, _) if thing is :soap and place is not :floor => @move(thing, :floor)
    (:squeeze, _) => return :squeezed
    (:flip, :buoyant) => @alter(thing, if condition is :tipped { :sound } else { :tipped })
    (:flip, _) => {
      for rider in @riders(thing) { @drop_in(rider) }
      return :spun
    }
    (:mend, _) | (:pat, :frothy) if condition is not :sound => @mend(thing)
    (:mend | :pat, _) => return :patted
    (:fly, _) => return :swooped
    (:shower, :absorbent | :hollow) if condition is :sound => @alter(thing, :soggy)
    (:shower, _) => return :showered
  }

  none
}

// With the water out of it, a sunken sponge, cloth or cup floats again.
fn Tub.mend(edit self, thing: Thing) {
  @alter(thing, :sound)
  if @place(thing) is :sunk { @drop_in(thing) }
}

// Returns a gesture for each floating thing that rides the wave out.
fn Tub.make_wave(edit self) -> List<Report> {
  var gestures = List<Report>()
  for thing in Thing.all.filter(each => @place(each) is :afloat) {
    for rider in @riders(thing) { @drop_in(rider) }
    match (thing, @condition(thing)) {
      (:duck, :sound) => @alter(thing, :tipped)
      (:cup, :sound) => @alter(thing, :soggy)
      (:cup, _) => @move(thing, :sunk)
      else => gestures.push(@gesture(thing, :rocked))
    }
  }

  gestures
}
