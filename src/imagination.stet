// How Nell gives whatever really happens a meaning in the story.
import ./audience { narrated, uninterpreted }
import ./beats { Event, interpreted_by, is_interpreted }
import ./reports { Effect, Happening, Report }
import ./roles { Kind, Role }
import ./stage { Stage }
import ./things { Build, Thing }
import ./tub { Tub }

// Adds the reports to the stage, and then what Nell makes of them.
pub fn witness(edit stage: Stage, bath: Tub, seen: [Report]) {
  proved require uninterpreted(stage.history).is_empty()
  claim uninterpreted(stage.history).is_empty()
  claim narrated(stage.history) == narrated(old stage.history) + seen
  claim every report in seen {
    if report is :happened(each) and (old stage.roles).has(each.thing) {
      is_interpreted(stage.pending, each.thing, each.after)
    }
  }

  claim every thing: Thing { stage.roles.has(thing) == (old stage.roles).has(thing) }

  for at, report in seen {
    invariant narrated(stage.history) == narrated(old stage.history) + seen[..at]
    invariant uninterpreted(stage.history) + to_interpret(seen[at..], old stage)
      == to_interpret(seen, old stage)

    stage.add(:real(report))
  }

  for at, report in seen {
    invariant narrated(stage.history) == narrated(old stage.history) + seen
    invariant uninterpreted(stage.history) == to_interpret(seen[at..], old stage)
    invariant every thing: Thing { stage.roles.has(thing) == (old stage.roles).has(thing) }
    invariant every done in seen[..at] {
      if done is :happened(each) and (old stage.roles).has(each.thing) {
        is_interpreted(stage.pending, each.thing, each.after)
      }
    }

    match report {
      :happened(happening) => interpret(edit stage, bath, happening)
      :refused(thing, obstacle) if stage.roles.get(thing) is some(role) =>
        stage.add(:excuse(role, obstacle))
      else => {}
    }
  }
}

// What the reports say happened to things that have a role.
spec fn to_interpret(seen: [Report], stage: Stage) -> [Happening] {
  first = seen.first() else return []
  rest = to_interpret(seen[1..], stage)
  if first is :happened(each) and stage.roles.has(each.thing) { [each] + rest } else { rest }
}

fn interpret(edit stage: Stage, bath: Tub, happening: Happening) {
  proved require narrated(stage.history).has(:happened(happening))
  proved require if stage.roles.has(happening.thing) {
    uninterpreted(stage.history).first() == happening
  }

  claim stage.only_talked_since(old stage)
  claim uninterpreted(stage.history)
    == if (old stage.roles).has(happening.thing) {
      uninterpreted(old stage.history)[1..]
    } else {
      uninterpreted(old stage.history)
    }

  claim if (old stage.roles).has(happening.thing) {
    is_interpreted(stage.pending, happening.thing, happening.after)
  }

  claim every beat in old stage.pending { stage.pending.has(beat) }
  claim every thing: Thing { stage.roles.has(thing) == (old stage.roles).has(thing) }

  role: Role = stage.roles.get(happening.thing) else return
  twist = twist_for(role.kind, happening.effect, happening.thing.build)
  if twist is some(name) and stage.player_of(name) is none {
    stage.cast(happening.thing, Role(name), :forced_by(happening))
  } else {
    other = other_party(stage, bath, happening)
    recalled = stage.reasons.for_happening(happening)
    stage.add(:event(Event { happening, role, other, recalled }))
  }

  prove stage.pending.last() is some(beat) and interpreted_by(beat) == happening
  match (happening.before.place, happening.after.place) {
    (:chin, :chin) => {}
    (:chin, _) => stage.add(:dethroned)
    (_, :chin) => stage.add(:crowned)
    else => {}
  }
}

// Some things can't happen to some roles, so Nell concludes that it was something else all along.
table twist_for(kind: Kind, effect: Effect, build: Build) -> Str? {
  :vessel                        | :sank               | :dense => "submarine"
  :vessel or :submarine          | :hatted             | _      => "airship"
  :submarine                     | :bobbed             | _      => "speed boat"
  :flier                         | :sank               | _      => "sea serpent"
  :land                          | :sank               | _      => "lost city"
  :land                          | :glided or :dragged | _      => "giant turtle"
  :treasure                      | :bobbed             | _      => "goldfish"
  :treasure                      | :thinned            | _      => "last gold coin"
  :person                        | :thinned            | _      => "baby"
  :monster or :swimmer           | :thinned            | _      => "tadpole"
  :treasure or :land or :mystery | :hatted             | _      => "crown"
  _                              | _                   | _      => none
}

fn other_party(stage: Stage, bath: Tub, happening: Happening) -> Role? {
  if happening.after.place is :aboard(carrier) { return stage.roles.get(carrier) }
  for thing, role in stage.roles {
    is_lurking = role.kind is :monster and bath.place(thing).is_in_water()
    if is_lurking and thing != happening.thing { return role }
  }

  none
}
