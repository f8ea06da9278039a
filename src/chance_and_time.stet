// What happens in the tub without the player's doing: accidents, and the passing of time.
part of tub

const calm_opening_turns = 3
const turns_per_accident = 6
const turns_to_drain = 3

// Accidents depend on the seed, the turn and where things are, and on nothing in the story.
fn Tub.next_accident(self) -> Accident? {
  var luck = random.stream(try @seed, @turn)
  if @turn < calm_opening_turns or @is_unplugged() or luck.below(turns_per_accident) > 0 {
    return none
  }

  // A kick is listed twice, since it's what Nell does most.
  var possible: List<Accident> = [:kick, :kick]
  for thing in Thing.all {
    match @place(thing) {
      :chin => possible.push(:sneeze)
      :edge => possible.push(if luck.below(2) == 0 { :elbow(thing) } else { :knee(thing) })
      :afloat => possible.push(:sit(thing))
      else => {}
    }
  }

  luck.choice(possible)
}

fn Tub.risk_accident(edit self) -> List<Report> {
  accident = @next_accident() else return []
  var reports: List<Report> = [:accident(accident)]
  match accident {
    :kick => reports.append(@make_wave())
    :sneeze => @drop_in(:foam)
    :elbow(thing) => @move(thing, :floor)
    :knee(thing) => @drop_in(thing)
    :sit(thing) => if @handle(thing, :dunk) is some(effect) {
      reports.push(@gesture(thing, effect))
    }
  }

  reports
}

fn Tub.pass_time(edit self) -> List<Report> {
  @turn += 1
  for thing in Thing.all {
    @ages[Int(thing)] += 1
    @wear(thing)
    if @is_empty() and @place(thing).is_in_water() { @move(thing, :stranded) }
  }

  if not @is_unplugged() { return [] }
  [:drain(if @is_empty() { :empty } else { :gurgling })]
}

// What becomes of a thing that has been left as it is for some turns.
fn Tub.wear(edit self, thing: Thing) {
  age = @ages[Int(thing)]
  match (thing, @place(thing), @condition(thing)) {
    (_, :head, _) if age > 3 => @drop_in(thing)
    (:sponge, :afloat, :sound) if age > 7 => @alter(thing, :soggy)
    (:washcloth, :afloat, :sound) if age > 4 => @alter(thing, :soggy)
    (:sponge | :washcloth, :afloat, :soggy) if age > 2 => @move(thing, :sunk)
    (:soap, :sunk, :sound) if age > 9 => @alter(thing, :thin)
    (:foam, :chin, :sound) if age > 11 => @alter(thing, :drooping)
    (:foam, :chin, :drooping) if age > 1 => @drop_in(thing)
    (:foam, :edge | :afloat | :aboard(_) | :floor, _) if age > 3 => @move(thing, :gone)
    else => {}
  }
}
