// Mishaps that turn the plot. Nell calls for a rescue, and if none comes, she changes the story to
// fit the facts.
import ./reasons { Explanation }
import ./reports { Act }
import ./roles { Kind, Role }
import ./stage { Stage }
import ./things { Condition, Place, State, Thing }
import ./tub { Tub }
import ./wording

// Earlier ones are more urgent.
type Peril = wrecked | unseaworthy | adrift | upside_down | lost | beardless | blamed

table peril_of(kind: Kind, place: Place, condition: Condition) -> Peril? {
  :beard  | :chin            | _       => none
  :beard  | _                | _       => :beardless
  _       | :floor           | _       => :lost
  :vessel | :sunk            | :soggy  => :wrecked
  :vessel | :sunk            | _       => :unseaworthy  // No repair will make soap float.
  :person | :afloat or :sunk | _       => :adrift
  _       | _                | :tipped => :upside_down
  _       | _                | _       => none
}

// The blanks are $it and $thing. If nobody helps, the thing becomes `new_role`.
data Script { plea: Str, remedy: Str, thanks: Str, memory: Str, resignation: Str, new_role: Str? }

table script(peril: Peril) -> Script {
  :wrecked     => Script {
    plea: "We can't go anywhere until you fix $it! / Fix $it! The fish are moving in!",
    remedy: "fix the $thing",
    thanks: "You saved $it! / You're getting good at shipwrecks.",
    memory: "$it got wrecked and you saved it",
    resignation: "Actually, $it LIKES it down there.",
    new_role: "submarine",
  }
  :unseaworthy => Script {
    plea: "$it is too heavy for sailing. Rescue it!",
    remedy: "rescue the $thing",
    thanks: "$it can be a museum for a bit.",
    memory: "$it was too heavy",
    resignation: "Actually, $it LIKES it down there.",
    new_role: "submarine",
  }
  :adrift      => Script {
    plea: "Rescue $it, before the eels come! / $it can't swim! To the rescue!",
    remedy: "rescue the $thing",
    thanks: "Just in time. The eels are furious. / $it is going to have swimming lessons.",
    memory: "the eels nearly got $it",
    resignation: "$it has been in the sea so long that it's grown a tail.",
    new_role: "mermaid",
  }
  :upside_down => Script {
    plea: "Flip $it back over, quick! / All the thoughts are falling out of $it! Flip it!",
    remedy: "flip the $thing",
    thanks: "Phew.",
    memory: "$it went upside down",
    resignation: "I know why $it is upside down.",
    new_role: "bat",
  }
  :lost        => Script {
    plea: "I can't go, I'm too wet. YOU have to fetch $it. / Fetch $it, before a camel sits on it!",
    remedy: "fetch the $thing",
    thanks: "You crossed the whole Desert! / $it has sand in its pants.",
    memory: "you fetched $it from the Desert",
    resignation: "$it has decided to live in the Desert.",
    new_role: "camel",
  }
  :beardless   => Script {
    plea: "Scoop a new beard, Shrimp, before something eats you! / The sea needs a king! Scoop a beard!",
    remedy: "scoop a beard",
    thanks: "The curse is broken.",
    memory: "you were a shrimp for a bit",
    resignation: "Fine. A shrimp can be in charge. But only of small things.",
    new_role: none,
  }
  :blamed      => Script {
    plea: "Tickle $it until it says sorry!",
    remedy: "tickle the $thing",
    thanks: "$it says sorry.",
    memory: "$it said sorry",
    resignation: "I'll let $it off.",
    new_role: none,
  }
}

// How many moves Nell waits for a rescue.
const patience = 4

// `state` is the thing's when the trouble began, and tells a real rescue from a recasting.
data Trouble { peril: Peril, state: State, moves_waited: Int = 0 }

// A culprit is to be tickled. It may be in another trouble as well.
data Errand { culprit: Thing, cause: Explanation, moves_waited: Int = 0, is_done: Bool = false }

// A trouble that she has given up on stays here while it lasts, so that she doesn't raise it again.
pub type Troubles { by_thing: Map<Thing, Trouble> = Map(), errand: Errand? = none }

pub fn Troubles.new() -> Troubles { Troubles {} }

// Call this when Nell has taken a reason.
pub fn Troubles.blame(edit self, stage: Stage, cause: Explanation) {
  @drop_baseless_errand(stage)
  if cause.culprit(stage.roles) is some(culprit) { @errand = Errand { culprit, cause } }
}

pub fn Troubles.see(edit self, act: Act) {
  if edit @errand is some(errand) and act == :handle(errand.culprit, :pat) { errand.is_done = true }
}

fn Troubles.drop_baseless_errand(edit self, stage: Stage) {
  if @errand is some(errand) and not stage.reasons.kept.has(errand.cause) { @errand = none }
}

// Notes the troubles that have begun or ended. Returns a memory for each rescue.
pub fn Troubles.review(edit self, edit stage: Stage, bath: Tub) -> List<Text> {
  claim stage.only_talked_since(old stage)

  var memories = List<Text>()
  for thing in Thing.all {
    kind = stage.roles.get(thing)?.kind
    peril = if kind is some(known) {
      peril_of(known, bath.place(thing), bath.condition(thing))
    } else {
      none
    }

    if @by_thing.get(thing)?.peril == peril { continue }

    ended = @by_thing.swap_remove(thing)
    if peril is some(begun) {
      @by_thing[thing] = Trouble { peril: begun, state: bath.state(thing) }
    } else if ended is some(trouble)
        and trouble.state != bath.state(thing)
        and trouble.is_pressing() {
      memories.push(thank(edit stage, thing, trouble.peril))
    }
  }

  @drop_baseless_errand(stage)
  if @errand is some(errand) and errand.is_done {
    memories.push(thank(edit stage, errand.culprit, :blamed))
    @errand = none
  }

  memories
}

// Returns her memory of the rescue.
fn thank(edit stage: Stage, thing: Thing, peril: Peril) -> Text {
  stage.add(:nell(words(script(peril).thanks, thing, stage)))
  words(script(peril).memory, thing, stage)
}

fn Trouble.is_pressing(self) -> Bool { @moves_waited <= patience }

data Rescue { thing: Thing, peril: Peril, moves_waited: Int }

fn Troubles.most_urgent(self) -> Rescue? {
  var pressing = @by_thing.filter_map((thing, trouble) => if trouble.is_pressing() {
    some(Rescue { thing, peril: trouble.peril, moves_waited: trouble.moves_waited })
  } else {
    none
  })

  if @errand is some(errand) {
    pressing.push(Rescue {
      thing: errand.culprit,
      peril: :blamed,
      moves_waited: errand.moves_waited,
    })
  }

  pressing.min_by(rescue => Int(rescue.peril))
}

fn Troubles.count_a_move(edit self, rescue: Rescue) {
  if rescue.peril is not :blamed {
    edit trouble = @by_thing.get(rescue.thing) else panic("any other rescue is from a trouble")
    trouble.moves_waited += 1
  } else if rescue.moves_waited < patience and edit @errand is some(errand) {
    errand.moves_waited += 1
  } else {
    @errand = none
  }
}

pub fn Troubles.hold_up_the_tale(self) -> Bool { @most_urgent() is not none }

// Pleads for the most urgent rescue, or gives up on it. Returns the thing that Nell pleaded for.
pub fn Troubles.press(edit self, edit stage: Stage, may_give_up: Bool) -> Thing? {
  claim stage.only_talked_since(old stage)
  claim may_give_up or stage.roles == old stage.roles

  @drop_baseless_errand(stage)  // Giving up on another rescue may have changed a role.
  rescue = try @most_urgent()
  Rescue { thing, peril, moves_waited } = rescue
  if moves_waited >= patience and not may_give_up { return none }
  @count_a_move(rescue)
  lines = script(peril)
  if moves_waited < patience {
    if moves_waited % 2 == 1 { return none }  // She doesn't nag at every move.
    stage.add(:nell(words(lines.plea, thing, stage)))
    return thing
  }

  stage.add(:nell(words(lines.resignation, thing, stage)))
  if lines.new_role is some(name) { stage.cast(thing, stage.unused_role(name), :nells_idea) }
  @press(edit stage, may_give_up)
}

// A line that the player could type to end the most urgent trouble.
pub fn Troubles.hint(self, stage: Stage) -> Text? {
  rescue = try @most_urgent()
  words(script(rescue.peril).remedy, rescue.thing, stage)
}

fn words(template: Str, thing: Thing, stage: Stage) -> Text {
  wording.fill(template, [("$it", stage.title(thing)), ("$thing", thing.name)])
}
