// Everything that the game has to tell the player, before it's put into words.
import ./objections { Objection }
import ./reasons { Explanation }
import ./reports { Happening, Obstacle, Report }
import ./roles { Role }
import ./things { State, Thing }

// Where the idea for a casting came from.
pub type Origin = nells_idea | players_idea | forced_by(Happening)

// A thing takes on a role, changes it, or gives it up.
pub data Casting { thing: Thing, was: Role?, now: Role?, origin: Origin }

// What a happening means in the story. `other` is who carries the role, or who gets the blame.
// `recalled` is the player's reason, which Nell gives in place of her own.
pub data Event { happening: Happening, role: Role, other: Role?, recalled: Explanation? = none }

pub type Beat =
  | real(Report)
  | event(Event)
  | casting(Casting)
  | excuse(Role, Obstacle)
  | objection(Objection)
  | adopted(Explanation)  // Nell takes a reason of the player's.
  | crowned
  | dethroned
  | nell(Text)
  | retelling(List<Text>)
  | breath  // Nell starts a new paragraph.
  | narration(Text)
  | aside(Text)

// The happening that this beat gives a counterpart, or answers with a new role for the same thing.
pub fn interpreted_by(beat: Beat) -> Happening? {
  match beat {
    :event(event) => event.happening
    :casting(Casting { thing, origin: :forced_by(cause), .. }) if cause.thing == thing => cause
    else => none
  }
}

// Whether Nell gives a meaning to the thing's coming to be in this state.
pub spec fn is_interpreted(told: [Beat], thing: Thing, state: State) -> Bool {
  any beat in told {
    interpreted_by(beat) is some(each) and each.thing == thing and each.after == state
  }
}
