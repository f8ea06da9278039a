// Everything that the game has to tell the player, before it's put into words.
import ./objections { Objection }
import ./reports { Happening, Obstacle, Report }
import ./roles { Role }
import ./things { Thing }

pub type Reason = nells_idea | players_idea | forced_by(Happening)

// A thing takes on a role, changes it, or gives it up.
pub data Casting { thing: Thing, was: Role?, now: Role?, reason: Reason }

// What a happening means in the story. `other` is who carries the role, or who gets the blame.
pub data Event { happening: Happening, role: Role, other: Role? }

pub type Beat =
  | real(Report)
  | event(Event)
  | casting(Casting)
  | excuse(Role, Obstacle)
  | objection(Objection)
  | crowned
  | dethroned
  | nell(Text)
  | breath  // Nell starts a new paragraph.
  | narration(Text)
  | aside(Text)

// Whether this beat gives the happening a counterpart, or announces a recasting because of it.
pub table explains(beat: Beat, happening: Happening) -> Bool {
  :event(event)     | _ => event.happening == happening
  :casting(casting) | _ => casting.thing == happening.thing and casting.reason == :forced_by(happening)
  _                 | _ => false
}
