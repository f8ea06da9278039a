// Which thing plays which character in the tales. A character stays with its thing when the role
// changes, so a captain who has become a mermaid still gets the medal.
import ./roles { Role }
import ./stage { Stage }
import ./tales { Character, Scene }
import ./things { Thing }

pub type Company { characters: Map<Thing, Character> = Map() }

pub fn Company.new() -> Company { Company {} }

pub fn Company.actor(self, character: Character) -> Thing? {
  Thing.all.first_where(thing => @characters.get(thing) == character)
}

// When the player passes a character's own role to another thing, the character goes with it.
pub fn Company.follow_roles(edit self, stage: Stage) {
  for thing, character in copy @characters {
    if stage.roles.has(thing) { continue }
    _ = @characters.swap_remove(thing)
    if stage.player_of(character.role) is some(heir) { @characters[heir] = character }
  }
}

// Sees that somebody plays the character, and casts a thing for it if need be.
pub fn Company.fill(edit self, edit stage: Stage, character: Character, tale: [Scene]) {
  if @actor(character) is not none { return }
  thing = @audition(stage, character, tale)
  if not @already_suits(stage, thing, character) {
    stage.cast(thing, stage.unused_role(character.role), :nells_idea)
  }

  @characters[thing] = character
}

// The best thing for the character. Nell undoes an idea of the player's only as a last resort.
pub fn Company.audition(self, stage: Stage, character: Character, tale: [Scene]) -> Thing {
  free = Thing.all.filter(thing => thing is not :foam and not @is_busy(thing, tale))
  best = free.max_by(
    thing => (
      @already_suits(stage, thing, character),
      not @is_players_idea(stage, thing),
      thing == character.prop,
      Thing.sponge.can_carry(thing),
    )
  )
  best else panic("no tale has more characters than there are things")
}

pub fn Company.already_suits(self, stage: Stage, thing: Thing, character: Character) -> Bool {
  role = stage.roles.get(thing) else return false
  is_alike = character is :friend or role.kind == Role(character.role).kind
  role.name == character.role or (is_alike and @is_players_idea(stage, thing))
}

fn Company.is_players_idea(self, stage: Stage, thing: Thing) -> Bool {
  stage.roles.has(thing) and not @characters.has(thing)
}

fn Company.is_busy(self, thing: Thing, tale: [Scene]) -> Bool {
  character = @characters.get(thing) else return false
  character.is_regular or tale.any(scene => scene.lead == character or scene.other == character)
}
