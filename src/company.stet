// Which thing has which part in the tales. A part stays with its thing when the role changes, so a
// captain who has become a mermaid still gets the medal.
import ./roles { Role }
import ./stage { Stage }
import ./tales { Part, Scene }
import ./things { Thing }

pub type Company { parts: Map<Thing, Part> = Map() }

pub fn Company.new() -> Company { Company {} }

pub fn Company.actor(self, part: Part) -> Thing? {
  Thing.all.first_where(thing => @parts.get(thing) == part)
}

// When the player passes a part's own role to another thing, the part goes with it.
pub fn Company.follow_roles(edit self, stage: Stage) {
  for thing, part in copy @parts {
    if stage.roles.has(thing) { continue }
    _ = @parts.swap_remove(thing)
    if stage.player_of(part.role) is some(heir) { @parts[heir] = part }
  }
}

// Sees that somebody has the part, and casts a thing for it if need be.
pub fn Company.fill(edit self, edit stage: Stage, part: Part, tale: [Scene]) {
  if @actor(part) is not none { return }
  thing = @audition(stage, part, tale)
  if not @already_suits(stage, thing, part) {
    stage.cast(thing, stage.unused_role(part.role), :nells_idea)
  }

  @parts[thing] = part
}

// The best thing for the part. Nell undoes an idea of the player's only as a last resort.
pub fn Company.audition(self, stage: Stage, part: Part, tale: [Scene]) -> Thing {
  free = Thing.all.filter(thing => thing is not :foam and not @is_busy(thing, tale))
  best = free.max_by(
    thing => (
      @already_suits(stage, thing, part),
      not @is_players_idea(stage, thing),
      thing == part.prop,
      Thing.sponge.can_carry(thing),
    )
  )
  best else panic("no tale has more parts than there are things")
}

pub fn Company.already_suits(self, stage: Stage, thing: Thing, part: Part) -> Bool {
  role = stage.roles.get(thing) else return false
  is_alike = part is :friend or role.kind == Role(part.role).kind
  role.name == part.role or (is_alike and @is_players_idea(stage, thing))
}

fn Company.is_players_idea(self, stage: Stage, thing: Thing) -> Bool {
  stage.roles.has(thing) and not @parts.has(thing)
}

fn Company.is_busy(self, thing: Thing, tale: [Scene]) -> Bool {
  part = @parts.get(thing) else return false
  part.is_regular or tale.any(scene => scene.lead == part or scene.other == part)
}
