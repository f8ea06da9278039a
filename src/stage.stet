// Who plays what, and the beats that are waiting to be told. They share a type so that a role
// can't change without a beat that announces it, or leave its mishaps and reasons behind.
import ./audience {
  announced, gives_reasons_rightly, has_happened, names_roles_rightly, narrated, uninterpreted,
}
import ./beats { Beat, Casting, Origin }
import ./reasons { Reasons }
import ./roles { Role }
import ./things { Thing }

data FormerRole { name: Text, player: Thing }

pub type Stage {
  pub readonly roles: Map<Thing, Role> = Map(),
  pub readonly pending: List<Beat> = [],
  pub readonly reasons: Reasons = Reasons(),
  former_roles: Map<Text, FormerRole> = Map(),  // The latest to be given up, for each noun.
  pub readonly history: ProofOnly<List<Beat>> = proof_only([]),  // Every beat so far.
  // All that `take_beats` has returned.
  pub readonly taken: ProofOnly<List<Beat>> = proof_only([]),
}
  // No two things play the same role.
  claim every a, first in @roles {
    every b, second in @roles { a == b or first.name != second.name }
  }

  // A thing is whatever Nell last said it was.
  claim every thing: Thing { @roles.get(thing) == announced(@history, thing) }
  claim names_roles_rightly(@history)

  // Nell gives a reason only for the mishap that it was given for, and only if that happened.
  claim gives_reasons_rightly(@history)
  claim every mishap in @reasons.mishaps { has_happened(narrated(@history), mishap) }
  claim every given in @reasons.kept { @history.has(:adopted(given)) }

  // No beat is lost.
  claim @history == @taken + @pending

// Nell may have spoken or cast something since then, but nothing has happened or been taken.
pub spec fn Stage.only_talked_since(self, earlier: Stage) -> Bool {
  @taken == earlier.taken
    and narrated(@history) == narrated(earlier.history)
    and uninterpreted(@history).size <= uninterpreted(earlier.history).size
}

// A spare thing may have been cast since then, but nobody has lost or changed a role.
pub spec fn Stage.keeps_the_roles_of(self, earlier: Stage) -> Bool {
  every thing, role in earlier.roles { @roles.get(thing) == role }
}

pub fn Stage.new() -> Stage { Stage {} }

pub fn Stage.player_of(self, name: Str) -> Thing? {
  claim if result is some(thing) { @roles.get(thing) is some(role) and role.name == name }
  claim if result is none {
    every _, role in @roles { role.name != name }
  }

  for thing, role in @roles {
    if role.name == name { return thing }
  }

  none
}

// If there's a dragon already, this is "the other dragon".
pub fn Stage.unused_role(self, wanted: Str) -> Role {
  var name: Text = wanted
  while @player_of(name) is not none { name = "other {name}" }
  Role(name)
}

// What Nell calls the thing.
pub fn Stage.title(self, thing: Thing) -> Text { @roles.get(thing)?.title else "the {thing}" }

pub fn Stage.former_player_of(self, noun: Str) -> Thing? { @former_roles.get(noun)?.player }
pub fn Stage.former_name_with(self, noun: Str) -> Text? { @former_roles.get(noun)?.name }

// Gives the thing this role in place of any that it had. Whatever played the role gives it up.
pub fn Stage.cast(edit self, thing: Thing, role: Role, origin: Origin) {
  claim @roles.get(thing) == role
  claim @only_talked_since(old self)
  claim @pending.last() is some(:casting(told)) and told.thing == thing and told.origin == origin

  if @player_of(role.name) is some(rival) and rival != thing { @assign(rival, none, origin) }
  @assign(thing, role, origin)
}

fn Stage.assign(edit self, thing: Thing, now: Role?, origin: Origin) {
  proved require if now is some(role) {
    every other, taken in @roles { other == thing or taken.name != role.name }
  }

  was: Role? = @roles.get(thing)
  if was is some(role) {
    @former_roles[role.noun()] = FormerRole { name: role.name, player: thing }
    @reasons.forget(thing, role)
  }

  if now is some(role) { @roles[thing] = role } else { _ = @roles.swap_remove(thing) }
  beat: Beat = :casting(Casting { thing, was, now, origin })
  @history = proof_only(@history + [beat])
  @pending.push(beat)
}

pub fn Stage.add(edit self, take beat: Beat) {
  proved require beat is not :casting(_)
  proved require if beat is :event(event) { @roles.get(event.happening.thing) == event.role }
  proved require if beat is :event(event) {
    narrated(@history).has(:happened(event.happening))
      and event.recalled == @reasons.for_happening(event.happening)
  }

  proved require if beat is :adopted(given) { @reasons.mishaps.has(given.mishap) }
  claim if beat is not :real(_) { @only_talked_since(old self) }

  if beat is :event(event) { @reasons.note(event.happening) }
  if beat is :adopted(explanation) { @reasons.keep(explanation) }
  @history = proof_only(@history + [beat])
  @pending.push(beat)
}

pub fn Stage.take_beats(edit self) -> List<Beat> {
  claim result == old @pending

  @taken = proof_only(@taken + @pending)
  replace(edit @pending, [])
}
