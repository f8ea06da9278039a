// What somebody would know who had heard every beat of a bath, and seen nothing else. Claims use
// these terms to tie the game to what the player is told.
import ./beats { Beat, interpreted_by }
import ./reasons { Mishap }
import ./reports { Happening, Report }
import ./roles { Role }
import ./things { Thing }

// The role that the thing was last said to have.
pub spec fn announced(heard: [Beat], thing: Thing) -> Role? {
  last = try heard.last()
  if last is :casting(casting) and casting.thing == thing { return casting.now }
  announced(heard[..heard.size - 1], thing)
}

// Whether each event, and each casting's old role, was the one that the thing had at that moment.
pub spec fn names_roles_rightly(heard: [Beat]) -> Bool {
  last = heard.last() else return true
  earlier = heard[..heard.size - 1]
  names_roles_rightly(earlier) and match last {
    :event(event) => announced(earlier, event.happening.thing) == event.role
    :casting(casting) => announced(earlier, casting.thing) == casting.was
    else => true
  }
}

// All that was told of the real tub.
pub spec fn narrated(heard: [Beat]) -> [Report] {
  last = heard.last() else return []
  earlier = narrated(heard[..heard.size - 1])
  if last is :real(report) { earlier + [report] } else { earlier }
}

// What has happened to things that had a role at the time, and has no meaning in the story yet.
// Each needs an event or a recasting of its own, in order.
pub spec fn uninterpreted(heard: [Beat]) -> [Happening] {
  last = heard.last() else return []
  earlier = heard[..heard.size - 1]
  owed = uninterpreted(earlier)
  if last is :real(:happened(happening)) and announced(earlier, happening.thing) is not none {
    return owed + [happening]
  }

  if owed.size > 0 and interpreted_by(last) == owed[0] { owed[1..] } else { owed }
}

// Whether Nell took each reason for a mishap that had really happened, and gave it again only when
// the same thing really had the same kind of mishap.
pub spec fn gives_reasons_rightly(heard: [Beat]) -> Bool {
  last = heard.last() else return true
  earlier = heard[..heard.size - 1]
  gives_reasons_rightly(earlier) and match last {
    :adopted(given) => has_happened(narrated(earlier), given.mishap)
    :event(event) if event.recalled is some(given) => earlier.has(:adopted(given))
      and narrated(earlier).has(:happened(event.happening))
      and is_a_case_of(event.happening, given.mishap)
    else => true
  }
}

pub spec fn has_happened(seen: [Report], mishap: Mishap) -> Bool {
  any report in seen { report is :happened(each) and is_a_case_of(each, mishap) }
}

spec fn is_a_case_of(happening: Happening, mishap: Mishap) -> Bool {
  happening.thing == mishap.thing and match mishap.kind {
    :sank => happening.effect is :sank
    :got_soaked => happening.effect is :soaked
    :tipped_over => happening.effect is :tipped
    :got_lost => happening.effect is :fell
    :fell_off => happening.effect is :overboard | :slid
    :melted => happening.effect is :vanished | :thinned
  }
}
