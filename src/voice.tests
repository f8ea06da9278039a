import ./beats { Casting, Event, Reason }
import ./reports { Effect, Happening }
import ./roles { Kind, Role }
import ./things { State }

fn happening(effect: Effect) -> Happening {
  Happening { thing: :cup, effect, before: State { place: :edge }, after: State { place: :afloat } }
}

// No template has more than three wordings.
fn wordings(beat: Beat) -> List<Text> {
  var voice = Voice(), texts = List<Text>()
  for _ in 0..3 {
    [paragraph] = voice.tell([beat]) else panic("expected one paragraph")
    expect paragraph.speaker == :nell
    texts.push(paragraph.text)
  }

  texts
}

test "Nell has words for every effect on every kind of role, and they name the role" {
  role = Role { name: "bob", title: "Bob", kind: each(Kind.all) }
  other = if each(true, false) { some(Role("shark")) } else { none }
  for text in wordings(:event(Event { happening: happening(each(Effect.all)), role, other })) {
    expect text.contains("Bob") and not text.contains("$") and not text.contains("  ")
  }
}

test "a recasting names the thing, its old role and its new one" {
  reason = each(Reason.nells_idea, :players_idea, :forced_by(happening(each(Effect.all))))
  for text in wordings(:casting(Casting {
    thing: :cup,
    was: Role("tower"),
    now: Role("eel"),
    reason,
  })) {
    expect text.contains("cup") and text.contains("tower") and text.contains("the eel")
  }
}

test "the narrator finishes before Nell begins" {
  var voice = Voice()
  told = voice.tell([:real(:did(:splash)), :real(:happened(happening(:rocked))), :nell("Again!")])
  expect told.map(paragraph => paragraph.speaker) == [:narrator, :nell]
  expect told[1].text == "You made a STORM! Again!"
}
