import random
import ./beats { Casting, Event, Origin }
import ./playing { beats_for, game_after, random_line }
import ./reports { Effect, Happening }
import ./roles { Kind, Role }
import ./things { State }

fn happening(effect: Effect) -> Happening {
  Happening { thing: :cup, effect, before: State { place: :edge }, after: State { place: :afloat } }
}

// No template has more than three wordings.
fn wordings(beat: Beat) -> List<Text> {
  var voice = Voice(), texts = List<Text>()
  for _ in 0..3 {
    [paragraph] = voice.tell([beat]) else panic("expected one paragraph")
    expect paragraph.speaker == :nell
    texts.push(paragraph.text)
  }

  texts
}

test "Nell has words for every effect on every kind of role, and they name the role" {
  role = Role { name: "bob", title: "Bob", kind: each(Kind.all) }
  other = if each(true, false) { some(Role("shark")) } else { none }
  for text in wordings(:event(Event { happening: happening(each(Effect.all)), role, other })) {
    expect text.contains("Bob") and not text.contains("$") and not text.contains("  ")
  }
}

test "her words tell each effect from every other" {
  role = Role { name: "bob", title: "Bob", kind: each(Kind.all) }
  other = each(none, some(Role("shark")))
  var effects = Map<Text, Effect>()
  for effect in Effect.all {
    for text in wordings(:event(Event { happening: happening(effect), role, other })) {
      expect effects.get_or_insert(text, effect) == effect
    }
  }
}

// A reminder may name the role too, so this looks for the beat's own sentences.
test "each event, casting and objection gets its own words in her reply, in order" (seed: Int) {
  var luck = random.new(seed), game = game_after([], seed), voice = Voice()
  for _ in 0..80 {
    line = random_line(edit luck, game)
    told = beats_for(edit game, line)
    var rest =
      voice.tell(told).filter(each => each.speaker is :nell).map(each => each.text).join(" ")
    for beat in told.filter(each => each is :event(_) | :casting(_) | :objection(_)) {
      ends = wordings(beat).filter_map(text => rest.find_bytes(text).map(at => at + text.size))
      expect (beat, ends) is (_, [_, ..])
      rest = copy rest[(ends.min() else 0)..]
    }
  }
}

test "a casting ends on the new role, or on a rest" {
  origin = each(Origin.nells_idea, :players_idea, :forced_by(happening(each(Effect.all))))
  (was, now, last_word) = each<(Role?, Role?, Str)>(
    (none, Role("eel"), "the eel"),
    (Role("tower"), Role("eel"), "the eel"),
    (Role("tower"), none, "a rest"),
  )
  for text in wordings(:casting(Casting { thing: :cup, was, now, origin })) {
    expect text.cut_text(last_word) is (before, some(after))
      and before.contains("cup")
      and not after.contains("tower")
  }
}

test "a recasting names the thing, its old role and its new one" {
  origin = each(Origin.nells_idea, :players_idea, :forced_by(happening(each(Effect.all))))
  for text in wordings(:casting(Casting {
    thing: :cup,
    was: Role("tower"),
    now: Role("eel"),
    origin,
  })) {
    expect text.contains("cup") and text.contains("tower") and text.contains("the eel")
  }
}

test "the narrator finishes before Nell begins" {
  var voice = Voice()
  told = voice.tell([:real(:did(:splash)), :real(:happened(happening(:rocked))), :nell("Again!")])
  expect told.map(paragraph => paragraph.speaker) == [:narrator, :nell]
  expect told[1].text == "You made a STORM! Again!"
}
