import random { Rng }
import ./game { Game }
import ./playing {
  enter, follow_hints, game_after, last_reply, one_of, random_line, tricky_game, under_way,
}

fn mishaps_after(lines: [Str]) -> Text {
  game = game_after(lines)
  game.stage.reasons.mishaps.map(mishap => "{mishap.thing} {mishap.kind.words}").join(", ")
}

test "there are six kinds of mishap" {
  expect mishaps_after(["sink the ship"]) == "sponge sank"
  expect mishaps_after(["pour water on the ship"]) == "sponge got soaked"
  expect mishaps_after(["launch the ship", "flip the captain"]) == "duck tipped over"
  expect mishaps_after(["put the ship on the floor"]) == "sponge got lost"
  expect mishaps_after(under_way + ["flip the ship"]) == "duck fell off"
  expect mishaps_after(["put the beard in the sea"]) == "foam fell off"
  expect mishaps_after(["squeeze the beard"]) == "foam melted"
}

test "soap that comes off the ship has sunk, and then melts as it wears thin" {
  lines: List<Str> = ["the soap is Bob", "put Bob on the ship", "flip the ship"]
  expect mishaps_after(lines) == "soap sank"
  expect mishaps_after(lines + List.filled<Str>(9, "wait")) == "soap sank, soap melted"
}

test "nothing else is a mishap" {
  expect mishaps_after(["launch the ship", "dunk the captain", "take off the beard"]) == ""
}

test "a mishap counts if the thing had a role then, until that role changes" {
  expect mishaps_after(["drop the soap", "the soap is Bob"]) == ""
  expect mishaps_after(["the comb is a dragon", "drop the dragon"]) == ""
  expect mishaps_after(["sink the ship", "pretend the cup is the ship"]) == ""
  expect mishaps_after(["sink the ship", "pretend it is a whale", "pretend it is a ship"]) == ""
  expect mishaps_after(["sink the ship", "pretend the sponge is the ship"]) == "sponge sank"
}

test "a mishap that comes again is the last" {
  expect mishaps_after(["sink the ship", "squeeze the beard", "fix the ship", "sink the ship"])
    == "foam melted, sponge sank"
}

const wreck: [Str] = ["launch the ship", "sink the ship"]

const many_reasons: List<Str> = wreck + [
  "because of a rock",
  "squeeze the beard",
  "because of the sun",
  "it sank because of the moon",
  "it sank because of a rock!",
]

test "the story ends with the newest reason for each mishap, oldest first" {
  expect last_reply(many_reasons + ["story"]).ends_with(
    "harbor.\nThe royal beard melted because of the sun.\nThe ship sank because of a rock."
  )
}

test "she retells every reason that she ever took, once" {
  expect last_reply(many_reasons + ["pretend the ship is a whale", "quit"]).contains(
    "to sea, and then the ship sank because of a rock, and then the royal beard melted because of the sun, and then the ship sank because of the moon. The end."
  )
}

fn is_kept(reason: Str, later: [Str]) -> Bool {
  last_reply(wreck + [reason] + later + ["story"]).ends_with("{reason}.")
}

test "she forgets a reason when its thing, or one that it names, changes or loses its role" {
  reason = each("because the CAPTAIN sneezed", "because of the captain's boots")
  expect is_kept(reason, ["the cup is a crab", "pretend the crab is an eel"])
  change = each(
    "pretend the ship is a whale",
    "pretend the cup is the ship",
    "pretend the captain is a pirate",
    "pretend the cup is the captain",
  )
  expect not is_kept(reason, [change])
}

test "only a whole name counts, even if it's given after the reason" {
  recasting = "pretend the cup is an eel"
  expect is_kept("because a whale sat on it", ["the cup is a whale"])
  expect not is_kept("because a whale sat on it", ["the cup is a whale", recasting])
  expect is_kept("because a whale sat on it", ["the cup is a baby whale", recasting])
  expect is_kept("because whales sat on it", ["the cup is a whale", recasting])
}

test "when a mishap comes again, my reason replaces her event, and the rest goes on" {
  expect last_reply(wreck + ["because of a rock", "fix the ship", "sink the ship"]).ends_with(
    "\nThe ship sank AGAIN, because of a rock! We can't go anywhere until you fix the ship!"
  )
  expect last_reply(many_reasons + ["scoop a beard", "squeeze the beard"])
    .contains("\nThe royal beard melted AGAIN, because of the sun! No beard, no king.")
}

test "a reason isn't given for another thing, another kind of mishap or another role" {
  later = each<List<Str>>(
    ["the cup is a raft", "sink the raft"],
    ["pour water on the ship"],
    ["pretend the ship is a raft", "pretend the raft is a ship", "sink the ship"],
  )
  expect not last_reply(wreck + ["because of Granny", "fix the ship"] + later).contains("Granny")
}

test "a recasting that the mishap forces still wins" {
  lines: List<Str> = [
    "the cup is a sea serpent",
    "the comb is a dragon",
    "drop the dragon",
    "because of Granny",
    "take the dragon",
  ]
  expect last_reply(lines + ["drop the dragon"]).contains("The dragon sank AGAIN")
  reply = last_reply(lines + ["pretend the cup is a crab", "drop the dragon"])
  expect reply.contains("It MEANT to go down.") and not reply.contains("Granny")
}

test "a reason that ends an errand lets the next scene begin, unless that would change a role" {
  held_up = under_way + ["a whale", "pour water on the ship", "because of the captain", "bananas"]
  expect last_reply(held_up + ["because of the rain"]).contains("The soap is the treasure.")

  no_spares: [Str] = ["the soap is Al", "the comb is Bo", "the cup is Cy", "the washcloth is Di"]
  var game = game_after(held_up + no_spares)
  before = copy game.stage.roles
  expect enter(edit game, "because of the rain") == "YES. The ship got soaked because of the rain."
  for line in ["because of the wind", "ahoy", "the ship is fine"] { _ = enter(edit game, line) }
  expect game.stage.roles == before
  expect enter(edit game, "hint") == "(Try: wait)"
  expect enter(edit game, "wait").contains("Now it's the treasure.")
}

test "the next scene waits too if the open one has become impossible" {
  asked: [Str] = ["a penguin", "bananas", "drop the soap", "drop the washcloth", "splash"]
  blamed: [Str] = ["rescue the captain", "the captain fell off because the penguin sneezed"]
  var game = game_after(under_way + asked + blamed + ["pretend the cup is the treasure"])
  expect enter(edit game, "the captain fell off because of the moon")
    == "YES. The captain fell off because of the moon."
  expect game.stage.title(:cup) == "the treasure"
  expect enter(edit game, "wait").contains("tied together with invisible rope")
}

fn random_reason(edit luck: Rng, game: Game) -> Text {
  titles = game.stage.roles.map((_, role) => role.title[..])
  kind = one_of(edit luck, MishapKind.all.map(each => each.words))
  opening = one_of(edit luck, ["", "no,", "it $kind", "$role $kind"]).replace("$kind", kind)
  reason = one_of(edit luck, [
    "of the moon",
    "$role sneezed",
    "of $role",
    "we said, splash",
    "I said sink $role",
    "the comb is a shark",
    "pretend $role is a crab",
  ])
  [opening, reason].map(part => part.replace("$role", one_of(edit luck, titles))).join(" because ")
}

test "no reason moves a thing, changes a role or leaves the story stuck" (seed: Int) {
  var luck = random.new(seed), game = tricky_game(edit luck)
  for _ in 0..60 {
    _ = enter(edit game, random_line(edit luck, game))
    before = copy game
    line = random_reason(edit luck, game)
    _ = enter(edit game, line)
    expect (line, game.bath) == (line, before.bath)
    for thing, role in before.stage.roles {
      expect (line, game.stage.title(thing)) == (line, role.title)
    }
  }

  expect follow_hints(edit game, until: "The end.").contains("got a medal")
}

const invitation = "(You can tell Nell why. Begin with: because)"

test "I'm told that I can say why after the first mishap that counts, and only then" {
  var game = game_after(["the comb is a dragon"])
  for line in ["drop the soap", "drop the dragon"] {
    expect not enter(edit game, line).contains(invitation)
  }

  expect enter(edit game, "sink the ship and splash")
    .ends_with("{invitation}\n(One thing at a time.)")
  expect not enter(edit game, "squeeze the beard").contains(invitation)
}

test "that goes for a mishap that I didn't mean, or that she asked for" {
  lines = each<List<Str>>(
    ["the comb is Sally", "slowly fly Sally"],
    under_way + ["a whale", "bananas", "put the soap in the water"],
    ["make a storm", "dive the boat"],
  )
  expect last_reply(lines).ends_with(invitation)
}

test "I'm not told once the bath is over" {
  reply = last_reply(["pull the plug", "wait", "squeeze the beard"])
  expect reply.contains("fizzes away") and reply.ends_with("Tomorrow I'M having the beard.")
}

test "help shows how to say why" {
  expect last_reply(["help"]).contains("\n- because a whale sat on it (explains a mishap)\n- skip")
}

// This goes by her words alone, which the claims don't cover.
test "whatever she says AGAIN is the newest reason that she took for that mishap" {
  var luck = random.new(1), times_heard = 0
  for seed in 0..30 {
    var game = game_after([], seed), taken = Map<Text, Text>()
    for turn in 0..100 {
      reply = enter(edit game, random_line(edit luck, game))
      repeats = taken.count((mishap, reason) => reply.contains("{mishap} AGAIN, because {reason}!"))
      expect (reply, repeats) == (reply, reply.count(" AGAIN, because "))
      times_heard += repeats

      reason = "of wave {turn}"
      if enter(edit game, "because {reason}").strip_prefix("YES. ") is some(rest) {
        taken[rest.cut_text(" because ").0] = reason
      }
    }
  }

  expect times_heard > 50
}
