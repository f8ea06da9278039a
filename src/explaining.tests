import random
import ./playing { game_after, one_of, tricky_game }
import ./roles { Role }

const castings: [Str] = [
  "launch the ship",
  "the soap is a treasure",
  "the comb is a soap monster",
  "the cup is the cat in the hat",
  "pretend the cup is No Teeth",
  "the bottle is a big bad wolf",
]

fn offer(line: Str) -> Offer? { read(game_after(castings).stage, line) }
fn subject(opening: Str) -> Subject? { offer("{opening} because of the moon")?.subject }

test "say, no, that's and hedges may come first" {
  lead_in =
    each("", "say ", "No! ", "that's ", "That is ", "um, no, I think that’s ", "ok, shout: ")
  expect offer("{lead_in}BECAUSE whales") == Offer { subject: :last, reason: "whales" }
  expect subject("{lead_in}it sank") == :last_of(:sank)
  expect subject("{lead_in}No Teeth sank") == :named(Mishap { thing: :cup, kind: :sank })
}

test "a reason is as typed, less the punctuation at its ends" {
  (line, reason) = each(
    ("because pirates shouted, pull the plug!", "pirates shouted, pull the plug"),
    ("because... Zoë's NOT here?! ", "Zoë's NOT here"),
    ("say \"because of the moon.\"", "of the moon"),
    ("say 'because it's late!'", "it's late"),
    ("because it said 'boo'", "it said 'boo'"),
    ("because it said \"boo\".", "it said \"boo\""),
    ("because it was 100% tired (very)…", "it was 100% tired (very)"),
    ("because it sank because it did", "it sank because it did"),
  )
  expect offer(line) == Offer { subject: :last, reason }
}

test "part of a name will do, and so will a spare thing's real one" {
  (name, thing) = each(
    ("the wolf", Thing.bottle),
    ("the big one", Thing.bottle),
    ("the poor old boat", Thing.sponge),
    ("captain", Thing.duck),
    ("the washcloth", Thing.washcloth),
  )
  expect subject("{name} got lost,") == :named(Mishap { thing, kind: :got_lost })
}

test "a name may be wrong, or be nobody's" {
  expect subject("the sponge sank") == :misnamed(:real_name(:sponge, Role("ship")))
  expect subject("soap melted") == :misnamed(:real_name(:soap, Role("treasure")))
  expect subject("the cat in the hat sank") is some(:misnamed(:outdated(:cup, _)))
  expect subject("Hat sank") is some(:misnamed(:outdated(:cup, _)))
  expect subject("the toy ship sank") == :misnamed(:only_pretend)
  expect subject("my hair got soaked") == :misnamed(:grown_up_talk)
  expect subject("the big piano sank") == :unknown
}

test "other lines with \"because\" give no reason" {
  line = each(
    "because",
    "the ship sank because...",
    "push the ship because I said so",
    "fix the ship that sank because I said so",
    "pretend ship sank because of the moon",
    "the sponge is the ship because you said so",
    "the ship never sank because it's strong",
    "the ship is tipped over because of the moon",
    "the ship's tipped over because of the moon",
    "the captain says it sank because of the moon",
    "we got lost because of the fog",
    "becauseway ahead",
  )
  expect offer(line) is none
}

test "each thing's mishaps go by the very name that Nell calls it" (seed: Int) {
  var luck = random.new(seed)
  game = tricky_game(edit luck)
  for thing, role in game.stage.roles {
    for kind in MishapKind.all {
      line = one_of(edit luck, ["", "no, ", "say "]) + "{role.title} {kind.words} because of Bob"
      expect (line, read(game.stage, line)?.subject) == (line, some(:named(Mishap { thing, kind })))
    }
  }
}

test "any text with a word in it is a reason, and is safe to print" (text: Text) {
  given = read(Stage(), "because {text}")
  expect (given is none) == words.split(text).is_empty()
  expect not (given?.reason else "").chars.any(char => char.is_unsafe_to_print())
}
