import random
import ./playing {
  beats_if, enter, follow_hints, game_after, last_reply, one_of, random_line, under_way,
}

test "she takes a reason for the last mishap, or for the one that's named" {
  lines: List<Str> = ["sink the ship", "fix it", "the soap is Bob", "drop Bob", "flip the duck"]
  (opening, mishap) = each(
    ("", "The captain tipped over"),
    ("it sank", "Bob sank"),
    ("the ship sank", "The ship sank"),
  )
  expect last_reply(lines + ["{opening} because of Granny!"])
    .starts_with("YES. {mishap} because of Granny.")
}

test "she turns down what hasn't happened and what's no reason, and doesn't get cross" {
  var game = game_after(["sink the ship", "drop the soap"])
  for opening in ["the ship melted", "it melted", "the soap sank", "the piano sank"] {
    expect enter(edit game, "{opening} because the comb is a shark")
      .starts_with("But that hasn't HAPPENED.")
  }

  for reason in ["the comb is a shark", "pretend the ship is a whale", "la ".repeat(21)] {
    expect enter(edit game, "because {reason}").starts_with("That's not a proper reason.")
  }

  expect enter(edit game, "because it's {"la ".repeat(19)}").starts_with("YES.")
}

test "she objects before all else, and then only sulks" {
  var game = game_after(["pretend the ship is a whale"])
  expect enter(edit game, "the sponge sank because of bedtime")
    .starts_with("NO. We don't say sponge.")
  expect enter(edit game, "the ship sank because of the moon").contains("That was BEFORE.")
  expect enter(edit game, "because it's only pretend").contains("It is NOT pretend.")
  _ = enter(edit game, each("wait", "sink the whale"))
  expect enter(edit game, "because I'm sorry") == conversation.sulk
  expect enter(edit game, "because the sponge was sorry").starts_with("NO. We don't say sponge.")
}

test "a reason is judged by what saying it would do" (seed: Int) {
  var luck = random.new(seed)
  game = game_after(["launch the ship", "sink the ship", "the cup is a crab", "pat the comb"])
  others: [Str] = ["it is a shark", "the comb is a shrimp", "the cup is the crab", "I am a shrimp"]
  for _ in 0..30 {
    reason = List
      .filled_by(1 + luck.below(2), _ => {
        if luck.below(3) == 0 { one_of(edit luck, others) } else { random_line(edit luck, game) }
      })
      .join(", ")
    if words.split(reason).is_empty() { continue }
    said = beats_if(game, "say {reason}")
    answer = beats_if(game, "because {reason}")[0]
    if said[0] is :objection(_) {
      expect (reason, answer) == (reason, said[0])
    } else if said.any(beat => beat is :casting(_)) {
      expect (reason, answer) is (_, :nell("That's not a proper reason."))
    } else {
      expect (reason, answer) is (_, :adopted(_))
    }
  }
}

test "each of her questions stays open" {
  (question, reason, payoff) = each(
    ("You can pick", "whales", "YES. The bottle is the whales."),
    ("a really good one", "whales", "WHALES. Don't FORGET it."),
    ("Say who it is!", "penguin", "Yes, the penguin!"),
    ("secret password?", "king shrimp", "KING SHRIMP! You may come in."),
  )
  var game = game_after(["sink the ship"])
  _ = follow_hints(edit game, until: question)
  for given in [reason, "onions"] {
    expect enter(edit game, "the ship sank because {given}").starts_with("YES. The ship sank")
  }

  expect enter(edit game, reason).starts_with(payoff)
}

test "the very name or password that she's waiting for is no reason" {
  var game = game_after(under_way + ["a because bird", "the password is because bananas"])
  _ = follow_hints(edit game, until: "Say who it is!")
  expect enter(edit game, "because bird").starts_with("Yes, the because bird!")
  _ = follow_hints(edit game, until: "secret password?")
  expect enter(edit game, "say because bananas").starts_with("BECAUSE BANANAS! You may come in.")
}

test "she says a reason just as it was typed" {
  line = "because it cost $it / $9. or more? who knows"
  expect last_reply(["sink the ship", line]) == "YES. The ship sank {line}."
  expect last_reply(["sink the ship", line, each("story", "quit")]).contains("ship sank {line}.")
  expect last_reply(["sink the ship", line, "fix it", "sink the ship"]).contains("AGAIN, {line}!")
}
