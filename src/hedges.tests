import ./playing { enter, follow_hints, game_after, last_reply, under_way }

test "the friend is named without the hedges" {
  (line, friend) = each(
    ("how about a whale?", "the whale"),
    ("maybe Bob", "Bob"),
    ("a whale, Admiral", "the whale"),
    ("um, maybe Bob, Admiral", "Bob"),
    ("I think it's a crab, Admiral", "the crab"),
    ("a rear admiral", "the rear admiral"),
  )
  expect last_reply(under_way + [line]).starts_with("YES. The bottle is {friend}. I was just")
}

test "a hedge doesn't save an answer from an objection" {
  expect last_reply(under_way + [each("perhaps a sponge", "maybe the sponge")])
    == "NO. We don't say sponge. That's the ship."
}

test "the password is kept without the hedges, unless it has nothing else" {
  (line, password) = each(
    ("maybe bananas", "bananas"),
    ("okay, open sesame please", "open sesame"),
    ("maybe", "maybe"),
    ("um, yes please, Admiral", "um yes please admiral"),
    ("um, say please", "please"),
  )
  var game = game_after(under_way + ["a whale"])
  expect enter(edit game, line).starts_with("{password.upper_ascii()}. Don't FORGET it.")
  _ = follow_hints(edit game, until: "What's the secret password?")
  expect enter(edit game, password).starts_with("{password.upper_ascii()}! You may come in.")
}
