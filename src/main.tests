// These tests run the real main on a simulated machine.
import server/scenarios { run_command }
import ./playing { hint }

fn with_game(scene: fn()) { scenarios.run(main, autostart: false, scene) }

test "it plays the lines that it reads" with scenarios {
  with_game(() => {
    run = run_command("--seed 1", input: "squeeze the duck\n")
    expect run.exit_code == 0 and run.stderr == ""
    expect run.stdout.contains("You squeeze the duck. The duck squeaks.\n")
  })
}

test "every word of every reply is printed, from the start of a bath to its end" with scenarios {
  seed = each(1..=3)
  var game = Game(seed), voice = Voice(), input = ""
  var expected = voice.tell(game.begin()).map(paragraph => paragraph.text)
  while not game.is_over {
    line = hint(game)
    reading = game.understand(line)
    input += "{line}\n"
    expected.push("> {line}")
    expected += voice.tell(game.play(reading)).map(paragraph => paragraph.text)
  }

  with_game(() => {
    printed = run_command("--seed {seed}", input: input).stdout
    expect printed.replace("Nell: ", "").replace("\"", "").words().list().join(" ")
      == expected.join(" ")
  })
}

test "a seed has to be a number" with scenarios {
  with_game(() => { expect run_command("--seed soon").exit_code == 2 })
}

test "the end of input ends the bath" with scenarios {
  with_game(() => {
    run = run_command("", input: "")
    expect run.exit_code == 0 and run.stdout.contains("The end.")
  })
}

test "a seed repeats a bath" with scenarios {
  with_game(() => {
    input = "launch the ship\n" + "wait\n".repeat(30)
    expect run_command("--seed 5", input: input) == run_command("--seed 5", input: input)
    expect run_command("--seed 5", input: input) != run_command("--seed 6", input: input)
  })
}

test "control characters never reach the terminal" with scenarios {
  with_game(() => {
    expect not run_command("", input: "the cup is a \u{1b}[2Jwhale\n").stdout.contains("\u{1b}")
  })
}

// Types the lines that the transcript echoes, and expects all of it after the opening.
fn expect_transcript(transcript: Str) {
  input = transcript.lines().filter_map(line => line.strip_prefix("> ")).join("\n") + "\n"
  with_game(() => {
    run = run_command("--seed 3", input: input)
    expect run.exit_code == 0
    expect run.stdout.cut_text("a hint.)\n\n").1 == "{transcript}\n"
  })
}

test "she takes a reason, and gives it when the ship sinks again" with scenarios {
  expect_transcript("""
    > put the ship in the sea
    The sponge settles on the water and floats.
      Nell: "The ship is putting out to sea! Toot toot! Everybody wave."
      Nell: "The duck can be the captain. Oh no. The ship went without the
            captain! Put the captain on the ship, quick."

    > sink the ship
    You push the sponge under. The sponge fills right up and sinks.
      Nell: "SHIPWRECK! The ship hit a rock and went down to the Deep! We can't go
            anywhere until you fix the ship!"
      (You can tell Nell why. Begin with: because)

    > because a whale sat on it
      Nell: "YES. The ship sank because a whale sat on it."

    > fix the ship
    The sponge comes up, rid of its water, and floats again.
      Nell: "The ship is back from the Deep, with a crab in the kitchen! You saved
            the ship! Put the captain on the ship, quick."

    > sink the ship
    You push the sponge under. The sponge fills right up and sinks.
      Nell: "The ship sank AGAIN, because a whale sat on it! Fix the ship! The
            fish are moving in!"

    > story
      You are the Sea King. Nell is the Admiral.
      The royal beard (the foam) is on the Sea King.
      The ship (the sponge) is down in the Deep, and leaking.
      The captain (the duck) is at the harbor.
      The ship sank because a whale sat on it.

    > quit
    You lift Nell out and wrap her in a towel. She is still talking.
      Nell: "First the ship went to sea, and then the ship sank because a whale
            sat on it, and then the ship got wrecked and you saved it. The end.
            Tomorrow I'M having the beard."
    """)
}

test "she turns down reasons that are false or break the fiction" with scenarios {
  expect_transcript("""
    > put the ship in the sea
    The sponge settles on the water and floats.
      Nell: "The ship is putting out to sea! Toot toot! Everybody wave."
      Nell: "The duck can be the captain. Oh no. The ship went without the
            captain! Put the captain on the ship, quick."

    > because a whale sat on it
      Nell: "But that hasn't HAPPENED."

    > sink the ship
    You push the sponge under. The sponge fills right up and sinks.
      Nell: "SHIPWRECK! The ship hit a rock and went down to the Deep! We can't go
            anywhere until you fix the ship!"
      (You can tell Nell why. Begin with: because)

    > the ship tipped over because it was dizzy
      Nell: "But that hasn't HAPPENED."

    > the sponge sank because it was tired
      Nell: "NO. We don't say sponge. That's the ship. Fix the ship! The fish are
            moving in!"

    > because it's only pretend
    Nell folds her arms.
      Nell: "It is NOT pretend. It's HAPPENING."

    > story
      You are the Sea King. Nell is the Admiral.
      The royal beard (the foam) is on the Sea King.
      The ship (the sponge) is down in the Deep, and leaking.
      The captain (the duck) is at the harbor.

    > quit
    You lift Nell out and wrap her in a towel. She is still talking.
      Nell: "First the ship went to sea. The end. Tomorrow I'M having the beard."
    """)
}

test "a reason is neither a command nor a casting" with scenarios {
  expect_transcript("""
    > put the ship in the sea
    The sponge settles on the water and floats.
      Nell: "The ship is putting out to sea! Toot toot! Everybody wave."
      Nell: "The duck can be the captain. Oh no. The ship went without the
            captain! Put the captain on the ship, quick."

    > sink the ship
    You push the sponge under. The sponge fills right up and sinks.
      Nell: "SHIPWRECK! The ship hit a rock and went down to the Deep! We can't go
            anywhere until you fix the ship!"
      (You can tell Nell why. Begin with: because)

    > because pirates shouted, pull the plug!
      Nell: "YES. The ship sank because pirates shouted, pull the plug."

    > because the comb is a shark
      Nell: "That's not a proper reason. Fix the ship! The fish are moving in!"

    > no, it sank because Granny left the door open
      Nell: "YES. The ship sank because Granny left the door open."

    > look
      The sponge is on the bottom, full of water.
      The duck is on the edge of the tub.
      The cup is on the edge of the tub.
      The soap is on the edge of the tub.
      The washcloth is on the edge of the tub.
      The comb is on the edge of the tub.
      The bottle is on the edge of the tub.
      The foam is on your chin.

    > story
      You are the Sea King. Nell is the Admiral.
      The royal beard (the foam) is on the Sea King.
      The ship (the sponge) is down in the Deep, and leaking.
      The captain (the duck) is at the harbor.
      The ship sank because Granny left the door open.

    > quit
    You lift Nell out and wrap her in a towel. She is still talking.
      Nell: "First the ship went to sea, and then the ship sank because pirates
            shouted, pull the plug, and then the ship sank because Granny left the
            door open. The end. Tomorrow I'M having the beard."
    """)
}

test "a culprit is tickled after the wreck is fixed" with scenarios {
  expect_transcript("""
    > put the ship in the sea
    The sponge settles on the water and floats.
      Nell: "The ship is putting out to sea! Toot toot! Everybody wave."
      Nell: "The duck can be the captain. Oh no. The ship went without the
            captain! Put the captain on the ship, quick."

    > sink the ship
    You push the sponge under. The sponge fills right up and sinks.
      Nell: "SHIPWRECK! The ship hit a rock and went down to the Deep! We can't go
            anywhere until you fix the ship!"
      (You can tell Nell why. Begin with: because)

    > because the captain ate too much
      Nell: "YES. The ship sank because the captain ate too much."

    > hint
      (Try: fix the sponge)

    > fix the ship
    The sponge comes up, rid of its water, and floats again.
      Nell: "The ship is back from the Deep, with a crab in the kitchen! You saved
            the ship! Tickle the captain until it says sorry!"

    > hint
      (Try: tickle the duck)

    > tickle the captain
    The duck jiggles under your finger.
      Nell: "The captain is ticklish there. The captain says sorry. Put the
            captain on the ship, quick."

    > quit
    You lift Nell out and wrap her in a towel. She is still talking.
      Nell: "First the ship went to sea, and then the ship sank because the
            captain ate too much, and then the ship got wrecked and you saved it,
            and then the captain said sorry. The end. Tomorrow I'M having the
            beard."
    """)
}

test "recasting a culprit makes her forget the reason" with scenarios {
  expect_transcript("""
    > put the ship in the sea
    The sponge settles on the water and floats.
      Nell: "The ship is putting out to sea! Toot toot! Everybody wave."
      Nell: "The duck can be the captain. Oh no. The ship went without the
            captain! Put the captain on the ship, quick."

    > sink the ship
    You push the sponge under. The sponge fills right up and sinks.
      Nell: "SHIPWRECK! The ship hit a rock and went down to the Deep! We can't go
            anywhere until you fix the ship!"
      (You can tell Nell why. Begin with: because)

    > fix the ship
    The sponge comes up, rid of its water, and floats again.
      Nell: "The ship is back from the Deep, with a crab in the kitchen! You saved
            the ship! Put the captain on the ship, quick."

    > the ship sank because the captain sneezed
      Nell: "YES. The ship sank because the captain sneezed. Tickle the captain
            until it says sorry!"

    > pretend the captain is a pirate
      Nell: "OK. The duck isn't the captain any more, it's the pirate. You have to
            remember. Put the pirate on the ship, quick."

    > sink the ship
    You push the sponge under. The sponge fills right up and sinks.
      Nell: "The ship is wrecked! Too many sandwiches on board! Fix the ship! The
            fish are moving in!"

    > story
      You are the Sea King. Nell is the Admiral.
      The royal beard (the foam) is on the Sea King.
      The ship (the sponge) is down in the Deep, and leaking.
      The pirate (the duck) is at the harbor.

    > quit
    You lift Nell out and wrap her in a towel. She is still talking.
      Nell: "First the ship went to sea, and then the ship got wrecked and you
            saved it, and then the ship sank because the captain sneezed. The end.
            Tomorrow I'M having the beard."
    """)
}

test "a culprit who isn't tickled is let off" with scenarios {
  expect_transcript("""
    > put the ship in the sea
    The sponge settles on the water and floats.
      Nell: "The ship is putting out to sea! Toot toot! Everybody wave."
      Nell: "The duck can be the captain. Oh no. The ship went without the
            captain! Put the captain on the ship, quick."

    > sink the ship
    You push the sponge under. The sponge fills right up and sinks.
      Nell: "SHIPWRECK! The ship hit a rock and went down to the Deep! We can't go
            anywhere until you fix the ship!"
      (You can tell Nell why. Begin with: because)

    > fix the ship
    The sponge comes up, rid of its water, and floats again.
      Nell: "The ship is back from the Deep, with a crab in the kitchen! You saved
            the ship! Put the captain on the ship, quick."

    > maybe because the captain is a bad driver
      Nell: "YES. The ship sank because the captain is a bad driver. Tickle the
            captain until it says sorry!"

    > wait
    You wait. The tap drips.

    > wait
    You wait. The tap drips.
      Nell: "Tickle the captain until it says sorry!"

    > wait
    You wait. The tap drips.

    > wait
    You wait. The tap drips.
      Nell: "I'll let the captain off. Put the captain on the ship, quick."

    > story
      You are the Sea King. Nell is the Admiral.
      The royal beard (the foam) is on the Sea King.
      The ship (the sponge) is out at sea.
      The captain (the duck) is at the harbor.
      The ship sank because the captain is a bad driver.

    > quit
    You lift Nell out and wrap her in a towel. She is still talking.
      Nell: "First the ship went to sea, and then the ship got wrecked and you
            saved it, and then the ship sank because the captain is a bad driver.
            The end. Tomorrow I'M having the beard."
    """)
}

test "a reason leaves her question about the friend open" with scenarios {
  expect_transcript("""
    > put the ship in the sea
    The sponge settles on the water and floats.
      Nell: "The ship is putting out to sea! Toot toot! Everybody wave."
      Nell: "The duck can be the captain. Oh no. The ship went without the
            captain! Put the captain on the ship, quick."

    > flip the captain
    The duck rolls upside down.
      Nell: "The captain has FAINTED! Flip the captain back over, quick!"
      (You can tell Nell why. Begin with: because)

    > put the captain on the ship
    The duck now sits on the sponge.
      Nell: "The captain is riding on the ship! Hold on tight! Now there's
            somebody steering. Phew."
      Nell: "The captain needs a best friend. What's the bottle? You can pick this
            one."

    > because he saw a ghost
      Nell: "YES. The captain tipped over because he saw a ghost."

    > a whale
      Nell: "YES. The bottle is the whale. I was just going to say that. So the
            whale and the captain are best friends. They met at a party."
      Nell: "Now we need a secret password, in case of spies. Say a really good
            one."

    > story
      You are the Sea King. Nell is the Admiral.
      The royal beard (the foam) is on the Sea King.
      The ship (the sponge) is out at sea.
      The captain (the duck) is aboard the ship.
      The whale (the bottle) is at the harbor.
      The captain tipped over because he saw a ghost.

    > help
      DO things, by their real or pretend names. Each takes a turn:
      - put the duck in the water (or on the edge, the ship, my head...)
      - take, push, dunk, squeeze, flip, fly, tickle or fix the duck
      - pour water on the duck, splash, scoop a beard, wait, pull the plug
      SAY things. Words take no time, and move nothing:
      - the comb is a shark (gives a spare thing a role)
      - pretend the shark is a dentist (changes a role)
      - because a whale sat on it (explains a mishap)
      - skip (asks Nell for the next bit)
      - say ahoy there, I command the ship to fly, sorry
      ALSO: look (the real tub), story (who is who), hint, help, quit

    > quit
    You lift Nell out and wrap her in a towel. She is still talking.
      Nell: "First the ship went to sea, and then the captain went upside down,
            and then the captain tipped over because he saw a ghost, and then the
            captain made friends with the whale. The end. Tomorrow I'M having the
            beard."
    """)
}

test "a mishap with no role, or that forces a new one, can't be explained" with scenarios {
  expect_transcript("""
    > put the soap in the sea
    The soap goes straight to the bottom.

    > because it was heavy
      Nell: "But that hasn't HAPPENED."

    > the comb is a dragon
      Nell: "YES. The comb is the dragon. I was just going to say that. Put the
            ship in the sea, Sea King."

    > put the dragon in the sea
    The comb goes straight to the bottom.
      Nell: "It MEANT to go down. Because the comb isn't the dragon any more, it's
            the sea serpent."

    > because its wings got wet
      Nell: "But that hasn't HAPPENED."

    > story
      You are the Sea King. Nell is the Admiral.
      The royal beard (the foam) is on the Sea King.
      The ship (the sponge) is at the harbor.
      The sea serpent (the comb) is down in the Deep.

    > quit
    You lift Nell out and wrap her in a towel. She is still talking.
      Nell: "But we hadn't even STARTED. The end. Tomorrow I'M having the beard."
    """)
}

test "a skip moves nothing, and the bit isn't retold" with scenarios {
  expect_transcript("""
    > skip
      Nell: "All right. That bit was boring anyway."
      Nell: "The duck can be the captain. Oh no. The ship went without the
            captain! Put the captain on the ship, quick."

    > look
      The sponge is on the edge of the tub.
      The duck is on the edge of the tub.
      The cup is on the edge of the tub.
      The soap is on the edge of the tub.
      The washcloth is on the edge of the tub.
      The comb is on the edge of the tub.
      The bottle is on the edge of the tub.
      The foam is on your chin.

    > hint
      (Try: put the duck on the sponge)

    > quit
    You lift Nell out and wrap her in a towel. She is still talking.
      Nell: "But we hadn't even STARTED. The end. Tomorrow I'M having the beard."
    """)
}

test "every bit can be skipped but the plug" with scenarios {
  expect_transcript("""
    > put the ship in the sea
    The sponge settles on the water and floats.
      Nell: "The ship is putting out to sea! Toot toot! Everybody wave."
      Nell: "The duck can be the captain. Oh no. The ship went without the
            captain! Put the captain on the ship, quick."

    > put the captain on the ship
    The duck now sits on the sponge.
      Nell: "The captain is riding on the ship! Hold on tight! Now there's
            somebody steering."
      Nell: "The captain needs a best friend. What's the bottle? You can pick this
            one."

    > a penguin
      Nell: "YES. The bottle is the penguin. I was just going to say that. So the
            penguin and the captain are best friends. They met at a party."
      Nell: "Now we need a secret password, in case of spies. Say a really good
            one."

    > bananas
      Nell: "BANANAS. Don't FORGET it."
      Nell: "The soap is the treasure. In the olden days, some pirates had the
            treasure, and they had butter on their fingers. Drop the treasure in
            the sea, like the pirates did."

    > skip
      Nell: "All right. That bit was boring anyway."
      Nell: "And the washcloth is the kraken. The kraken can smell the treasure
            from a mile away. Put the kraken in the sea. Do it sneakily."

    > skip
      Nell: "All right. That bit was boring anyway."
      Nell: "There's only one thing that the kraken is scared of. Make a storm,
            Sea King! SPLASH!"

    > skip
      Nell: "All right. That bit was boring anyway."
      Nell: "Nobody's watching the treasure. Now's our chance. Put the treasure on
            the ship!"

    > skip
      Nell: "All right. That bit was boring anyway."
      Nell: "The cup can be the tower. The comb is the princess. One day the
            princess got captured, for being too good at karate. Put the princess
            in the tower."

    > skip
      Nell: "All right. That bit was boring anyway."
      Nell: "The washcloth has finished being the kraken. Now it's the witch. It
            was the witch who did it! And now there's a forgetting spell on the
            bottle! The bottle can't remember who it is. Say who it is!"

    > skip
      Nell: "All right. That bit was boring anyway."
      Nell: "The secret is that the witch MELTS. Pour water on the witch!"

    > skip
      Nell: "All right. That bit was boring anyway."
      Nell: "The princess has kicked the door down. Hi-YA! Put the princess on the
            ship, to escape!"

    > skip
      Nell: "All right. That bit was boring anyway."
      Nell: "The guards are coming! They're lobsters! Push the ship, Sea King!
            Faster than a lobster!"

    > skip
      Nell: "All right. That bit was boring anyway."
      Nell: "The washcloth isn't the witch any more, it's the dragon. Listen.
            Flapping! The dragon is coming, and it's crying. Fly the dragon over
            here."

    > skip
      Nell: "All right. That bit was boring anyway."
      Nell: "The cup has finished being the tower. Now it's the whale. The soap
            isn't the treasure any more, it's the birthday cake. We'll do a
            surprise party. The whale does the deliveries. Put the birthday cake
            on the whale. No licking."

    > skip
      Nell: "All right. That bit was boring anyway."
      Nell: "The party's in a cave behind my knee. Push the whale to the party."

    > skip
      Nell: "All right. That bit was boring anyway."
      Nell: "The captain is guarding the door, and doesn't believe it's you.
            What's the secret password?"

    > skip
      Nell: "All right. That bit was boring anyway."
      Nell: "Everybody hide. The penguin is going to shout surprise. Squeeze the
            penguin. That's the signal."

    > skip
      Nell: "All right. That bit was boring anyway."
      Nell: "My fingers have gone wrinkly. That means we've been at sea for a
            hundred years. Sail the ship home, Sea King."

    > skip
      Nell: "All right. That bit was boring anyway."
      Nell: "Now it's medals. The first one's for the duck. You have to call out
            who the duck is."

    > skip
      Nell: "All right. That bit was boring anyway."
      Nell: "There's only one adventure left, and it's the scariest. Pull the
            plug, Sea King. I'm ready."

    > skip
      Nell: "We can't skip THAT."

    > look
      The sponge is floating.
      The duck is on the sponge.
      The cup is on the edge of the tub.
      The soap is on the edge of the tub.
      The washcloth is on the edge of the tub.
      The comb is on the edge of the tub.
      The bottle is on the edge of the tub.
      The foam is on your chin.

    > quit
    You lift Nell out and wrap her in a towel. She is still talking.
      Nell: "First the ship went to sea, and then the captain made friends with
            the penguin. The end. Tomorrow I'M having the beard."
    """)
}

test "a wreck can't be skipped" with scenarios {
  expect_transcript("""
    > put the ship in the sea
    The sponge settles on the water and floats.
      Nell: "The ship is putting out to sea! Toot toot! Everybody wave."
      Nell: "The duck can be the captain. Oh no. The ship went without the
            captain! Put the captain on the ship, quick."

    > sink the ship
    You push the sponge under. The sponge fills right up and sinks.
      Nell: "SHIPWRECK! The ship hit a rock and went down to the Deep! We can't go
            anywhere until you fix the ship!"
      (You can tell Nell why. Begin with: because)

    > skip
      Nell: "Not NOW. This is an EMERGENCY."

    > skip it
      Nell: "Not NOW. This is an EMERGENCY."

    > hint
      (Try: fix the sponge)

    > fix the ship
    The sponge comes up, rid of its water, and floats again.
      Nell: "The ship is back from the Deep, with a crab in the kitchen! You saved
            the ship! Put the captain on the ship, quick."

    > skip
      Nell: "All right. That bit was boring anyway."
      Nell: "The captain needs a best friend. What's the bottle? You can pick this
            one."

    > quit
    You lift Nell out and wrap her in a towel. She is still talking.
      Nell: "First the ship went to sea, and then the ship got wrecked and you
            saved it. The end. Tomorrow I'M having the beard."
    """)
}

test "nothing is skipped while she sulks" with scenarios {
  expect_transcript("""
    > it's just a sponge
      Nell: "NO. We don't say sponge. That's the ship."

    > it's just a sponge
    Nell folds her arms.
      Nell: "There isn't any sponge. There's only the ship!"

    > it's just a sponge
    Nell turns around to face the taps.
      Nell: "NO. We don't say sponge. That's the ship. There's no more story until
            you say sorry."

    > skip
      Nell: "There's no more story until you say sorry."

    > sorry
      Nell: "That's all right. You're only learning. Put the ship in the sea, Sea
            King."

    > skip
      Nell: "All right. That bit was boring anyway."
      Nell: "The duck can be the captain. Oh no. The ship went without the
            captain! Put the captain on the ship, quick."

    > quit
    You lift Nell out and wrap her in a towel. She is still talking.
      Nell: "But we hadn't even STARTED. The end. Tomorrow I'M having the beard."
    """)
}

test "a skipped question stays unanswered, and `say skip` is talk" with scenarios {
  expect_transcript("""
    > put the ship in the sea
    The sponge settles on the water and floats.
      Nell: "The ship is putting out to sea! Toot toot! Everybody wave."
      Nell: "The duck can be the captain. Oh no. The ship went without the
            captain! Put the captain on the ship, quick."

    > put the captain on the ship
    The duck now sits on the sponge.
      Nell: "The captain is riding on the ship! Hold on tight! Now there's
            somebody steering."
      Nell: "The captain needs a best friend. What's the bottle? You can pick this
            one."

    > Skip it!
      Nell: "All right. That bit was boring anyway."
      Nell: "Now we need a secret password, in case of spies. Say a really good
            one."

    > story
      You are the Sea King. Nell is the Admiral.
      The royal beard (the foam) is on the Sea King.
      The ship (the sponge) is out at sea.
      The captain (the duck) is aboard the ship.

    > say skip
      Nell: "SKIP. Don't FORGET it."
      Nell: "The soap is the treasure. In the olden days, some pirates had the
            treasure, and they had butter on their fingers. Drop the treasure in
            the sea, like the pirates did."

    > quit
    You lift Nell out and wrap her in a towel. She is still talking.
      Nell: "First the ship went to sea. The end. Tomorrow I'M having the beard."
    """)
}

test "a skip may be the first of joined commands, and lead to a bit that's already done"
    with scenarios {
  expect_transcript("""
    > put the ship in the sea
    The sponge settles on the water and floats.
      Nell: "The ship is putting out to sea! Toot toot! Everybody wave."
      Nell: "The duck can be the captain. Oh no. The ship went without the
            captain! Put the captain on the ship, quick."

    > put the captain on the ship
    The duck now sits on the sponge.
      Nell: "The captain is riding on the ship! Hold on tight! Now there's
            somebody steering."
      Nell: "The captain needs a best friend. What's the bottle? You can pick this
            one."

    > a penguin
      Nell: "YES. The bottle is the penguin. I was just going to say that. So the
            penguin and the captain are best friends. They met at a party."
      Nell: "Now we need a secret password, in case of spies. Say a really good
            one."

    > bananas
      Nell: "BANANAS. Don't FORGET it."
      Nell: "The soap is the treasure. In the olden days, some pirates had the
            treasure, and they had butter on their fingers. Drop the treasure in
            the sea, like the pirates did."

    > put the washcloth in the sea
    The washcloth settles on the water and floats.

    > skip, then splash
      Nell: "All right. That bit was boring anyway."
      Nell: "And the washcloth is the kraken. The kraken can smell the treasure
            from a mile away. The kraken is after the treasure, and does NOT
            share."
      Nell: "There's only one thing that the kraken is scared of. Make a storm,
            Sea King! SPLASH!"
      (One thing at a time.)

    > look
      The sponge is floating.
      The duck is on the sponge.
      The cup is on the edge of the tub.
      The soap is on the edge of the tub.
      The washcloth is floating.
      The comb is on the edge of the tub.
      The bottle is on the edge of the tub.
      The foam is on your chin.

    > quit
    You lift Nell out and wrap her in a towel. She is still talking.
      Nell: "First the ship went to sea, and then the captain made friends with
            the penguin. The end. Tomorrow I'M having the beard."
    """)
}

test "what one character is to another is talk" with scenarios {
  expect_transcript("""
    > put the ship in the sea
    The sponge settles on the water and floats.
      Nell: "The ship is putting out to sea! Toot toot! Everybody wave."
      Nell: "The duck can be the captain. Oh no. The ship went without the
            captain! Put the captain on the ship, quick."

    > put the captain on the ship
    The duck now sits on the sponge.
      Nell: "The captain is riding on the ship! Hold on tight! Now there's
            somebody steering."
      Nell: "The captain needs a best friend. What's the bottle? You can pick this
            one."

    > a whale
      Nell: "YES. The bottle is the whale. I was just going to say that. So the
            whale and the captain are best friends. They met at a party."
      Nell: "Now we need a secret password, in case of spies. Say a really good
            one."

    > my password is bananas
      Nell: "BANANAS. Don't FORGET it."
      Nell: "The soap is the treasure. In the olden days, some pirates had the
            treasure, and they had butter on their fingers. Drop the treasure in
            the sea, like the pirates did."

    > the whale is a friend of the captain
      Nell: "I'll write that in the log."
      (Whatever isn't a command, you say aloud. Type help for the commands.)

    > the captain is the boss of the ship
      Nell: "Hmm. That's what a crab would say."

    > the captain is a hero on the ship
      Nell: "I'll ask the fish. Drop the treasure in the sea, like the pirates
            did."

    > the whale is the captain of the ship
      Nell: "NO. The bottle is the whale. If you want to change it, you have to
            say PRETEND first."

    > story
      You are the Sea King. Nell is the Admiral.
      The royal beard (the foam) is on the Sea King.
      The ship (the sponge) is out at sea.
      The captain (the duck) is aboard the ship.
      The whale (the bottle) is at the harbor.
      The treasure (the soap) is at the harbor.

    > quit
    You lift Nell out and wrap her in a towel. She is still talking.
      Nell: "First the ship went to sea, and then the captain made friends with
            the whale. The end. Tomorrow I'M having the beard."
    """)
}

test "\"it\" stays the friend while she asks for a password" with scenarios {
  expect_transcript("""
    > put the ship in the sea
    The sponge settles on the water and floats.
      Nell: "The ship is putting out to sea! Toot toot! Everybody wave."
      Nell: "The duck can be the captain. Oh no. The ship went without the
            captain! Put the captain on the ship, quick."

    > put the captain on the ship
    The duck now sits on the sponge.
      Nell: "The captain is riding on the ship! Hold on tight! Now there's
            somebody steering."
      Nell: "The captain needs a best friend. What's the bottle? You can pick this
            one."

    > a whale
      Nell: "YES. The bottle is the whale. I was just going to say that. So the
            whale and the captain are best friends. They met at a party."
      Nell: "Now we need a secret password, in case of spies. Say a really good
            one."

    > no, make it a shark
      Nell: "OK. The bottle isn't the whale any more, it's the shark. You have to
            remember."

    > dunk it
    You push the bottle under. The bottle pops straight back up. The bottle
    settles on the water and floats.
      Nell: "The Deep spat the shark out! It doesn't like the taste. Shh. The
            shark is in the sea. Keep your toes in."

    > it's bananas
      Nell: "BANANAS. Don't FORGET it."
      Nell: "The soap is the treasure. In the olden days, some pirates had the
            treasure, and they had butter on their fingers. Drop the treasure in
            the sea, like the pirates did."

    > story
      You are the Sea King. Nell is the Admiral.
      The royal beard (the foam) is on the Sea King.
      The ship (the sponge) is out at sea.
      The captain (the duck) is aboard the ship.
      The shark (the bottle) is out at sea.
      The treasure (the soap) is at the harbor.

    > quit
    You lift Nell out and wrap her in a towel. She is still talking.
      Nell: "First the ship went to sea, and then the captain made friends with
            the whale. The end. Tomorrow I'M having the beard."
    """)
}

test "the password that I introduced opens the door" with scenarios {
  expect_transcript("""
    > put the ship in the sea
    The sponge settles on the water and floats.
      Nell: "The ship is putting out to sea! Toot toot! Everybody wave."
      Nell: "The duck can be the captain. Oh no. The ship went without the
            captain! Put the captain on the ship, quick."

    > put the captain on the ship
    The duck now sits on the sponge.
      Nell: "The captain is riding on the ship! Hold on tight! Now there's
            somebody steering."
      Nell: "The captain needs a best friend. What's the bottle? You can pick this
            one."

    > a whale
      Nell: "YES. The bottle is the whale. I was just going to say that. So the
            whale and the captain are best friends. They met at a party."
      Nell: "Now we need a secret password, in case of spies. Say a really good
            one."

    > the secret password is bananas
      Nell: "BANANAS. Don't FORGET it."
      Nell: "The soap is the treasure. In the olden days, some pirates had the
            treasure, and they had butter on their fingers. Drop the treasure in
            the sea, like the pirates did."

    > skip
      Nell: "All right. That bit was boring anyway."
      Nell: "And the washcloth is the kraken. The kraken can smell the treasure
            from a mile away. Put the kraken in the sea. Do it sneakily."

    > skip
      Nell: "All right. That bit was boring anyway."
      Nell: "There's only one thing that the kraken is scared of. Make a storm,
            Sea King! SPLASH!"

    > skip
      Nell: "All right. That bit was boring anyway."
      Nell: "Nobody's watching the treasure. Now's our chance. Put the treasure on
            the ship!"

    > skip
      Nell: "All right. That bit was boring anyway."
      Nell: "The cup can be the tower. The comb is the princess. One day the
            princess got captured, for being too good at karate. Put the princess
            in the tower."

    > skip
      Nell: "All right. That bit was boring anyway."
      Nell: "The washcloth has finished being the kraken. Now it's the witch. It
            was the witch who did it! And now there's a forgetting spell on the
            bottle! The bottle can't remember who it is. Say who it is!"

    > skip
      Nell: "All right. That bit was boring anyway."
      Nell: "The secret is that the witch MELTS. Pour water on the witch!"

    > skip
      Nell: "All right. That bit was boring anyway."
      Nell: "The princess has kicked the door down. Hi-YA! Put the princess on the
            ship, to escape!"

    > skip
      Nell: "All right. That bit was boring anyway."
      Nell: "The guards are coming! They're lobsters! Push the ship, Sea King!
            Faster than a lobster!"

    > skip
      Nell: "All right. That bit was boring anyway."
      Nell: "The washcloth isn't the witch any more, it's the dragon. Listen.
            Flapping! The dragon is coming, and it's crying. Fly the dragon over
            here."

    > skip
      Nell: "All right. That bit was boring anyway."
      Nell: "The cup has finished being the tower. Now it's the other whale. The
            soap isn't the treasure any more, it's the birthday cake. We'll do a
            surprise party. The other whale does the deliveries. Put the birthday
            cake on the other whale. No licking."

    > skip
      Nell: "All right. That bit was boring anyway."
      Nell: "The party's in a cave behind my knee. Push the other whale to the
            party."

    > skip
      Nell: "All right. That bit was boring anyway."
      Nell: "The captain is guarding the door, and doesn't believe it's you.
            What's the secret password?"

    > bananas
      Nell: "BANANAS! You may come in. Wipe your feet."
      Nell: "Everybody hide. The whale is going to shout surprise. Squeeze the
            whale. That's the signal."

    > quit
    You lift Nell out and wrap her in a towel. She is still talking.
      Nell: "First the ship went to sea, and then the captain made friends with
            the whale. The end. Tomorrow I'M having the beard."
    """)
}

test "an apology before a command is heard" with scenarios {
  expect_transcript("""
    > it's just a sponge
      Nell: "NO. We don't say sponge. That's the ship."

    > it's just a sponge
    Nell folds her arms.
      Nell: "There isn't any sponge. There's only the ship!"

    > it's just a sponge
    Nell turns around to face the taps.
      Nell: "NO. We don't say sponge. That's the ship. There's no more story until
            you say sorry."

    > sorry, let's sail the ship
      Nell: "That's all right. You're only learning. Put the ship in the sea, Sea
            King."

    > look
      The sponge is on the edge of the tub.
      The duck is on the edge of the tub.
      The cup is on the edge of the tub.
      The soap is on the edge of the tub.
      The washcloth is on the edge of the tub.
      The comb is on the edge of the tub.
      The bottle is on the edge of the tub.
      The foam is on your chin.

    > it's just a sponge
      Nell: "There isn't any sponge. There's only the ship!"

    > it's just a sponge
    Nell folds her arms.
      Nell: "NO. We don't say sponge. That's the ship."

    > it's just a sponge
    Nell turns around to face the taps.
      Nell: "There isn't any sponge. There's only the ship! There's no more story
            until you say sorry."

    > sorry, get on with the story
      Nell: "I forgive you. But CONCENTRATE. Put the ship in the sea, Sea King."

    > quit
    You lift Nell out and wrap her in a towel. She is still talking.
      Nell: "But we hadn't even STARTED. The end. Tomorrow I'M having the beard."
    """)
}

test "a thing that's taken out goes where I say" with scenarios {
  expect_transcript("""
    > take the ship out to sea
    The sponge settles on the water and floats.
      Nell: "The ship is putting out to sea! Toot toot! Everybody wave."
      Nell: "The duck can be the captain. Oh no. The ship went without the
            captain! Put the captain on the ship, quick."

    > put the captain in the sea
    The duck settles on the water and floats.
      Nell: "The captain is going for a swim. Rescue the captain, before the eels
            come!"

    > lift the captain out of the sea onto the ship
    The duck now sits on the sponge.
      Nell: "The captain is riding on the ship! Hold on tight! Now there's
            somebody steering. Just in time. The eels are furious."
      Nell: "The captain needs a best friend. What's the bottle? You can pick this
            one."

    > take the ship out
    The sponge sits dripping on the edge of the tub. The duck rides along.
      Nell: "The ship is tied up in the harbor. The captain is coming too."

    > look
      The sponge is on the edge of the tub.
      The duck is on the sponge.
      The cup is on the edge of the tub.
      The soap is on the edge of the tub.
      The washcloth is on the edge of the tub.
      The comb is on the edge of the tub.
      The bottle is on the edge of the tub.
      The foam is on your chin.

    > quit
    You lift Nell out and wrap her in a towel. She is still talking.
      Nell: "First the ship went to sea, and then the eels nearly got the captain.
            The end. Tomorrow I'M having the beard."
    """)
}

test "the game's commands take hedges" with scenarios {
  expect_transcript("""
    > put the ship in the sea
    The sponge settles on the water and floats.
      Nell: "The ship is putting out to sea! Toot toot! Everybody wave."
      Nell: "The duck can be the captain. Oh no. The ship went without the
            captain! Put the captain on the ship, quick."

    > put the captain on the ship
    The duck now sits on the sponge.
      Nell: "The captain is riding on the ship! Hold on tight! Now there's
            somebody steering."
      Nell: "The captain needs a best friend. What's the bottle? You can pick this
            one."

    > hint please
      (Try: the bottle is the penguin)

    > please skip
      Nell: "All right. That bit was boring anyway."
      Nell: "Now we need a secret password, in case of spies. Say a really good
            one."

    > ok, skip it
      Nell: "All right. That bit was boring anyway."
      Nell: "The soap is the treasure. In the olden days, some pirates had the
            treasure, and they had butter on their fingers. Drop the treasure in
            the sea, like the pirates did."

    > story please
      You are the Sea King. Nell is the Admiral.
      The royal beard (the foam) is on the Sea King.
      The ship (the sponge) is out at sea.
      The captain (the duck) is aboard the ship.
      The treasure (the soap) is at the harbor.

    > say skip please
      Nell: "I'll write that in the log."

    > quit
    You lift Nell out and wrap her in a towel. She is still talking.
      Nell: "First the ship went to sea. The end. Tomorrow I'M having the beard."
    """)
}

test "a second reason gets just her YES" with scenarios {
  expect_transcript("""
    > put the sponge in the water
    The sponge settles on the water and floats.
      Nell: "The ship is putting out to sea! Toot toot! Everybody wave."
      Nell: "The duck can be the captain. Oh no. The ship went without the
            captain! Put the captain on the ship, quick."

    > put the duck on the sponge
    The duck now sits on the sponge.
      Nell: "The captain is riding on the ship! Hold on tight! Now there's
            somebody steering."
      Nell: "The captain needs a best friend. What's the bottle? You can pick this
            one."

    > a penguin
      Nell: "YES. The bottle is the penguin. I was just going to say that. So the
            penguin and the captain are best friends. They met at a party."
      Nell: "Now we need a secret password, in case of spies. Say a really good
            one."

    > bananas
      Nell: "BANANAS. Don't FORGET it."
      Nell: "The soap is the treasure. In the olden days, some pirates had the
            treasure, and they had butter on their fingers. Drop the treasure in
            the sea, like the pirates did."

    > drop the soap
    The soap goes straight to the bottom.
      Nell: "The treasure is lost in the Deep, for a hundred years! The pirates
            cried and cried."
      Nell: "And the washcloth is the kraken. The kraken can smell the treasure
            from a mile away. Put the kraken in the sea. Do it sneakily."
      (You can tell Nell why. Begin with: because)

    > put the washcloth in the water
    The washcloth settles on the water and floats.
      Nell: "Shh. The kraken is in the sea. Keep your toes in. The kraken is after
            the treasure, and does NOT share."
      Nell: "There's only one thing that the kraken is scared of. Make a storm,
            Sea King! SPLASH!"

    > splash
    You slap the water, and a wave runs the length of the tub. The sponge rocks,
    and stays up. The washcloth rocks, and stays up. The duck tumbles off into the
    water.
      Nell: "You made a STORM! The ship isn't even scared. The kraken is going up
            and down and up and down. The captain is overboard, and the kraken is
            licking its lips! The storm worked! The kraken wants its mommy. Rescue
            the captain, before the eels come!"

    > rescue the duck
    The duck sits dripping on the edge of the tub.
      Nell: "The captain is safe in the harbor, having cocoa. Just in time. The
            eels are furious."
      Nell: "Nobody's watching the treasure. Now's our chance. Put the treasure on
            the ship!"

    > the captain fell off because the penguin sneezed
      Nell: "YES. The captain fell off because the penguin sneezed. Tickle the
            penguin until it says sorry!"

    > pretend the cup is the treasure
      Nell: "The soap isn't the treasure any more. It's having a rest. Hmm. All
            right, the cup is the treasure."

    > the captain fell off because of the moon
      Nell: "YES. The captain fell off because of the moon."

    > story
      You are the Sea King. Nell is the Admiral.
      The royal beard (the foam) is on the Sea King.
      The ship (the sponge) is out at sea.
      The captain (the duck) is at the harbor.
      The penguin (the bottle) is at the harbor.
      The kraken (the washcloth) is out at sea.
      The treasure (the cup) is at the harbor.
      The captain fell off because of the moon.

    > quit
    You lift Nell out and wrap her in a towel. She is still talking.
      Nell: "First the ship went to sea, and then the captain made friends with
            the penguin, and then you frightened the kraken with a storm, and then
            the eels nearly got the captain, and then the captain fell off because
            the penguin sneezed, and then the captain fell off because of the
            moon. The end. Tomorrow I'M having the beard."
    """)
}

test "\"not the whale\" is wrong, and melted foam doesn't sag" with scenarios {
  expect_transcript("""
    > put the ship in the sea
    The sponge settles on the water and floats.
      Nell: "The ship is putting out to sea! Toot toot! Everybody wave."
      Nell: "The duck can be the captain. Oh no. The ship went without the
            captain! Put the captain on the ship, quick."

    > put the captain on the ship
    The duck now sits on the sponge.
      Nell: "The captain is riding on the ship! Hold on tight! Now there's
            somebody steering."
      Nell: "The captain needs a best friend. What's the bottle? You can pick this
            one."

    > a whale
      Nell: "YES. The bottle is the whale. I was just going to say that. So the
            whale and the captain are best friends. They met at a party."
      Nell: "Now we need a secret password, in case of spies. Say a really good
            one."

    > bananas
      Nell: "BANANAS. Don't FORGET it."
      Nell: "The soap is the treasure. In the olden days, some pirates had the
            treasure, and they had butter on their fingers. Drop the treasure in
            the sea, like the pirates did."

    > skip
      Nell: "All right. That bit was boring anyway."
      Nell: "And the washcloth is the kraken. The kraken can smell the treasure
            from a mile away. Put the kraken in the sea. Do it sneakily."

    > skip
      Nell: "All right. That bit was boring anyway."
      Nell: "There's only one thing that the kraken is scared of. Make a storm,
            Sea King! SPLASH!"

    > skip
      Nell: "All right. That bit was boring anyway."
      Nell: "Nobody's watching the treasure. Now's our chance. Put the treasure on
            the ship!"

    > skip
      Nell: "All right. That bit was boring anyway."
      Nell: "The cup can be the tower. The comb is the princess. One day the
            princess got captured, for being too good at karate. Put the princess
            in the tower."

    > skip
      Nell: "All right. That bit was boring anyway."
      Nell: "The washcloth has finished being the kraken. Now it's the witch. It
            was the witch who did it! And now there's a forgetting spell on the
            bottle! The bottle can't remember who it is. Say who it is!"

    > not the whale
      Nell: "You FORGOT? The bottle is the whale!"

    > not the shark, the whale
      Nell: "Yes, the whale! It remembers! And it knows a secret about the witch."
      Nell: "The secret is that the witch MELTS. Pour water on the witch!"

    > wait
    You wait. The tap drips.

    > wait
    You wait. The tap drips.

    > wait
    You wait. The tap drips.
      Nell: "Pour water on the witch!"

    > wait
    You wait. The tap drips.

    > wait
    You wait. The tap drips.

    > wait
    You wait. The tap drips. The sponge has gone dark and heavy with water.
      Nell: "The ship has a LEAK! A swordfish did it! Pour water on the witch!"
      (You can tell Nell why. Begin with: because)

    > wait
    You wait. The tap drips. Nell's elbow catches the soap. The soap shoots out of
    the tub and skates across the floor.
      Nell: "ROBBERS! They've taken the treasure to the Desert! I can't go, I'm
            too wet. YOU have to fetch the treasure."

    > wait
    You wait. The tap drips.

    > wait
    You wait. The tap drips. Nell's elbow catches the comb. The comb lands on the
    bathroom floor. The sponge fills right up and sinks. The duck tumbles off into
    the water.
      Nell: "The princess is lost in the Desert, with no sun hat! SHIPWRECK! The
            ship hit a rock and went down to the Deep! OVERBOARD! The captain fell
            in the sea! We can't go anywhere until you fix the ship!"

    > wait
    You wait. The tap drips. The foam is starting to slip down your chin.
      Nell: "The royal beard is wilting! Your powers are running out!"

    > wait
    You wait. The tap drips.
      Nell: "Fix the ship! The fish are moving in!"

    > wait
    You wait. The tap drips. The foam slides off you and plops into the water.
      Nell: "A CURSE! A sea witch has magicked off the royal beard! No beard, no
            king. You're a shrimp now."

    > dunk the foam
    You push the foam under. The foam fizzes away to nothing.
      Nell: "The royal beard has turned into a hundred baby jellyfish. Bye,
            babies. Actually, the ship LIKES it down there. The sponge isn't the
            ship any more, it's the submarine. Rescue the captain, before the eels
            come!"

    > look
      The sponge is on the bottom, full of water.
      The duck is floating.
      The cup is on the edge of the tub.
      The soap is on the floor.
      The washcloth is on the edge of the tub.
      The comb is on the floor.
      The bottle is on the edge of the tub.
      The foam is melted, though there's more to scoop.

    > quit
    You lift Nell out and wrap her in a towel. She is still talking.
      Nell: "First the ship went to sea, and then the captain made friends with
            the whale. The end. Tomorrow I'M having the beard."
    """)
}
