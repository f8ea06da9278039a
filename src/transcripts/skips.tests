// Whole baths in which the player skips a bit.
import server/scenarios
import ../main { expect_transcript }

test "a skip moves nothing, and the bit isn't retold" with scenarios {
  expect_transcript("""
    > skip
      Nell: "All right. That bit was boring anyway."
      Nell: "The duck can be the captain. Oh no. The ship went without the
            captain! Put the captain on the ship, quick."

    > look
      The sponge is on the edge of the tub.
      The duck is on the edge of the tub.
      The cup is on the edge of the tub.
      The soap is on the edge of the tub.
      The washcloth is on the edge of the tub.
      The comb is on the edge of the tub.
      The bottle is on the edge of the tub.
      The foam is on your chin.

    > hint
      (Try: put the duck on the sponge)

    > quit
    You lift Nell out and wrap her in a towel. She is still talking.
      Nell: "But we hadn't even STARTED. The end. Tomorrow I'M having the beard."
    """)
}

test "every bit can be skipped but the plug" with scenarios {
  expect_transcript("""
    > put the ship in the sea
    The sponge settles on the water and floats.
      Nell: "The ship is putting out to sea! Toot toot! Everybody wave."
      Nell: "The duck can be the captain. Oh no. The ship went without the
            captain! Put the captain on the ship, quick."

    > put the captain on the ship
    The duck now sits on the sponge.
      Nell: "The captain is riding on the ship! Hold on tight! Now there's
            somebody steering."
      Nell: "The captain needs a best friend. What's the bottle? You can pick this
            one."

    > a penguin
      Nell: "YES. The bottle is the penguin. I was just going to say that. So the
            penguin and the captain are best friends. They met at a party."
      Nell: "Now we need a secret password, in case of spies. Say a really good
            one."

    > bananas
      Nell: "BANANAS. Don't FORGET it."
      Nell: "The soap is the treasure. In the olden days, some pirates had the
            treasure, and they had butter on their fingers. Drop the treasure in
            the sea, like the pirates did."

    > skip
      Nell: "All right. That bit was boring anyway."
      Nell: "And the washcloth is the kraken. The kraken can smell the treasure
            from a mile away. Put the kraken in the sea. Do it sneakily."

    > skip
      Nell: "All right. That bit was boring anyway."
      Nell: "There's only one thing that the kraken is scared of. Make a storm,
            Sea King! SPLASH!"

    > skip
      Nell: "All right. That bit was boring anyway."
      Nell: "Nobody's watching the treasure. Now's our chance. Put the treasure on
            the ship!"

    > skip
      Nell: "All right. That bit was boring anyway."
      Nell: "The cup can be the tower. The comb is the princess. One day the
            princess got captured, for being too good at karate. Put the princess
            in the tower."

    > skip
      Nell: "All right. That bit was boring anyway."
      Nell: "The washcloth has finished being the kraken. Now it's the witch. It
            was the witch who did it! And now there's a forgetting spell on the
            bottle! The bottle can't remember who it is. Say who it is!"

    > skip
      Nell: "All right. That bit was boring anyway."
      Nell: "The secret is that the witch MELTS. Pour water on the witch!"

    > skip
      Nell: "All right. That bit was boring anyway."
      Nell: "The princess has kicked the door down. Hi-YA! Put the princess on the
            ship, to escape!"

    > skip
      Nell: "All right. That bit was boring anyway."
      Nell: "The guards are coming! They're lobsters! Push the ship, Sea King!
            Faster than a lobster!"

    > skip
      Nell: "All right. That bit was boring anyway."
      Nell: "The washcloth isn't the witch any more, it's the dragon. Listen.
            Flapping! The dragon is coming, and it's crying. Fly the dragon over
            here."

    > skip
      Nell: "All right. That bit was boring anyway."
      Nell: "The cup has finished being the tower. Now it's the whale. The soap
            isn't the treasure any more, it's the birthday cake. We'll do a
            surprise party. The whale does the deliveries. Put the birthday cake
            on the whale. No licking."

    > skip
      Nell: "All right. That bit was boring anyway."
      Nell: "The party's in a cave behind my knee. Push the whale to the party."

    > skip
      Nell: "All right. That bit was boring anyway."
      Nell: "The captain is guarding the door, and doesn't believe it's you.
            What's the secret password?"

    > skip
      Nell: "All right. That bit was boring anyway."
      Nell: "Everybody hide. The penguin is going to shout surprise. Squeeze the
            penguin. That's the signal."

    > skip
      Nell: "All right. That bit was boring anyway."
      Nell: "My fingers have gone wrinkly. That means we've been at sea for a
            hundred years. Sail the ship home, Sea King."

    > skip
      Nell: "All right. That bit was boring anyway."
      Nell: "Now it's medals. The first one's for the duck. You have to call out
            who the duck is."

    > skip
      Nell: "All right. That bit was boring anyway."
      Nell: "There's only one adventure left, and it's the scariest. Pull the
            plug, Sea King. I'm ready."

    > skip
      Nell: "We can't skip THAT."

    > look
      The sponge is floating.
      The duck is on the sponge.
      The cup is on the edge of the tub.
      The soap is on the edge of the tub.
      The washcloth is on the edge of the tub.
      The comb is on the edge of the tub.
      The bottle is on the edge of the tub.
      The foam is on your chin.

    > quit
    You lift Nell out and wrap her in a towel. She is still talking.
      Nell: "First the ship went to sea, and then the captain made friends with
            the penguin. The end. Tomorrow I'M having the beard."
    """)
}

test "a wreck can't be skipped" with scenarios {
  expect_transcript("""
    > put the ship in the sea
    The sponge settles on the water and floats.
      Nell: "The ship is putting out to sea! Toot toot! Everybody wave."
      Nell: "The duck can be the captain. Oh no. The ship went without the
            captain! Put the captain on the ship, quick."

    > sink the ship
    You push the sponge under. The sponge fills right up and sinks.
      Nell: "SHIPWRECK! The ship hit a rock and went down to the Deep! We can't go
            anywhere until you fix the ship!"
      (You can tell Nell why. Begin with: because)

    > skip
      Nell: "Not NOW. This is an EMERGENCY."

    > skip it
      Nell: "Not NOW. This is an EMERGENCY."

    > hint
      (Try: fix the sponge)

    > fix the ship
    The sponge comes up, rid of its water, and floats again.
      Nell: "The ship is back from the Deep, with a crab in the kitchen! You saved
            the ship! Put the captain on the ship, quick."

    > skip
      Nell: "All right. That bit was boring anyway."
      Nell: "The captain needs a best friend. What's the bottle? You can pick this
            one."

    > quit
    You lift Nell out and wrap her in a towel. She is still talking.
      Nell: "First the ship went to sea, and then the ship got wrecked and you
            saved it. The end. Tomorrow I'M having the beard."
    """)
}

test "nothing is skipped while she sulks" with scenarios {
  expect_transcript("""
    > it's just a sponge
      Nell: "NO. We don't say sponge. That's the ship."

    > it's just a sponge
    Nell folds her arms.
      Nell: "There isn't any sponge. There's only the ship!"

    > it's just a sponge
    Nell turns around to face the taps.
      Nell: "NO. We don't say sponge. That's the ship. There's no more story until
            you say sorry."

    > skip
      Nell: "There's no more story until you say sorry."

    > sorry
      Nell: "That's all right. You're only learning. Put the ship in the sea, Sea
            King."

    > skip
      Nell: "All right. That bit was boring anyway."
      Nell: "The duck can be the captain. Oh no. The ship went without the
            captain! Put the captain on the ship, quick."

    > quit
    You lift Nell out and wrap her in a towel. She is still talking.
      Nell: "But we hadn't even STARTED. The end. Tomorrow I'M having the beard."
    """)
}

test "a skipped question stays unanswered, and `say skip` is talk" with scenarios {
  expect_transcript("""
    > put the ship in the sea
    The sponge settles on the water and floats.
      Nell: "The ship is putting out to sea! Toot toot! Everybody wave."
      Nell: "The duck can be the captain. Oh no. The ship went without the
            captain! Put the captain on the ship, quick."

    > put the captain on the ship
    The duck now sits on the sponge.
      Nell: "The captain is riding on the ship! Hold on tight! Now there's
            somebody steering."
      Nell: "The captain needs a best friend. What's the bottle? You can pick this
            one."

    > Skip it!
      Nell: "All right. That bit was boring anyway."
      Nell: "Now we need a secret password, in case of spies. Say a really good
            one."

    > story
      You are the Sea King. Nell is the Admiral.
      The royal beard (the foam) is on the Sea King.
      The ship (the sponge) is out at sea.
      The captain (the duck) is aboard the ship.

    > say skip
      Nell: "SKIP. Don't FORGET it."
      Nell: "The soap is the treasure. In the olden days, some pirates had the
            treasure, and they had butter on their fingers. Drop the treasure in
            the sea, like the pirates did."

    > quit
    You lift Nell out and wrap her in a towel. She is still talking.
      Nell: "First the ship went to sea. The end. Tomorrow I'M having the beard."
    """)
}

test "a skip may be the first of joined commands, and lead to a bit that's already done"
    with scenarios {
  expect_transcript("""
    > put the ship in the sea
    The sponge settles on the water and floats.
      Nell: "The ship is putting out to sea! Toot toot! Everybody wave."
      Nell: "The duck can be the captain. Oh no. The ship went without the
            captain! Put the captain on the ship, quick."

    > put the captain on the ship
    The duck now sits on the sponge.
      Nell: "The captain is riding on the ship! Hold on tight! Now there's
            somebody steering."
      Nell: "The captain needs a best friend. What's the bottle? You can pick this
            one."

    > a penguin
      Nell: "YES. The bottle is the penguin. I was just going to say that. So the
            penguin and the captain are best friends. They met at a party."
      Nell: "Now we need a secret password, in case of spies. Say a really good
            one."

    > bananas
      Nell: "BANANAS. Don't FORGET it."
      Nell: "The soap is the treasure. In the olden days, some pirates had the
            treasure, and they had butter on their fingers. Drop the treasure in
            the sea, like the pirates did."

    > put the washcloth in the sea
    The washcloth settles on the water and floats.

    > skip, then splash
      Nell: "All right. That bit was boring anyway."
      Nell: "And the washcloth is the kraken. The kraken can smell the treasure
            from a mile away. The kraken is after the treasure, and does NOT
            share."
      Nell: "There's only one thing that the kraken is scared of. Make a storm,
            Sea King! SPLASH!"
      (One thing at a time.)

    > look
      The sponge is floating.
      The duck is on the sponge.
      The cup is on the edge of the tub.
      The soap is on the edge of the tub.
      The washcloth is floating.
      The comb is on the edge of the tub.
      The bottle is on the edge of the tub.
      The foam is on your chin.

    > quit
    You lift Nell out and wrap her in a towel. She is still talking.
      Nell: "First the ship went to sea, and then the captain made friends with
            the penguin. The end. Tomorrow I'M having the beard."
    """)
}
