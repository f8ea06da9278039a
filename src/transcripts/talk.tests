// Whole baths that show how Nell hears talk and answers.
import server/scenarios
import ../main { expect_transcript }

test "what one character is to another is talk" with scenarios {
  expect_transcript("""
    > put the ship in the sea
    The sponge settles on the water and floats.
      Nell: "The ship is putting out to sea! Toot toot! Everybody wave."
      Nell: "The duck can be the captain. Oh no. The ship went without the
            captain! Put the captain on the ship, quick."

    > put the captain on the ship
    The duck now sits on the sponge.
      Nell: "The captain is riding on the ship! Hold on tight! Now there's
            somebody steering."
      Nell: "The captain needs a best friend. What's the bottle? You can pick this
            one."

    > a whale
      Nell: "YES. The bottle is the whale. I was just going to say that. So the
            whale and the captain are best friends. They met at a party."
      Nell: "Now we need a secret password, in case of spies. Say a really good
            one."

    > my password is bananas
      Nell: "BANANAS. Don't FORGET it."
      Nell: "The soap is the treasure. In the olden days, some pirates had the
            treasure, and they had butter on their fingers. Drop the treasure in
            the sea, like the pirates did."

    > the whale is a friend of the captain
      Nell: "I'll write that in the log."
      (Whatever isn't a command, you say aloud. Type help for the commands.)

    > the captain is the boss of the ship
      Nell: "Hmm. That's what a crab would say."

    > the captain is a hero on the ship
      Nell: "I'll ask the fish. Drop the treasure in the sea, like the pirates
            did."

    > the whale is the captain of the ship
      Nell: "NO. The bottle is the whale. If you want to change it, you have to
            say PRETEND first."

    > story
      You are the Sea King. Nell is the Admiral.
      The royal beard (the foam) is on the Sea King.
      The ship (the sponge) is out at sea.
      The captain (the duck) is aboard the ship.
      The whale (the bottle) is at the harbor.
      The treasure (the soap) is at the harbor.

    > quit
    You lift Nell out and wrap her in a towel. She is still talking.
      Nell: "First the ship went to sea, and then the captain made friends with
            the whale. The end. Tomorrow I'M having the beard."
    """)
}

test "\"it\" stays the friend while she asks for a password" with scenarios {
  expect_transcript("""
    > put the ship in the sea
    The sponge settles on the water and floats.
      Nell: "The ship is putting out to sea! Toot toot! Everybody wave."
      Nell: "The duck can be the captain. Oh no. The ship went without the
            captain! Put the captain on the ship, quick."

    > put the captain on the ship
    The duck now sits on the sponge.
      Nell: "The captain is riding on the ship! Hold on tight! Now there's
            somebody steering."
      Nell: "The captain needs a best friend. What's the bottle? You can pick this
            one."

    > a whale
      Nell: "YES. The bottle is the whale. I was just going to say that. So the
            whale and the captain are best friends. They met at a party."
      Nell: "Now we need a secret password, in case of spies. Say a really good
            one."

    > no, make it a shark
      Nell: "OK. The bottle isn't the whale any more, it's the shark. You have to
            remember."

    > dunk it
    You push the bottle under. The bottle pops straight back up. The bottle
    settles on the water and floats.
      Nell: "The Deep spat the shark out! It doesn't like the taste. Shh. The
            shark is in the sea. Keep your toes in."

    > it's bananas
      Nell: "BANANAS. Don't FORGET it."
      Nell: "The soap is the treasure. In the olden days, some pirates had the
            treasure, and they had butter on their fingers. Drop the treasure in
            the sea, like the pirates did."

    > story
      You are the Sea King. Nell is the Admiral.
      The royal beard (the foam) is on the Sea King.
      The ship (the sponge) is out at sea.
      The captain (the duck) is aboard the ship.
      The shark (the bottle) is out at sea.
      The treasure (the soap) is at the harbor.

    > quit
    You lift Nell out and wrap her in a towel. She is still talking.
      Nell: "First the ship went to sea, and then the captain made friends with
            the whale. The end. Tomorrow I'M having the beard."
    """)
}

test "the password that I introduced opens the door" with scenarios {
  expect_transcript("""
    > put the ship in the sea
    The sponge settles on the water and floats.
      Nell: "The ship is putting out to sea! Toot toot! Everybody wave."
      Nell: "The duck can be the captain. Oh no. The ship went without the
            captain! Put the captain on the ship, quick."

    > put the captain on the ship
    The duck now sits on the sponge.
      Nell: "The captain is riding on the ship! Hold on tight! Now there's
            somebody steering."
      Nell: "The captain needs a best friend. What's the bottle? You can pick this
            one."

    > a whale
      Nell: "YES. The bottle is the whale. I was just going to say that. So the
            whale and the captain are best friends. They met at a party."
      Nell: "Now we need a secret password, in case of spies. Say a really good
            one."

    > the secret password is bananas
      Nell: "BANANAS. Don't FORGET it."
      Nell: "The soap is the treasure. In the olden days, some pirates had the
            treasure, and they had butter on their fingers. Drop the treasure in
            the sea, like the pirates did."

    > skip
      Nell: "All right. That bit was boring anyway."
      Nell: "And the washcloth is the kraken. The kraken can smell the treasure
            from a mile away. Put the kraken in the sea. Do it sneakily."

    > skip
      Nell: "All right. That bit was boring anyway."
      Nell: "There's only one thing that the kraken is scared of. Make a storm,
            Sea King! SPLASH!"

    > skip
      Nell: "All right. That bit was boring anyway."
      Nell: "Nobody's watching the treasure. Now's our chance. Put the treasure on
            the ship!"

    > skip
      Nell: "All right. That bit was boring anyway."
      Nell: "The cup can be the tower. The comb is the princess. One day the
            princess got captured, for being too good at karate. Put the princess
            in the tower."

    > skip
      Nell: "All right. That bit was boring anyway."
      Nell: "The washcloth has finished being the kraken. Now it's the witch. It
            was the witch who did it! And now there's a forgetting spell on the
            bottle! The bottle can't remember who it is. Say who it is!"

    > skip
      Nell: "All right. That bit was boring anyway."
      Nell: "The secret is that the witch MELTS. Pour water on the witch!"

    > skip
      Nell: "All right. That bit was boring anyway."
      Nell: "The princess has kicked the door down. Hi-YA! Put the princess on the
            ship, to escape!"

    > skip
      Nell: "All right. That bit was boring anyway."
      Nell: "The guards are coming! They're lobsters! Push the ship, Sea King!
            Faster than a lobster!"

    > skip
      Nell: "All right. That bit was boring anyway."
      Nell: "The washcloth isn't the witch any more, it's the dragon. Listen.
            Flapping! The dragon is coming, and it's crying. Fly the dragon over
            here."

    > skip
      Nell: "All right. That bit was boring anyway."
      Nell: "The cup has finished being the tower. Now it's the other whale. The
            soap isn't the treasure any more, it's the birthday cake. We'll do a
            surprise party. The other whale does the deliveries. Put the birthday
            cake on the other whale. No licking."

    > skip
      Nell: "All right. That bit was boring anyway."
      Nell: "The party's in a cave behind my knee. Push the other whale to the
            party."

    > skip
      Nell: "All right. That bit was boring anyway."
      Nell: "The captain is guarding the door, and doesn't believe it's you.
            What's the secret password?"

    > bananas
      Nell: "BANANAS! You may come in. Wipe your feet."
      Nell: "Everybody hide. The whale is going to shout surprise. Squeeze the
            whale. That's the signal."

    > quit
    You lift Nell out and wrap her in a towel. She is still talking.
      Nell: "First the ship went to sea, and then the captain made friends with
            the whale. The end. Tomorrow I'M having the beard."
    """)
}

test "an apology before a command is heard" with scenarios {
  expect_transcript("""
    > it's just a sponge
      Nell: "NO. We don't say sponge. That's the ship."

    > it's just a sponge
    Nell folds her arms.
      Nell: "There isn't any sponge. There's only the ship!"

    > it's just a sponge
    Nell turns around to face the taps.
      Nell: "NO. We don't say sponge. That's the ship. There's no more story until
            you say sorry."

    > sorry, let's sail the ship
      Nell: "That's all right. You're only learning. Put the ship in the sea, Sea
            King."

    > look
      The sponge is on the edge of the tub.
      The duck is on the edge of the tub.
      The cup is on the edge of the tub.
      The soap is on the edge of the tub.
      The washcloth is on the edge of the tub.
      The comb is on the edge of the tub.
      The bottle is on the edge of the tub.
      The foam is on your chin.

    > it's just a sponge
      Nell: "There isn't any sponge. There's only the ship!"

    > it's just a sponge
    Nell folds her arms.
      Nell: "NO. We don't say sponge. That's the ship."

    > it's just a sponge
    Nell turns around to face the taps.
      Nell: "There isn't any sponge. There's only the ship! There's no more story
            until you say sorry."

    > sorry, get on with the story
      Nell: "I forgive you. But CONCENTRATE. Put the ship in the sea, Sea King."

    > quit
    You lift Nell out and wrap her in a towel. She is still talking.
      Nell: "But we hadn't even STARTED. The end. Tomorrow I'M having the beard."
    """)
}

test "\"not the whale\" is wrong, and melted foam doesn't sag" with scenarios {
  expect_transcript("""
    > put the ship in the sea
    The sponge settles on the water and floats.
      Nell: "The ship is putting out to sea! Toot toot! Everybody wave."
      Nell: "The duck can be the captain. Oh no. The ship went without the
            captain! Put the captain on the ship, quick."

    > put the captain on the ship
    The duck now sits on the sponge.
      Nell: "The captain is riding on the ship! Hold on tight! Now there's
            somebody steering."
      Nell: "The captain needs a best friend. What's the bottle? You can pick this
            one."

    > a whale
      Nell: "YES. The bottle is the whale. I was just going to say that. So the
            whale and the captain are best friends. They met at a party."
      Nell: "Now we need a secret password, in case of spies. Say a really good
            one."

    > bananas
      Nell: "BANANAS. Don't FORGET it."
      Nell: "The soap is the treasure. In the olden days, some pirates had the
            treasure, and they had butter on their fingers. Drop the treasure in
            the sea, like the pirates did."

    > skip
      Nell: "All right. That bit was boring anyway."
      Nell: "And the washcloth is the kraken. The kraken can smell the treasure
            from a mile away. Put the kraken in the sea. Do it sneakily."

    > skip
      Nell: "All right. That bit was boring anyway."
      Nell: "There's only one thing that the kraken is scared of. Make a storm,
            Sea King! SPLASH!"

    > skip
      Nell: "All right. That bit was boring anyway."
      Nell: "Nobody's watching the treasure. Now's our chance. Put the treasure on
            the ship!"

    > skip
      Nell: "All right. That bit was boring anyway."
      Nell: "The cup can be the tower. The comb is the princess. One day the
            princess got captured, for being too good at karate. Put the princess
            in the tower."

    > skip
      Nell: "All right. That bit was boring anyway."
      Nell: "The washcloth has finished being the kraken. Now it's the witch. It
            was the witch who did it! And now there's a forgetting spell on the
            bottle! The bottle can't remember who it is. Say who it is!"

    > not the whale
      Nell: "You FORGOT? The bottle is the whale!"

    > not the shark, the whale
      Nell: "Yes, the whale! It remembers! And it knows a secret about the witch."
      Nell: "The secret is that the witch MELTS. Pour water on the witch!"

    > wait
    You wait. The tap drips.

    > wait
    You wait. The tap drips.

    > wait
    You wait. The tap drips.
      Nell: "Pour water on the witch!"

    > wait
    You wait. The tap drips.

    > wait
    You wait. The tap drips.

    > wait
    You wait. The tap drips. The sponge has gone dark and heavy with water.
      Nell: "The ship has a LEAK! A swordfish did it! Pour water on the witch!"
      (You can tell Nell why. Begin with: because)

    > wait
    You wait. The tap drips. Nell's elbow catches the soap. The soap shoots out of
    the tub and skates across the floor.
      Nell: "ROBBERS! They've taken the treasure to the Desert! I can't go, I'm
            too wet. YOU have to fetch the treasure."

    > wait
    You wait. The tap drips.

    > wait
    You wait. The tap drips. Nell's elbow catches the comb. The comb lands on the
    bathroom floor. The sponge fills right up and sinks. The duck tumbles off into
    the water.
      Nell: "The princess is lost in the Desert, with no sun hat! SHIPWRECK! The
            ship hit a rock and went down to the Deep! OVERBOARD! The captain fell
            in the sea! We can't go anywhere until you fix the ship!"

    > wait
    You wait. The tap drips. The foam is starting to slip down your chin.
      Nell: "The royal beard is wilting! Your powers are running out!"

    > wait
    You wait. The tap drips.
      Nell: "Fix the ship! The fish are moving in!"

    > wait
    You wait. The tap drips. The foam slides off you and plops into the water.
      Nell: "A CURSE! A sea witch has magicked off the royal beard! No beard, no
            king. You're a shrimp now."

    > dunk the foam
    You push the foam under. The foam fizzes away to nothing.
      Nell: "The royal beard has turned into a hundred baby jellyfish. Bye,
            babies. Actually, the ship LIKES it down there. The sponge isn't the
            ship any more, it's the submarine. Rescue the captain, before the eels
            come!"

    > look
      The sponge is on the bottom, full of water.
      The duck is floating.
      The cup is on the edge of the tub.
      The soap is on the floor.
      The washcloth is on the edge of the tub.
      The comb is on the floor.
      The bottle is on the edge of the tub.
      The foam is melted, though there's more to scoop.

    > quit
    You lift Nell out and wrap her in a towel. She is still talking.
      Nell: "First the ship went to sea, and then the captain made friends with
            the whale. The end. Tomorrow I'M having the beard."
    """)
}
