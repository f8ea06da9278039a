// Whole baths in which the player says why a mishap happened.
import server/scenarios
import ../main { expect_transcript }

test "she takes a reason, and gives it when the ship sinks again" with scenarios {
  expect_transcript("""
    > put the ship in the sea
    The sponge settles on the water and floats.
      Nell: "The ship is putting out to sea! Toot toot! Everybody wave."
      Nell: "The duck can be the captain. Oh no. The ship went without the
            captain! Put the captain on the ship, quick."

    > sink the ship
    You push the sponge under. The sponge fills right up and sinks.
      Nell: "SHIPWRECK! The ship hit a rock and went down to the Deep! We can't go
            anywhere until you fix the ship!"
      (You can tell Nell why. Begin with: because)

    > because a whale sat on it
      Nell: "YES. The ship sank because a whale sat on it."

    > fix the ship
    The sponge comes up, rid of its water, and floats again.
      Nell: "The ship is back from the Deep, with a crab in the kitchen! You saved
            the ship! Put the captain on the ship, quick."

    > sink the ship
    You push the sponge under. The sponge fills right up and sinks.
      Nell: "The ship sank AGAIN, because a whale sat on it! Fix the ship! The
            fish are moving in!"

    > story
      You are the Sea King. Nell is the Admiral.
      The royal beard (the foam) is on the Sea King.
      The ship (the sponge) is down in the Deep, and leaking.
      The captain (the duck) is at the harbor.
      The ship sank because a whale sat on it.

    > quit
    You lift Nell out and wrap her in a towel. She is still talking.
      Nell: "First the ship went to sea, and then the ship sank because a whale
            sat on it, and then the ship got wrecked and you saved it. The end.
            Tomorrow I'M having the beard."
    """)
}

test "she turns down reasons that are false or break the fiction" with scenarios {
  expect_transcript("""
    > put the ship in the sea
    The sponge settles on the water and floats.
      Nell: "The ship is putting out to sea! Toot toot! Everybody wave."
      Nell: "The duck can be the captain. Oh no. The ship went without the
            captain! Put the captain on the ship, quick."

    > because a whale sat on it
      Nell: "But that hasn't HAPPENED."

    > sink the ship
    You push the sponge under. The sponge fills right up and sinks.
      Nell: "SHIPWRECK! The ship hit a rock and went down to the Deep! We can't go
            anywhere until you fix the ship!"
      (You can tell Nell why. Begin with: because)

    > the ship tipped over because it was dizzy
      Nell: "But that hasn't HAPPENED."

    > the sponge sank because it was tired
      Nell: "NO. We don't say sponge. That's the ship. Fix the ship! The fish are
            moving in!"

    > because it's only pretend
    Nell folds her arms.
      Nell: "It is NOT pretend. It's HAPPENING."

    > story
      You are the Sea King. Nell is the Admiral.
      The royal beard (the foam) is on the Sea King.
      The ship (the sponge) is down in the Deep, and leaking.
      The captain (the duck) is at the harbor.

    > quit
    You lift Nell out and wrap her in a towel. She is still talking.
      Nell: "First the ship went to sea. The end. Tomorrow I'M having the beard."
    """)
}

test "a reason is neither a command nor a casting" with scenarios {
  expect_transcript("""
    > put the ship in the sea
    The sponge settles on the water and floats.
      Nell: "The ship is putting out to sea! Toot toot! Everybody wave."
      Nell: "The duck can be the captain. Oh no. The ship went without the
            captain! Put the captain on the ship, quick."

    > sink the ship
    You push the sponge under. The sponge fills right up and sinks.
      Nell: "SHIPWRECK! The ship hit a rock and went down to the Deep! We can't go
            anywhere until you fix the ship!"
      (You can tell Nell why. Begin with: because)

    > because pirates shouted, pull the plug!
      Nell: "YES. The ship sank because pirates shouted, pull the plug."

    > because the comb is a shark
      Nell: "That's not a proper reason. Fix the ship! The fish are moving in!"

    > no, it sank because Granny left the door open
      Nell: "YES. The ship sank because Granny left the door open."

    > look
      The sponge is on the bottom, full of water.
      The duck is on the edge of the tub.
      The cup is on the edge of the tub.
      The soap is on the edge of the tub.
      The washcloth is on the edge of the tub.
      The comb is on the edge of the tub.
      The bottle is on the edge of the tub.
      The foam is on your chin.

    > story
      You are the Sea King. Nell is the Admiral.
      The royal beard (the foam) is on the Sea King.
      The ship (the sponge) is down in the Deep, and leaking.
      The captain (the duck) is at the harbor.
      The ship sank because Granny left the door open.

    > quit
    You lift Nell out and wrap her in a towel. She is still talking.
      Nell: "First the ship went to sea, and then the ship sank because pirates
            shouted, pull the plug, and then the ship sank because Granny left the
            door open. The end. Tomorrow I'M having the beard."
    """)
}

test "a culprit is tickled after the wreck is fixed" with scenarios {
  expect_transcript("""
    > put the ship in the sea
    The sponge settles on the water and floats.
      Nell: "The ship is putting out to sea! Toot toot! Everybody wave."
      Nell: "The duck can be the captain. Oh no. The ship went without the
            captain! Put the captain on the ship, quick."

    > sink the ship
    You push the sponge under. The sponge fills right up and sinks.
      Nell: "SHIPWRECK! The ship hit a rock and went down to the Deep! We can't go
            anywhere until you fix the ship!"
      (You can tell Nell why. Begin with: because)

    > because the captain ate too much
      Nell: "YES. The ship sank because the captain ate too much."

    > hint
      (Try: fix the sponge)

    > fix the ship
    The sponge comes up, rid of its water, and floats again.
      Nell: "The ship is back from the Deep, with a crab in the kitchen! You saved
            the ship! Tickle the captain until it says sorry!"

    > hint
      (Try: tickle the duck)

    > tickle the captain
    The duck jiggles under your finger.
      Nell: "The captain is ticklish there. The captain says sorry. Put the
            captain on the ship, quick."

    > quit
    You lift Nell out and wrap her in a towel. She is still talking.
      Nell: "First the ship went to sea, and then the ship sank because the
            captain ate too much, and then the ship got wrecked and you saved it,
            and then the captain said sorry. The end. Tomorrow I'M having the
            beard."
    """)
}

test "recasting a culprit makes her forget the reason" with scenarios {
  expect_transcript("""
    > put the ship in the sea
    The sponge settles on the water and floats.
      Nell: "The ship is putting out to sea! Toot toot! Everybody wave."
      Nell: "The duck can be the captain. Oh no. The ship went without the
            captain! Put the captain on the ship, quick."

    > sink the ship
    You push the sponge under. The sponge fills right up and sinks.
      Nell: "SHIPWRECK! The ship hit a rock and went down to the Deep! We can't go
            anywhere until you fix the ship!"
      (You can tell Nell why. Begin with: because)

    > fix the ship
    The sponge comes up, rid of its water, and floats again.
      Nell: "The ship is back from the Deep, with a crab in the kitchen! You saved
            the ship! Put the captain on the ship, quick."

    > the ship sank because the captain sneezed
      Nell: "YES. The ship sank because the captain sneezed. Tickle the captain
            until it says sorry!"

    > pretend the captain is a pirate
      Nell: "OK. The duck isn't the captain any more, it's the pirate. You have to
            remember. Put the pirate on the ship, quick."

    > sink the ship
    You push the sponge under. The sponge fills right up and sinks.
      Nell: "The ship is wrecked! Too many sandwiches on board! Fix the ship! The
            fish are moving in!"

    > story
      You are the Sea King. Nell is the Admiral.
      The royal beard (the foam) is on the Sea King.
      The ship (the sponge) is down in the Deep, and leaking.
      The pirate (the duck) is at the harbor.

    > quit
    You lift Nell out and wrap her in a towel. She is still talking.
      Nell: "First the ship went to sea, and then the ship got wrecked and you
            saved it, and then the ship sank because the captain sneezed. The end.
            Tomorrow I'M having the beard."
    """)
}

test "a culprit who isn't tickled is let off" with scenarios {
  expect_transcript("""
    > put the ship in the sea
    The sponge settles on the water and floats.
      Nell: "The ship is putting out to sea! Toot toot! Everybody wave."
      Nell: "The duck can be the captain. Oh no. The ship went without the
            captain! Put the captain on the ship, quick."

    > sink the ship
    You push the sponge under. The sponge fills right up and sinks.
      Nell: "SHIPWRECK! The ship hit a rock and went down to the Deep! We can't go
            anywhere until you fix the ship!"
      (You can tell Nell why. Begin with: because)

    > fix the ship
    The sponge comes up, rid of its water, and floats again.
      Nell: "The ship is back from the Deep, with a crab in the kitchen! You saved
            the ship! Put the captain on the ship, quick."

    > maybe because the captain is a bad driver
      Nell: "YES. The ship sank because the captain is a bad driver. Tickle the
            captain until it says sorry!"

    > wait
    You wait. The tap drips.

    > wait
    You wait. The tap drips.
      Nell: "Tickle the captain until it says sorry!"

    > wait
    You wait. The tap drips.

    > wait
    You wait. The tap drips.
      Nell: "I'll let the captain off. Put the captain on the ship, quick."

    > story
      You are the Sea King. Nell is the Admiral.
      The royal beard (the foam) is on the Sea King.
      The ship (the sponge) is out at sea.
      The captain (the duck) is at the harbor.
      The ship sank because the captain is a bad driver.

    > quit
    You lift Nell out and wrap her in a towel. She is still talking.
      Nell: "First the ship went to sea, and then the ship got wrecked and you
            saved it, and then the ship sank because the captain is a bad driver.
            The end. Tomorrow I'M having the beard."
    """)
}

test "a reason leaves her question about the friend open" with scenarios {
  expect_transcript("""
    > put the ship in the sea
    The sponge settles on the water and floats.
      Nell: "The ship is putting out to sea! Toot toot! Everybody wave."
      Nell: "The duck can be the captain. Oh no. The ship went without the
            captain! Put the captain on the ship, quick."

    > flip the captain
    The duck rolls upside down.
      Nell: "The captain has FAINTED! Flip the captain back over, quick!"
      (You can tell Nell why. Begin with: because)

    > put the captain on the ship
    The duck now sits on the sponge.
      Nell: "The captain is riding on the ship! Hold on tight! Now there's
            somebody steering. Phew."
      Nell: "The captain needs a best friend. What's the bottle? You can pick this
            one."

    > because he saw a ghost
      Nell: "YES. The captain tipped over because he saw a ghost."

    > a whale
      Nell: "YES. The bottle is the whale. I was just going to say that. So the
            whale and the captain are best friends. They met at a party."
      Nell: "Now we need a secret password, in case of spies. Say a really good
            one."

    > story
      You are the Sea King. Nell is the Admiral.
      The royal beard (the foam) is on the Sea King.
      The ship (the sponge) is out at sea.
      The captain (the duck) is aboard the ship.
      The whale (the bottle) is at the harbor.
      The captain tipped over because he saw a ghost.

    > help
      DO things, by their real or pretend names. Each takes a turn:
      - put the duck in the water (or on the edge, the ship, my head...)
      - take, push, dunk, squeeze, flip, fly, tickle or fix the duck
      - pour water on the duck, splash, scoop a beard, wait, pull the plug
      SAY things. Words take no time, and move nothing:
      - the comb is a shark (gives a spare thing a role)
      - pretend the shark is a dentist (changes a role)
      - because a whale sat on it (explains a mishap)
      - skip (asks Nell for the next bit)
      - say ahoy there, I command the ship to fly, sorry
      ALSO: look (the real tub), story (who is who), hint, help, quit

    > quit
    You lift Nell out and wrap her in a towel. She is still talking.
      Nell: "First the ship went to sea, and then the captain went upside down,
            and then the captain tipped over because he saw a ghost, and then the
            captain made friends with the whale. The end. Tomorrow I'M having the
            beard."
    """)
}

test "a mishap with no role, or that forces a new one, can't be explained" with scenarios {
  expect_transcript("""
    > put the soap in the sea
    The soap goes straight to the bottom.

    > because it was heavy
      Nell: "But that hasn't HAPPENED."

    > the comb is a dragon
      Nell: "YES. The comb is the dragon. I was just going to say that. Put the
            ship in the sea, Sea King."

    > put the dragon in the sea
    The comb goes straight to the bottom.
      Nell: "It MEANT to go down. Because the comb isn't the dragon any more, it's
            the sea serpent."

    > because its wings got wet
      Nell: "But that hasn't HAPPENED."

    > story
      You are the Sea King. Nell is the Admiral.
      The royal beard (the foam) is on the Sea King.
      The ship (the sponge) is at the harbor.
      The sea serpent (the comb) is down in the Deep.

    > quit
    You lift Nell out and wrap her in a towel. She is still talking.
      Nell: "But we hadn't even STARTED. The end. Tomorrow I'M having the beard."
    """)
}

test "a second reason gets just her YES" with scenarios {
  expect_transcript("""
    > put the sponge in the water
    The sponge settles on the water and floats.
      Nell: "The ship is putting out to sea! Toot toot! Everybody wave."
      Nell: "The duck can be the captain. Oh no. The ship went without the
            captain! Put the captain on the ship, quick."

    > put the duck on the sponge
    The duck now sits on the sponge.
      Nell: "The captain is riding on the ship! Hold on tight! Now there's
            somebody steering."
      Nell: "The captain needs a best friend. What's the bottle? You can pick this
            one."

    > a penguin
      Nell: "YES. The bottle is the penguin. I was just going to say that. So the
            penguin and the captain are best friends. They met at a party."
      Nell: "Now we need a secret password, in case of spies. Say a really good
            one."

    > bananas
      Nell: "BANANAS. Don't FORGET it."
      Nell: "The soap is the treasure. In the olden days, some pirates had the
            treasure, and they had butter on their fingers. Drop the treasure in
            the sea, like the pirates did."

    > drop the soap
    The soap goes straight to the bottom.
      Nell: "The treasure is lost in the Deep, for a hundred years! The pirates
            cried and cried."
      Nell: "And the washcloth is the kraken. The kraken can smell the treasure
            from a mile away. Put the kraken in the sea. Do it sneakily."
      (You can tell Nell why. Begin with: because)

    > put the washcloth in the water
    The washcloth settles on the water and floats.
      Nell: "Shh. The kraken is in the sea. Keep your toes in. The kraken is after
            the treasure, and does NOT share."
      Nell: "There's only one thing that the kraken is scared of. Make a storm,
            Sea King! SPLASH!"

    > splash
    You slap the water, and a wave runs the length of the tub. The sponge rocks,
    and stays up. The washcloth rocks, and stays up. The duck tumbles off into the
    water.
      Nell: "You made a STORM! The ship isn't even scared. The kraken is going up
            and down and up and down. The captain is overboard, and the kraken is
            licking its lips! The storm worked! The kraken wants its mommy. Rescue
            the captain, before the eels come!"

    > rescue the duck
    The duck sits dripping on the edge of the tub.
      Nell: "The captain is safe in the harbor, having cocoa. Just in time. The
            eels are furious."
      Nell: "Nobody's watching the treasure. Now's our chance. Put the treasure on
            the ship!"

    > the captain fell off because the penguin sneezed
      Nell: "YES. The captain fell off because the penguin sneezed. Tickle the
            penguin until it says sorry!"

    > pretend the cup is the treasure
      Nell: "The soap isn't the treasure any more. It's having a rest. Hmm. All
            right, the cup is the treasure."

    > the captain fell off because of the moon
      Nell: "YES. The captain fell off because of the moon."

    > story
      You are the Sea King. Nell is the Admiral.
      The royal beard (the foam) is on the Sea King.
      The ship (the sponge) is out at sea.
      The captain (the duck) is at the harbor.
      The penguin (the bottle) is at the harbor.
      The kraken (the washcloth) is out at sea.
      The treasure (the cup) is at the harbor.
      The captain fell off because of the moon.

    > quit
    You lift Nell out and wrap her in a towel. She is still talking.
      Nell: "First the ship went to sea, and then the captain made friends with
            the penguin, and then you frightened the kraken with a storm, and then
            the eels nearly got the captain, and then the captain fell off because
            the penguin sneezed, and then the captain fell off because of the
            moon. The end. Tomorrow I'M having the beard."
    """)
}
