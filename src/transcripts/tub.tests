// Whole baths in which the story has to follow what the real things do.
import server/scenarios
import ../main { expect_transcript }

test "the bath ends once the tub has drained, unless the plug goes back" with scenarios {
  expect_transcript(
    """
      > put the ship in the sea
      The sponge settles on the water and floats.
        Nell: "The ship is putting out to sea! Toot toot! Everybody wave."
        Nell: "The duck can be the captain. Oh no. The ship went without the
              captain! Put the captain on the ship, quick."

      > pull the plug
      You pull the plug. The drain gurgles, and the water drops.
        Nell: "It's the GREAT WHIRLPOOL! Round and round, everybody!"

      > wait
      You wait. The tap drips. The drain gurgles, and the water drops.
        Nell: "It's drinking the whole sea!"

      > put the plug back
      You push the plug back in and top up the bath.
        Nell: "You stopped the whirlpool! The sea is saved! Put the captain on the
              ship, quick."

      > put the plug back
      The plug is in already.

      > pull the plug
      You pull the plug. The drain gurgles, and the water drops.
        Nell: "It's the GREAT WHIRLPOOL! Round and round, everybody!"

      > ahoy
        Nell: "Ahoy yourself!"
        (Whatever isn't a command, you say aloud. Type help for the commands.)
        Nell: "Put the captain on the ship, quick."

      > wait
      You wait. The tap drips. The drain gurgles, and the water drops.
        Nell: "It's drinking the whole sea!"

      > wait
      You wait. The tap drips. The last of the water goes, with a slurp. The sponge
      is left lying in the empty tub.
        Nell: "The ship has landed on the other side of the world."
      You lift Nell out and wrap her in a towel. She is still talking.
        Nell: "First the ship went to sea. The end. Tomorrow I'M having the beard."
      """,
    unread: ["splash"],
  )
}

test "a captain who's left in the sea becomes a mermaid, and the end of input ends the bath"
    with scenarios {
  expect_transcript(
    """
      > put the ship in the sea
      The sponge settles on the water and floats.
        Nell: "The ship is putting out to sea! Toot toot! Everybody wave."
        Nell: "The duck can be the captain. Oh no. The ship went without the
              captain! Put the captain on the ship, quick."

      > put the captain in the sea
      The duck settles on the water and floats.
        Nell: "The captain is going for a swim. Rescue the captain, before the eels
              come!"

      > wait
      You wait. The tap drips.

      > wait
      You wait. The tap drips.
        Nell: "The captain can't swim! To the rescue!"

      > wait
      You wait. The tap drips.

      > wait
      You wait. The tap drips.
        Nell: "The captain has been in the sea so long that it's grown a tail. The
              duck has finished being the captain. Now it's the mermaid. Put the
              mermaid on the ship, quick."

      > push the captain
        Nell: "That was BEFORE. The duck is the mermaid now. Keep UP."

      > story
        You are the Sea King. Nell is the Admiral.
        The royal beard (the foam) is on the Sea King.
        The ship (the sponge) is out at sea.
        The mermaid (the duck) is out at sea.

      You lift Nell out and wrap her in a towel. She is still talking.
        Nell: "First the ship went to sea. The end. Tomorrow I'M having the beard."
      """,
    seed: 1,
  )
}

test "a ship of soap sinks, whatever I command" with scenarios {
  expect_transcript("""
    > pretend the soap is the ship
      Nell: "The sponge isn't the ship any more. It's having a rest. YES. The soap
            is the ship. I was just going to say that."

    > put the ship in the sea
    The soap goes straight to the bottom.
      Nell: "It MEANT to go down. Because the soap isn't the ship any more, it's
            the submarine. Everybody wave."
      Nell: "The duck can be the captain. Oh no. The submarine went without the
            captain! The captain won't fit on the submarine, so they're tied
            together with invisible rope. Now there's somebody steering."
      Nell: "The captain needs a best friend. What's the bottle? You can pick this
            one."

    > I command the submarine to rise
    The soap does nothing at all.
      Nell: "The submarine has got water in its ears, Your Majesty. Use your
            hands."

    > put the sponge on the submarine
    The sponge won't balance on the soap.

    > look
      The sponge is on the edge of the tub.
      The duck is on the edge of the tub.
      The cup is on the edge of the tub.
      The soap is on the bottom.
      The washcloth is on the edge of the tub.
      The comb is on the edge of the tub.
      The bottle is on the edge of the tub.
      The foam is on your chin.

    > story
      You are the Sea King. Nell is the Admiral.
      The royal beard (the foam) is on the Sea King.
      The submarine (the soap) is down in the Deep.
      The captain (the duck) is at the harbor.

    > quit
    You lift Nell out and wrap her in a towel. She is still talking.
      Nell: "First the submarine went to sea. The end. Tomorrow I'M having the
            beard."
    """)
}

test "a cup for a ship is swamped by two waves" with scenarios {
  expect_transcript("""
    > pretend the cup is the ship
      Nell: "The sponge isn't the ship any more. It's having a rest. YES. The cup
            is the ship. I was just going to say that."

    > put the ship in the sea
    The cup settles on the water and floats.
      Nell: "The ship is putting out to sea! Toot toot! Everybody wave."
      Nell: "The duck can be the captain. Oh no. The ship went without the
            captain! The captain won't fit on the ship, so they're tied together
            with invisible rope. Now there's somebody steering."
      Nell: "The captain needs a best friend. What's the bottle? You can pick this
            one."

    > splash
    You slap the water, and a wave runs the length of the tub. The cup is half
    full of water.
      Nell: "You made a STORM! The ship has a LEAK! A swordfish did it!"
      (You can tell Nell why. Begin with: because)

    > splash
    You slap the water, and a wave runs the length of the tub. The cup fills right
    up and sinks.
      Nell: "Thunder! Lightning! BOOM! SHIPWRECK! The ship hit a rock and went
            down to the Deep! We can't go anywhere until you fix the ship!"

    > flip the ship
    The cup comes up, rid of its water, and floats again.
      Nell: "The ship is back from the Deep, with a crab in the kitchen! You saved
            the ship! What's the bottle? You can pick this one."

    > look
      The sponge is on the edge of the tub.
      The duck is on the edge of the tub.
      The cup is floating.
      The soap is on the edge of the tub.
      The washcloth is on the edge of the tub.
      The comb is on the edge of the tub.
      The bottle is on the edge of the tub.
      The foam is on your chin.

    > quit
    You lift Nell out and wrap her in a towel. She is still talking.
      Nell: "First the ship went to sea, and then the ship got wrecked and you
            saved it. The end. Tomorrow I'M having the beard."
    """)
}

test "a raft that's worn as a hat becomes an airship" with scenarios {
  expect_transcript("""
    > make the ship a whale
      Nell: "OK. The sponge isn't the ship any more, it's the whale. You have to
            remember."

    > pretend the cup is a whale
      Nell: "The sponge isn't the whale any more. It's having a rest. YES. The cup
            is the whale. I was just going to say that. The sponge can be the
            ship."

    > pretend the sponge is a raft
      Nell: "Poof! The sponge was the ship, and now it's the raft. Put the raft in
            the sea, Sea King."

    > wear the raft
    The sponge wobbles on top of your head.
      Nell: "Well, it can't be the raft up there. The sponge is the airship
            instead."

    > story
      You are the Sea King. Nell is the Admiral.
      The royal beard (the foam) is on the Sea King.
      The whale (the cup) is at the harbor.
      The airship (the sponge) is on top of Hairy Mountain.

    > quit
    You lift Nell out and wrap her in a towel. She is still talking.
      Nell: "But we hadn't even STARTED. The end. Tomorrow I'M having the beard."
    """)
}
