// Whole baths that show how commands are read.
import server/scenarios
import ../main { expect_transcript }

test "a thing that's taken out goes where I say" with scenarios {
  expect_transcript("""
    > take the ship out to sea
    The sponge settles on the water and floats.
      Nell: "The ship is putting out to sea! Toot toot! Everybody wave."
      Nell: "The duck can be the captain. Oh no. The ship went without the
            captain! Put the captain on the ship, quick."

    > put the captain in the sea
    The duck settles on the water and floats.
      Nell: "The captain is going for a swim. Rescue the captain, before the eels
            come!"

    > lift the captain out of the sea onto the ship
    The duck now sits on the sponge.
      Nell: "The captain is riding on the ship! Hold on tight! Now there's
            somebody steering. Just in time. The eels are furious."
      Nell: "The captain needs a best friend. What's the bottle? You can pick this
            one."

    > take the ship out
    The sponge sits dripping on the edge of the tub. The duck rides along.
      Nell: "The ship is tied up in the harbor. The captain is coming too."

    > look
      The sponge is on the edge of the tub.
      The duck is on the sponge.
      The cup is on the edge of the tub.
      The soap is on the edge of the tub.
      The washcloth is on the edge of the tub.
      The comb is on the edge of the tub.
      The bottle is on the edge of the tub.
      The foam is on your chin.

    > quit
    You lift Nell out and wrap her in a towel. She is still talking.
      Nell: "First the ship went to sea, and then the eels nearly got the captain.
            The end. Tomorrow I'M having the beard."
    """)
}

test "the game's commands take hedges" with scenarios {
  expect_transcript("""
    > put the ship in the sea
    The sponge settles on the water and floats.
      Nell: "The ship is putting out to sea! Toot toot! Everybody wave."
      Nell: "The duck can be the captain. Oh no. The ship went without the
            captain! Put the captain on the ship, quick."

    > put the captain on the ship
    The duck now sits on the sponge.
      Nell: "The captain is riding on the ship! Hold on tight! Now there's
            somebody steering."
      Nell: "The captain needs a best friend. What's the bottle? You can pick this
            one."

    > hint please
      (Try: the bottle is the penguin)

    > please skip
      Nell: "All right. That bit was boring anyway."
      Nell: "Now we need a secret password, in case of spies. Say a really good
            one."

    > ok, skip it
      Nell: "All right. That bit was boring anyway."
      Nell: "The soap is the treasure. In the olden days, some pirates had the
            treasure, and they had butter on their fingers. Drop the treasure in
            the sea, like the pirates did."

    > story please
      You are the Sea King. Nell is the Admiral.
      The royal beard (the foam) is on the Sea King.
      The ship (the sponge) is out at sea.
      The captain (the duck) is aboard the ship.
      The treasure (the soap) is at the harbor.

    > say skip please
      Nell: "I'll write that in the log."

    > quit
    You lift Nell out and wrap her in a towel. She is still talking.
      Nell: "First the ship went to sea. The end. Tomorrow I'M having the beard."
    """)
}

test "refused roles and muddled commands change nothing" with scenarios {
  expect_transcript("""
    > pretend the foam is a cloud
      Nell: "The foam is the royal beard, and nothing else is. That's the law."

    > the comb is the Sea King
      Nell: "That one's for a PERSON. Think of another."

    > the comb is a duck
      Nell: "We've already got one of those. It would be too muddling. Put the
            ship in the sea, Sea King."

    > lick the soap
      (Your hands can't do that. Type help for what they can.)

    > push the piano
      (Nothing here goes by that name. Try look, or story.)

    > put the duck next to the ship
      (Say where, as in: in the sea, on the edge, or on the sponge.)

    > dunk the duck and the cup
      (Do you mean the duck or the cup? One at a time.)

    > squeeze
      (Say which thing, as in: squeeze the duck.)

    > story
      You are the Sea King. Nell is the Admiral.
      The royal beard (the foam) is on the Sea King.
      The ship (the sponge) is at the harbor.

    > quit
    You lift Nell out and wrap her in a towel. She is still talking.
      Nell: "But we hadn't even STARTED. The end. Tomorrow I'M having the beard."
    """)
}
