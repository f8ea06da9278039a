// Nell's words for what each real happening means. In the story, the edge of the tub is the harbor,
// the bottom is the Deep, the floor is the Desert, and the player's head is Hairy Mountain.
import ./beats { Casting, Event }
import ./reports { Effect, Obstacle, Report }
import ./roles { Kind }
import ./stage { Stage }
import ./things { Condition, Place }
import ./tub { Tub }
import ./wording { capitalize_sentences }

// The blanks are $it, and $other if the event has another party.
pub fn for_event(event: Event) -> Str {
  effect = event.happening.effect
  shared = if event.other is none { none } else { with_other_party(effect, event.role.kind) }
  shared else alone(effect, event.role.kind)
}

table with_other_party(effect: Effect, kind: Kind) -> Str? {
  :boarded   | :treasure => "$it is loaded on $other. Nobody touch it. / $other is guarding $it now."
  :boarded   | :land     => "$other is carrying $it. ALL of it. That's how strong $other is."
  :boarded   | :beard    => "$other is trying on $it. Very handsome."
  :boarded   | _         => "$it is riding on $other! Hold on tight! / $it climbs onto $other. Tickets, please."
  :sank      | :vessel   => "$other pulled $it down to the Deep! I SAW! / $other sank $it, and isn't even sorry!"
  :sank      | :person   => "$other has got $it by the FOOT!"
  :sank      | :treasure => "$other has stolen $it and hidden it in the Deep!"
  :soaked    | :vessel   => "$other bit a hole in $it! The sea's getting in!"
  :overboard | :person   => "$it is overboard, and $other is licking its lips!"
  :tipped    | _         => "$other tipped $it over! On PURPOSE!"
  :fell      | _         => "$it saw $other, and jumped all the way to the Desert!"
  :slid      | :beard    => "$other has stolen $it!"
  _          | _         => none
}

table alone(effect: Effect, kind: Kind) -> Str {
  :launched  | :vessel               => "$it is putting out to sea! Toot toot! / Anchors up! There goes $it!"
  :launched  | :submarine            => "$it has come up top to have a look around."
  :launched  | :monster              => "Shh. $it is in the sea. Keep your toes in. / $it is back, and it's hungrier."
  :launched  | :flier                => "$it has landed on the sea. Flying is very tiring. / $it could stay up there. It just doesn't WANT to."
  :launched  | :treasure             => "$it is drifting out to sea!"
  :launched  | :land                 => "Land ho! $it has popped up out of the sea!"
  :launched  | :beard                => "$it is out looking for a chin."
  :launched  | _                     => "$it is going for a swim. / $it jumped in. With no armbands!"

  :surfaced  | :vessel               => "$it is back from the Deep, with a crab in the kitchen! / $it is all mended, and sailing again!"
  :surfaced  | _                     => "$it is back from the Deep, and says it was dark. / $it has come up for air."

  :sank      | :vessel               => "SHIPWRECK! $it hit a rock and went down to the Deep! / $it is wrecked! Too many sandwiches on board! / $it is sinking! Somebody left a window open!"
  :sank      | :submarine            => "Dive, dive, dive! $it is on a secret mission."
  :sank      | :person               => "$it has gone down to the Deep! It's those heavy boots! / $it forgot how to swim!"
  :sank      | :swimmer              => "$it has dived down to visit its granny. / $it is looking for shells."
  :sank      | :monster              => "$it has gone down to its lair, to think of bad things. / $it is hiding. That's WORSE."
  :sank      | :flier                => "$it is diving for fish."
  :sank      | :treasure             => "$it is lost in the Deep, for a hundred years! / Down goes $it. The crabs will look after it."
  :sank      | _                     => "The Deep has swallowed $it! Gulp."

  :landed    | :vessel or :submarine => "$it is tied up in the harbor. / $it has stopped at the harbor for snacks."
  :landed    | :monster              => "$it is in the harbor jail, until it says sorry."
  :landed    | :treasure             => "$it is locked up in the harbor bank."
  :landed    | :land                 => "$it has moved next door to the harbor."
  :landed    | :beard                => "$it is at the hairdresser's."
  :landed    | _                     => "$it is safe in the harbor, having cocoa. / $it has gone ashore for dry socks."

  :fell      | :vessel or :submarine => "A hurricane blew $it all the way to the Desert!"
  :fell      | :treasure             => "ROBBERS! They've taken $it to the Desert!"
  :fell      | :flier                => "$it has flown off to the Desert, in a mood."
  :fell      | :land                 => "An earthquake has moved $it to the Desert!"
  :fell      | _                     => "$it is lost in the Desert, with no sun hat! / $it ran away to the Desert, to see a camel!"

  :boarded   | _                     => "$it has found a raft. / $it is getting a lift."
  :overboard | :swimmer or :monster  => "$it dived off! That was a belly flop."
  :overboard | _                     => "OVERBOARD! $it fell in the sea! / $it walked the plank, by accident!"

  :bearded   | _                     => "$it has grown back, by magic! / $it is back, and it's even LONGER."
  :hatted    | _                     => "$it has climbed Hairy Mountain, and can see the whole world!"
  :slid      | :beard                => "A CURSE! A sea witch has magicked off $it! / $it has swum away to see the world! / A seagull pulled off $it, for its nest!"
  :slid      | _                     => "AVALANCHE! $it fell off Hairy Mountain!"
  :vanished  | _                     => "$it has turned into a hundred baby jellyfish. Bye, babies. / $it has gone up to be a cloud."

  :stranded  | :vessel or :submarine => "$it has landed on the other side of the world."
  :stranded  | :swimmer or :monster  => "$it is going to sleep until the tide comes in. / $it is learning to walk."
  :stranded  | _                     => "$it is on the beach now. / $it is sunbathing."

  :soaked    | :vessel or :submarine => "$it has a LEAK! A swordfish did it! / There's water in the downstairs of $it!"
  :soaked    | :monster              => "$it is drinking the sea, to get bigger."
  :soaked    | :land                 => "There's a flood at $it! Everybody upstairs!"
  :soaked    | :treasure             => "$it is getting heavier. That means it's worth more."
  :soaked    | _                     => "$it swallowed some sea, and feels a bit sick."

  :tipped    | :vessel or :submarine => "$it has capsized! All the plates are on the ceiling!"
  :tipped    | :person               => "$it has FAINTED! / $it is seasick, and has to lie down!"
  :tipped    | :land or :treasure    => "Somebody put an upside-down spell on $it!"
  :tipped    | _                     => "$it did a handstand and got stuck!"

  :drooped   | _                     => "$it is wilting! Your powers are running out! / $it is trying to escape! Pat it, quick!"
  :thinned   | _                     => "A shrinking spell has got $it! It's only teeny now."

  :mended    | :vessel or :submarine => "The crew mended $it with sticky tape. / $it is shipshape again."
  :mended    | :beard                => "$it is full of power again."
  :mended    | :land or :treasure    => "$it is as good as new."
  :mended    | _                     => "$it is all better, and gets a sticker. / $it says thank you, doctor."

  :glided    | :vessel or :submarine => "$it is sailing past Knee Island! / Full speed! $it is the fastest in the world!"
  :glided    | :monster              => "$it is coming for my KNEE!"
  :glided    | _                     => "$it is off to Knee Island. / $it is in a race, and winning."
  :dragged   | :vessel               => "Ghosts are driving $it around the Deep. Woooo."
  :dragged   | :treasure or :land    => "The crabs are moving $it to a better hiding place."
  :dragged   | _                     => "$it is exploring the Deep, and has found a boot."
  :bobbed    | _                     => "The Deep spat $it out! It doesn't like the taste. / $it went to the Deep, but it was closed."
  :squeezed  | :vessel or :submarine => "That's the foghorn on $it. It's a quiet one."
  :squeezed  | :monster              => "You're wrestling $it! Get its legs!"
  :squeezed  | :treasure or :land    => "You checked, and $it is definitely real."
  :squeezed  | _                     => "$it says that was a very big hug. / $it says excuse me. It was the beans."
  :spun      | _                     => "$it did a somersault! Ten out of ten. / $it is all dizzy now."
  :swooped   | :flier                => "$it is FLYING! Right over the moon! / $it did a loop-the-loop!"
  :swooped   | _                     => "A giant seagull has got $it! Drop it, seagull! / $it did the biggest jump EVER."
  :patted    | :vessel or :submarine or :land or :treasure => "Knock knock. There's a tiny crab living in $it."
  :patted    | :beard                => "You're stroking $it. That means you're thinking."
  :patted    | _                     => "$it is ticklish there. / $it likes you best. After me."
  :showered  | _                     => "It's raining, but only on $it. / $it went under a waterfall!"
  :rocked    | _                     => "$it isn't even scared. / $it is going up and down and up and down."
  :carried   | _                     => "$it is coming too. / $it goes as well."
}

// The blanks are $thing, and $was and $now where the casting has them.
pub fn for_casting(casting: Casting) -> Str {
  match (casting.origin, casting.was, casting.now) {
    (_, _, none) => "The $thing isn't $was any more. It's having a rest."
    (:forced_by(happening), _, _) => for_twist(happening.effect)
    (:nells_idea, none, _) =>
      "The $thing is $now. / And the $thing is $now. / The $thing can be $now."
    (:nells_idea, _, _) => "The $thing has finished being $was. Now it's $now. / The $thing isn't $was any more, it's $now."
    (:players_idea, none, _) => "YES. The $thing is $now. I was just going to say that. / Hmm. All right, the $thing is $now. / The $thing is $now! It even LOOKS like it."
    (:players_idea, _, _) => "OK. The $thing isn't $was any more, it's $now. You have to remember. / Poof! The $thing was $was, and now it's $now."
  }
}

table for_twist(effect: Effect) -> Str {
  :sank               => "It MEANT to go down. Because the $thing isn't $was any more, it's $now."
  :bobbed             => "$was wouldn't jump up like that. So the $thing is $now instead."
  :glided or :dragged => "It MOVED! That's not $was at all! The $thing is $now!"
  :thinned            => "Look how small $was got! So the $thing is $now instead."
  else                => "Well, it can't be $was up there. The $thing is $now instead."
}

// Why, in the story, something that the tub won't allow didn't happen. The blank is $it.
pub table for_obstacle(obstacle: Obstacle) -> Str {
  :already_there => "$it got there first."
  :melted        => "$it has gone. You have to grow a new one."
  :wont_stick    => "$it doesn't want to live on a chin."
  :wont_fit(_)   => "$it hasn't got a ticket for that. / $it says no thank you, it looks wobbly."
  :unsteady(_)   => "$it is NOT getting on that. It isn't safe."
  :no_cure       => "It's a forever spell. $it likes being small, anyway."
}

// What Nell makes of the water itself.
pub table for_weather(report: Report) -> Str? {
  :did(:splash)       => "You made a STORM! / Thunder! Lightning! BOOM!"
  :accident(:kick)    => "A tidal wave! It wasn't me, it was the moon. / A seaquake! Hold on, everybody!"
  :did(:pull_plug)    => "It's the GREAT WHIRLPOOL!"
  :did(:replace_plug) => "You stopped the whirlpool! The sea is saved!"
  :drain(:gurgling)   => "Round and round, everybody! / It's drinking the whole sea!"
  else                => none
}

// The pretend world, with a line for each role.
pub fn survey(stage: Stage, bath: Tub) -> List<Text> {
  stage.roles.map((thing, role) => {
    place = bath.place(thing)
    carrier = if place is :aboard(other) { stage.roles.get(other) } else { none }
    location = if carrier is some(other) { "aboard {other.title}" } else { "{realm(place)}" }
    note = plight(bath.condition(thing), role.kind)
    capitalize_sentences("{role.title} (the {thing}) is {location}{note}.")
  })
}

table realm(place: Place) -> Str {
  :edge      => "at the harbor"
  :afloat    => "out at sea"
  :sunk      => "down in the Deep"
  :aboard(_) => "on a raft"
  :floor     => "far away in the Desert"
  :chin      => "on the Sea King"
  :head      => "on top of Hairy Mountain"
  :stranded  => "on the beach"
  :gone      => "no more"
}

table plight(condition: Condition, kind: Kind) -> Str {
  :sound or :drooping | _                     => ""
  :soggy              | :vessel or :submarine => ", and leaking"
  :soggy              | _                     => ", and full of sea"
  :tipped             | :person               => ", and has fainted"
  :tipped             | _                     => ", and stuck upside down"
  :thin               | _                     => ", under a shrinking spell"
}
