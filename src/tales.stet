// The stories that Nell has in mind. They're written for characters and not for things or roles, so
// they carry on through any recasting.
import ./reports { Handling }
import ./things { Thing }

// Nell casts `prop` as `role` unless the player has had a better idea. A regular is in every tale.
pub table Character | role: Str = name | prop: Thing | is_regular: Bool = false {
  ship              | _                | :sponge     | true
  captain           | _                | :duck       | true
  friend            | "dentist"        | :bottle     | true
  treasure          | _                | :soap
  kraken            | _                | :washcloth
  princess          | _                | :comb
  tower             | _                | :cup
  witch             | _                | :washcloth
  dragon            | _                | :washcloth
  cake              | "birthday cake"  | :soap
  whale             | _                | :cup
}

// What the player has to do. `board` puts the lead on the other.
pub type Goal =
  | launch
  | board
  | dock
  | handle(Handling)
  | storm
  | whirlpool
  | invent
  | roll_call
  | coin_password
  | give_password

// The blanks are $lead, $other, $thing (the lead's real name), $you and $password.
pub data Scene {
  goal: Goal,
  lead: Character,
  other: Character = :ship,
  setup: Text,
  request: Text,
  payoff: Text,
  memory: Text? = none,  // For the retelling at the end.
}

pub const opening: List<Scene> = [
  Scene {
    goal: :launch,
    lead: :ship,
    setup: "We're going on a voyage.",
    request: "Put $lead in the sea, $you.",
    payoff: "Everybody wave.",
    memory: "$lead went to sea",
  },
  Scene {
    goal: :board,
    lead: :captain,
    setup: "Oh no. $other went without $lead!",
    request: "Put $lead on $other, quick.",
    payoff: "Now there's somebody steering.",
  },
  Scene {
    goal: :invent,
    lead: :friend,
    other: :captain,
    setup: "$other needs a best friend.",
    request: "What's the $thing? You can pick this one.",
    payoff: "So $lead and $other are best friends. They met at a party.",
    memory: "$other made friends with $lead",
  },
  Scene {
    goal: :coin_password,
    lead: :ship,
    setup: "Now we need a secret password, in case of spies.",
    request: "Say a really good one.",
    payoff: "$password. Don't FORGET it.",
  },
]

const sunken_treasure: List<Scene> = [
  Scene {
    goal: :launch,
    lead: :treasure,
    setup: "In the olden days, some pirates had $lead, and they had butter on their fingers.",
    request: "Drop $lead in the sea, like the pirates did.",
    payoff: "The pirates cried and cried.",
  },
  Scene {
    goal: :launch,
    lead: :kraken,
    other: :treasure,
    setup: "$lead can smell $other from a mile away.",
    request: "Put $lead in the sea. Do it sneakily.",
    payoff: "$lead is after $other, and does NOT share.",
  },
  Scene {
    goal: :storm,
    lead: :kraken,
    setup: "There's only one thing that $lead is scared of.",
    request: "Make a storm, $you! SPLASH!",
    payoff: "The storm worked! $lead wants its mommy.",
    memory: "you frightened $lead with a storm",
  },
  Scene {
    goal: :board,
    lead: :treasure,
    setup: "Nobody's watching $lead. Now's our chance.",
    request: "Put $lead on $other!",
    payoff: "We're RICH! We've got eleven dollars.",
    memory: "we got $lead and were rich",
  },
]

const rescue: List<Scene> = [
  Scene {
    goal: :board,
    lead: :princess,
    other: :tower,
    setup: "One day $lead got captured, for being too good at karate.",
    request: "Put $lead in $other.",
    payoff: "Click. That's the lock.",
  },
  Scene {
    goal: :roll_call,
    lead: :friend,
    other: :witch,
    setup: "It was $other who did it! And now there's a forgetting spell on the $thing!",
    request: "The $thing can't remember who it is. Say who it is!",
    payoff: "Yes, $lead! It remembers! And it knows a secret about $other.",
  },
  Scene {
    goal: :handle(:shower),
    lead: :witch,
    setup: "The secret is that $lead MELTS.",
    request: "Pour water on $lead!",
    payoff: "Hmm. Well, $lead melted on the INSIDE. So it's nice now.",
    memory: "$lead melted on the inside",
  },
  Scene {
    goal: :board,
    lead: :princess,
    setup: "$lead has kicked the door down. Hi-YA!",
    request: "Put $lead on $other, to escape!",
    payoff: "$lead wants a turn at driving.",
  },
  Scene {
    goal: :handle(:push),
    lead: :ship,
    other: :princess,
    setup: "The guards are coming! They're lobsters!",
    request: "Push $lead, $you! Faster than a lobster!",
    payoff: "We got away. $other isn't going to marry ANYBODY.",
    memory: "$other escaped from the lobsters",
  },
]

const birthday: List<Scene> = [
  Scene {
    goal: :handle(:fly),
    lead: :dragon,
    setup: "Listen. Flapping! $lead is coming, and it's crying.",
    request: "Fly $lead over here.",
    payoff: "$lead says it's six hundred today, and NOBODY remembered.",
  },
  Scene {
    goal: :board,
    lead: :cake,
    other: :whale,
    setup: "We'll do a surprise party. $other does the deliveries.",
    request: "Put $lead on $other. No licking.",
    payoff: "$lead has got six hundred candles on.",
  },
  Scene {
    goal: :handle(:push),
    lead: :whale,
    setup: "The party's in a cave behind my knee.",
    request: "Push $lead to the party.",
    payoff: "Ding dong. Delivery.",
  },
  Scene {
    goal: :give_password,
    lead: :captain,
    setup: "$lead is guarding the door, and doesn't believe it's you.",
    request: "What's the secret password?",
    payoff: "$password! You may come in. Wipe your feet.",
  },
  Scene {
    goal: :handle(:squeeze),
    lead: :friend,
    other: :dragon,
    setup: "Everybody hide. $lead is going to shout surprise.",
    request: "Squeeze $lead. That's the signal.",
    payoff: "SURPRISE! $other is so happy that it set fire to the presents.",
    memory: "$other had a birthday and burned the presents",
  },
]

// These come between the opening and the homecoming, in any order.
pub const adventures: List<List<Scene>> = [sunken_treasure, rescue, birthday]

pub const homecoming: List<Scene> = [
  Scene {
    goal: :dock,
    lead: :ship,
    setup: "My fingers have gone wrinkly. That means we've been at sea for a hundred years.",
    request: "Sail $lead home, $you.",
    payoff: "The whole town has come to clap.",
    memory: "we came home, a hundred years old",
  },
  Scene {
    goal: :roll_call,
    lead: :captain,
    setup: "Now it's medals. The first one's for the $thing.",
    request: "You have to call out who the $thing is.",
    payoff: "$lead, for being brave and quite wet. Hooray!",
    memory: "$lead got a medal",
  },
  Scene {
    goal: :whirlpool,
    lead: :ship,
    setup: "There's only one adventure left, and it's the scariest.",
    request: "Pull the plug, $you. I'm ready.",
    payoff: "Now we wait, and be brave.",
  },
]
