// What a thing can stand for in the story.

// A role's kind decides what Nell makes of a mishap. It has no bearing on the real thing.
pub table Kind | nouns: Str {
  vessel       | "ship boat raft canoe yacht ferry galleon tugboat sailboat lifeboat airship ark"
  submarine    | "submarine sub"
  person       | "captain sailor pirate princess prince queen king knight doctor dentist cook baby granny grandma grandpa mom mum dad girl boy man lady teacher wizard astronaut explorer robot cat dog puppy kitten horse pony unicorn bear rabbit elephant monkey cow pig mouse"
  swimmer      | "mermaid merman whale dolphin fish goldfish turtle seal crab lobster frog tadpole penguin otter seahorse starfish jellyfish diver"
  monster      | "monster kraken shark octopus squid serpent crocodile alligator witch troll ogre ghost dinosaur eel snake wolf tiger lion alien"
  flier        | "dragon bird seagull parrot eagle owl fairy bat bee butterfly plane airplane helicopter rocket spaceship balloon cloud"
  treasure     | "treasure gold coin pearl jewel diamond crown ring chest cake egg key map sword wand trident present pizza cookie sandwich"
  land         | "island rock mountain volcano castle tower lighthouse palace house cave city iceberg reef"
  beard        | ""
  mystery      | ""
}

// The name is in lower case, with no article. The title is how Nell says it: "the ship", "Bob".
pub data Role { name: Text, title: Text, kind: Kind }

pub const beard = Role { name: "royal beard", title: "the royal beard", kind: :beard }

pub fn Role.new(name: Str) -> Role { Role { name, title: "the {name}", kind: kind_of(name) } }

pub fn Role.noun(self) -> Str { before_of(@name).words().last() else @name }

// Whether somebody who plays that role could be called this too, as a captain could a sailor.
pub fn Role.could_describe(self, played: Role) -> Bool { @kind is :mystery or @kind == played.kind }

// Whether the words include the last in the name, or a noun in it that Nell knows.
pub fn Role.is_known_by(self, said: Set<Text>) -> Bool {
  said.has(@name.words().last() else @name)
    or (@kind is not :mystery
      and @name.words().any(word => said.has(word) and kind_of_noun(word) is not none))
}

fn before_of(name: Str) -> Str { name.cut_text(" of ").0 }

// The last word that Nell knows decides, so a pirate ship is a ship.
fn kind_of(name: Str) -> Kind {
  last_known_kind(before_of(name)) else last_known_kind(name) else :mystery
}

fn last_known_kind(phrase: Str) -> Kind? {
  phrase.words().filter_map(word => kind_of_noun(word)).last()
}

fn kind_of_noun(noun: Str) -> Kind? { Kind.all.first_where(kind => kind.nouns.words().has(noun)) }

expect Role("pirate ship").kind == :vessel
expect Role("captain of the ship").kind == :person
expect Role("captain quack").kind == :person
expect Role("tax return").kind == :mystery
expect Role("queen of hearts").noun() == "queen"
expect Role("bar of gold").kind == :treasure
