// Works out which thing the player means.
import ./things { Thing }

pub type Muddle = no_name | unknown_name | ambiguous(Thing, Thing)

pub table real_thing(word: Str) -> Thing? {
  "sponge"                            => :sponge
  "duck" or "ducky" or "duckie"       => :duck
  "cup" or "beaker"                   => :cup
  "soap"                              => :soap
  "washcloth" or "cloth" or "flannel" => :washcloth
  "comb"                              => :comb
  "bottle" or "shampoo"               => :bottle
  "foam" or "bubbles" or "suds"       => :foam
  else                                => none
}

pub fn find(phrase: [Text]) -> Thing {
  if phrase.is_empty() { fail Muddle.no_name }
  only_one(phrase.filter_map(word => real_thing(word))) else fail Muddle.unknown_name
}

fn only_one(candidates: [Thing]) -> Thing? {
  first = try candidates.first()
  if candidates.first_where(each => each != first) is some(other) {
    fail Muddle.ambiguous(first, other)
  }

  first
}
