// The real things in the bathroom, and the states that they can be in.

// How a thing behaves in water.
pub type Build = absorbent | buoyant | hollow | dense | frothy

pub table Thing | build: Build | fits_in_cup: Bool {
  sponge        | :absorbent   | false
  duck          | :buoyant     | false
  cup           | :hollow      | false
  soap          | :dense       | true
  washcloth     | :absorbent   | true
  comb          | :dense       | true
  bottle        | :buoyant     | false
  foam          | :frothy      | true
}

// The chin and the head are the player's. A thing is stranded once the water has drained away.
pub type Place = edge | afloat | sunk | aboard(Thing) | floor | chin | head | stranded | gone

// A soggy cup is one that has water in it.
pub type Condition = sound | soggy | tipped | drooping | thin

pub data State { place: Place, condition: Condition = :sound }

pub table can_be(build: Build, place: Place) -> Bool {
  :buoyant or :frothy | :sunk          => false
  :dense              | :afloat        => false
  :frothy             | _              => true
  _                   | :chin or :gone => false
  _                   | _              => true
}

// Where a thing ends up when it's let go in the water.
pub fn Thing.place_in_water(self) -> Place {
  if @build is :dense { :sunk } else { :afloat }
}

// Neither carrier can ride on the other, so things never stack more than two high.
pub fn Thing.can_carry(self, rider: Thing) -> Bool {
  match self {
    :sponge => rider is not :sponge | :cup
    :cup => rider.fits_in_cup
    else => false
  }
}

claim every carrier: Thing {
  every rider: Thing {
    every third: Thing { not (carrier.can_carry(rider) and rider.can_carry(third)) }
  }
}

pub fn Place.is_in_water(self) -> Bool { self is :afloat | :sunk }

// Whether a carrier that's here keeps its riders.
pub fn Place.is_steady(self) -> Bool { self is :edge | :afloat | :stranded }
