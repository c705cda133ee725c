// Values that the tests of several modules use.
import random
import ./city { City, CityFile, Leg, Place }
import ./clock { Time }
import ./routes { Load, Stop }
import ./state { State }

// Places along one street, a minute apart.
pub fn street_file() -> CityFile {
  CityFile {
    places: ["a", "b", "c", "d", "e", "f", "g", "h"],
    seconds: List.filled_by(8, from => List.filled_by(8, to => Leg(60 * (from - to).abs()))),
  }
}

pub fn street() -> City {
  City(street_file()) catch _ { panic("the table is square") }
}

pub fn state_in(city: City) -> State {
  var state = State {}
  state.set_city(Frozen.of(city))
  state
}

pub fn stop(place: Place, load: Load, by: Time, ready_at: Time? = none) -> Stop {
  Stop { place, load, by, ready_at }
}

// Half of these are none. The others are from `earliest` to just after the deadline.
pub fn draw_ready_at(edit rng: random.Rng, earliest: Time, deadline: Time) -> Time? {
  if rng.below(2) == 0 { none } else { Time(earliest + rng.below(deadline - earliest + 2)) }
}
