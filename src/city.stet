// The travel times that the operator supplies.
import json { Json }

pub type Place = Text where 1 <= it.size <= 64

// The time for one leg of a route, which is at most a week.
pub type Leg = Int where 0 <= it <= 604_800

// `seconds[i][j]` is the time from `places[i]` to `places[j]`. It needn't be the same both ways,
// and going by way of a third place may be quicker.
pub data CityFile is Json { places: List<Place>, seconds: List<List<Leg>> }

pub type City { positions: Map<Text, Size>, seconds: List<List<Leg>> }
  claim every row in @seconds { row.size == @seconds.size }
  claim every _, position in @positions { position < @seconds.size }

pub type BadCity = repeated_place | not_square

BadCity is Shown {
  fn text(self) -> LogLine {
    match self {
      :repeated_place => "the city lists a place twice"
      :not_square => "the city's `seconds` needs a row and a column for each place"
    }
  }
}

pub fn City.new(take file: CityFile) -> City {
  // The city has just the file's places, with the file's times between them.
  claim if succeeds {
    every place: Place { result.has(place) == (old file).places.has(place) }
  }

  claim if succeeds {
    every row, from in (old file).places {
      every column, to in (old file).places {
        result.travel(from, to) == (old file).seconds[row][column]
      }
    }
  }

  CityFile { places, seconds } = take file
  if seconds.size != places.size or seconds.any(row => row.size != places.size) {
    fail BadCity.not_square
  }

  var positions = Map<Text, Size>()
  for position, place in places {
    if positions.has(place) { fail BadCity.repeated_place }
    positions[place] = position
  }

  City { positions, seconds }
}

pub fn City.has(self, place: Str) -> Bool { @positions.has(place) }

// Returns none if either place isn't in the city.
pub fn City.travel(self, from: Str, to: Str) -> Leg? {
  @between(try @position(from), try @position(to))
}

// A search looks each place up once, and then calls `between` with the positions.
pub fn City.position(self, place: Str) -> Size? { @positions.get(place) }

pub fn City.between(self, from: Size, to: Size) -> Leg { @seconds[from][to] }

test "a row has the times from its place" {
  city = City(CityFile { places: ["hill", "quay"], seconds: [[0, 60], [300, 5]] })
  expect city.travel("hill", "quay") == 60
  expect city.travel("quay", "hill") == 300
  expect city.travel("quay", "quay") == 5
  expect city.travel("quay", "moon") is none
}

test "a table that doesn't match its places is refused" {
  expect City(CityFile { places: ["a", "b"], seconds: [[0, 1]] }) fails :not_square
  expect City(CityFile { places: ["a", "b"], seconds: [[0, 1], [1]] }) fails :not_square
  expect City(CityFile { places: ["a", "a"], seconds: [[0, 1], [1, 0]] }) fails :repeated_place
}
