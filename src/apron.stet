// The gates and depots, and how long it takes to get from each to the others.
import graph
import ./sheet { Mistake, Row }

pub type PlaceId = index of Apron.places

pub type Apron { places: List<Text>, minutes: List<List<Int>> }

pub fn Apron.find(self, name: Str) -> PlaceId? { @places.find(name).map(at => PlaceId(at)) }

// Returns the place that a cell of another file names.
pub fn Apron.place_in(self, row: Row, column: Str) -> PlaceId {
  name = row.name(column)
  @find(name) else fail row.mistake("the {column} {name} isn't in travel.csv")
}

pub fn Apron.name(self, place: PlaceId) -> Str { @places[place] }

pub fn Apron.travel(self, from: PlaceId, to: PlaceId) -> Int { @minutes[Int(from)][Int(to)] }

// The minutes of `travel`, for claims. It's none for a place that isn't on this apron.
pub spec fn Apron.trip(self, from: PlaceId, to: PlaceId) -> Int? {
  (try @minutes.get(Int(from))).get(Int(to))
}

pub fn Apron.longest_trip(self) -> Int { @minutes.filter_map(row => row.max()).max() else 0 }

// A row gives the time in both directions, unless the way back has a row of its own. A pair with no
// row takes the quickest route through other places.
pub fn parse(text: Str) -> Apron {
  var places = List<Text>(), listed = Map<(Int, Int), u32>()
  for row in sheet.rows("travel.csv", text, ["from", "to", "minutes"]) {
    from = position_or_add(edit places, row.name("from"))
    to = position_or_add(edit places, row.name("to"))
    minutes = row.minutes("minutes")
    if from == to and minutes != 0 { fail row.mistake("a place is 0 minutes from itself") }
    if listed.has((from, to)) {
      fail row.mistake("the trip from {places[from]} to {places[to]} is listed twice")
    }

    listed[(from, to)] = u32(minutes)
  }

  for (from, to), minutes in copy listed {
    if not listed.has((to, from)) { listed[(to, from)] = minutes }
  }

  Apron { minutes: all_trips(places, listed), places }
}

fn position_or_add(edit places: List<Text>, name: Str) -> Int {
  if places.find(name) is some(at) { return at }
  places.push(name)
  places.size - 1
}

fn all_trips(places: [Text], listed: Map<(Int, Int), u32>) -> List<List<Int>> {
  roads = graph.Network.from_edges(places.size, listed.keys()) else panic("roads join known places")
  costs = listed.values()
  var trips = List<List<Int>>()
  for from in 0..places.size {
    routes = roads.shortest_paths([from], costs)
    var row = List<Int>()
    for to in 0..places.size {
      quickest = routes.cost(to) else {
        message = "there's no route from {places[from]} to {places[to]}"
        fail Mistake { file: "travel.csv", line: none, message }
      }

      row.push(if listed.get((from, to)) is some(minutes) { Int(minutes) } else { quickest })
    }

    trips.push(row)
  }

  trips
}
