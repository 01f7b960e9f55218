// The fields, and how long it takes to walk between them.
import ./draft { Mistake, Name, Walk }
import ./names { Names }
import ./timing { Minutes }

pub type Field = Size

type Route = between(Field, Field) | any_other

pub type Venue { pub readonly fields: Names, walks: Map<Route, Minutes> }

fn route(one: Field, other: Field) -> Route { :between(min(one, other), max(one, other)) }

// Fails unless every two fields have a walking time, since a guess could hide a clash.
pub fn Venue.new(field_names: [Name], walks: [Walk]) -> Venue {
  var venue = Venue { fields: Names("field", field_names), walks: Map() }
  for walk in walks { venue.add_walk(walk) }

  for field, name in field_names {
    for earlier in 0..field {
      if venue.given_walk(earlier, field) is not none { continue }
      message = "there's no walking time between {field_names[earlier].text} and {name.text}"
      fail Mistake { line: name.line, message }
    }
  }

  venue
}

fn Venue.add_walk(edit self, walk: Walk) {
  line = walk.line
  var key = Route.any_other
  if walk.ends is some(ends) {
    one = @fields.number_of(ends.0, line)
    other = @fields.number_of(ends.1, line)
    if one == other {
      fail Mistake { line, message: "a walk needs two different fields" }
    }

    key = route(one, other)
  }

  if @walks.has(key) {
    fail Mistake { line, message: "this walk already has a time" }
  }

  @walks[key] = walk.minutes
}

fn Venue.given_walk(self, from: Field, to: Field) -> Minutes? {
  @walks.get(route(from, to)) else @walks.get(:any_other)
}

// The walk between two fields, in either direction, is their own if they have one.
pub spec fn walking_time(venue: Venue, one: Field, other: Field) -> Int {
  if one == other { return 0 }
  key: Route = if one < other { :between(one, other) } else { :between(other, one) }
  venue.walks.get(key) else venue.walks.get(:any_other) else 0
}

pub fn Venue.walk(self, from: Field, to: Field) -> Minutes {
  claim result == walking_time(self, from, to)

  if from == to { return 0 }
  @given_walk(from, to) else panic("a venue has a walk between every two fields")
}
