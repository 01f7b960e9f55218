import ./refusals { refusal_by }

fn park(walks: [Walk]) -> Venue {
  Venue(["North", "South", "East"].map(text => Name { line: 1, text }), walks)
}

fn path(from: Str, to: Str, minutes: Minutes) -> Walk {
  Walk { line: 2, ends: (from, to), minutes }
}

const elsewhere = Walk { line: 3, ends: none, minutes: 12 }

fn refusal(walks: [Walk]) -> Text {
  refusal_by(() => { _ = park(walks) })
}

test "a walk takes as long both ways, and the general one covers the rest" {
  grounds = park([elsewhere, path("South", "North", 20)])
  expect grounds.walk(0, 1) == 20 and grounds.walk(1, 0) == 20
  expect grounds.walk(2, 0) == 12 and grounds.walk(2, 2) == 0
}

test "a walking time is never guessed" {
  two = [path("North", "South", 5), path("South", "East", 5)]
  expect refusal(two) == "1: there's no walking time between North and East"
  expect refusal(two + [path("East", "North", 9)]) == "accepted"
}

test "a walk that's repeated or goes nowhere is refused" {
  repeated = "this walk already has a time"
  expect refusal([path("North", "South", 5), path("South", "North", 6)]) == "2: {repeated}"
  expect refusal([elsewhere, elsewhere]) == "3: {repeated}"
  expect refusal([path("North", "north", 5)]) == "2: a walk needs two different fields"
  expect refusal([path("North", "West", 5)]) == `2: there's no field named "West"`
}
