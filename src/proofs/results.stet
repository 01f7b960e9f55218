// Builds a whole outcome from some consistent results, to prove that one exists. It starts with
// every stage finishing in the order that it was entered, and makes each result happen by a swap.
part of results

spec fn with_entrant_at(order: [Int], rank: Int, entrant: Int) -> [Int] {
  claim result.size == order.size
  claim if 0 <= rank < order.size {
    every at in 0..order.size { result[at] == swapped(order[at], order[rank], entrant) }
  }

  displaced = order.get(rank) else return order
  order.map(each => swapped(each, displaced, entrant))
}

spec fn swapped(value: Int, a: Int, b: Int) -> Int {
  if value == a { b } else if value == b { a } else { value }
}

// An outcome in which the first `count` results happen.
spec fn outcome_for(stages: [Stage], results: [Finish], count: Int) -> [[Int]] {
  if not 0 < count <= results.size {
    return stages.map(stage => range_list(0, stage.entrants.size))
  }

  before = outcome_for(stages, results, count - 1)
  finish = results[count - 1]
  order = before.get(finish.place.stage) else return before
  before.with_item_at(finish.place.stage, with_entrant_at(order, finish.place.rank, finish.entrant))
}

proof fn outcome_has_results(stages: [Stage], results: [Finish], count: Int) {
  require fit_bracket(stages, results) and 0 <= count <= results.size
  decreases count

  claim is_outcome(stages, outcome_for(stages, results, count))
  claim happen_in(results[..count], outcome_for(stages, results, count))

  if count == 0 { return }
  outcome_has_results(stages, results, count - 1)
}
