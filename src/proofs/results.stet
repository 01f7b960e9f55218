// Builds a whole outcome from some consistent results, to prove that one exists. It starts with
// every stage finishing in the order that it was entered, and makes each result happen by a swap.
part of results

// An outcome in which the first `count` results happen.
spec fn outcome_for(stages: [Stage], results: [Finish], count: Int) -> [[Int]] {
  if not 0 < count <= results.size { return as_entered(stages) }
  finish = results[count - 1]
  with_result(outcome_for(stages, results, count - 1), finish.place, finish.entrant)
}

proof fn outcome_has_results(stages: [Stage], results: [Finish], count: Int) {
  require fit_bracket(stages, results) and 0 <= count <= results.size
  decreases count

  claim is_outcome(stages, outcome_for(stages, results, count))
  claim happen_in(results[..count], outcome_for(stages, results, count))

  if count == 0 { return }
  outcome_has_results(stages, results, count - 1)
}
