// A search's account of its plan and its work.
import unicode
import ./executor { Passed }
import ./planner { Estimate, Plan, Ranked }
import ./search { Answer }

type Tenths = Decimal(1)

// `pairs` is the number of rows that the search prints, or would on its own.
pub fn account(answer: Answer, pairs: Size) -> Text {
  (found, left_out) = (answer.outcome.matches.size, answer.outcome.left_out.size)
  avoided = answer.reused + answer.not_needed

  var lines: List<Text> = [
    "Plan, from a sample of {answer.plan.sample_size.with_noun("spot", "spots")}:",
    steps_table(answer),
  ]
  if left_out > 0 {
    lines.push("Inside a building, so left out: {left_out.with_commas()}")
  }

  lines += [
    "Matches: {pairs.with_commas()}, at {found.with_commas()} of {answer.spots.with_commas()} spots",
    "Shade traced: {answer.traced.with_commas()} ({answer.traced_for_sample.with_commas()} for the sample), which a plain scan would do in {answer.box_tests.with_commas()} box tests",
    "Shade avoided: {avoided.with_commas()} ({answer.reused.with_commas()} reused, {answer.not_needed.with_commas()} not needed)",
  ]
  lines.join("\n")
}

data Step {
  name: Text,
  estimate: Estimate?,  // The plants' shade always comes last, so it has none.
  passed: Int,
}

fn steps_of(plan: Plan, passed: Passed) -> List<Step> {
  plan.before_join.map(it => filter_step(it, passed))
    + [Step { name: "join to plants", estimate: plan.join, passed: passed.join }]
    + plan.after_join.map(it => filter_step(it, passed))
    + [Step { name: "plants' shade", estimate: none, passed: passed.plants_shade }]
}

fn filter_step(it: Ranked, passed: Passed) -> Step {
  Step { name: it.filter.name, estimate: it.estimate, passed: passed.filters.get(it.filter) else 0 }
}

fn steps_table(answer: Answer) -> Text {
  var rows: List<List<Text>> = [
    ["step", "cost", "passes", "cost/rejection", "spots in", "spots out"],
  ]
  var reached = answer.spots
  for step in steps_of(answer.plan, answer.outcome.passed) {
    rows.push(
      [step.name]
        + estimate_cells(step.estimate)
        + [reached.with_commas(), step.passed.with_commas()]
    )
    reached = step.passed
  }

  unicode.format_table(rows, [:left, :right, :right, :right, :right, :right])
}

fn estimate_cells(given: Estimate?) -> List<Text> {
  estimate = given else return ["", "", ""]
  per_rejection = Tenths(estimate.cost * 1000).div(estimate.rejects, :half_up)
  [
    estimate.cost.with_commas(),
    "{Tenths.units(1000 - estimate.rejects)}%",
    per_rejection.text().with_commas(),
  ]
}
