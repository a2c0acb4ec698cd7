// A search's account of its plan and its work.
import unicode
import ./planner { Estimate, Ranked }
import ./search { Answer }

type Tenths = Decimal(1)

// `pairs` is the number of rows that the search prints, or would on its own.
pub fn account(answer: Answer, pairs: Size) -> Text {
  found = answer.outcome.matches
  avoided = answer.reused + answer.not_needed
  """
    Plan, from a sample of {answer.plan.sample_size.with_noun("spot", "spots")}:
    {steps_table(answer)}
    {left_out_line(answer.outcome.left_out.size)}Matches: {pairs.with_commas()}, at {found.size.with_commas()} of {answer.spots.with_commas()} spots
    Shade traced: {answer.traced.with_commas()} ({answer.traced_for_sample.with_commas()} for the sample), which a plain scan would do in {answer.box_tests.with_commas()} box tests
    Shade avoided: {avoided.with_commas()} ({answer.reused.with_commas()} reused, {answer.not_needed.with_commas()} not needed)
    """
}

fn left_out_line(spots: Size) -> Text {
  if spots == 0 { "" } else { "Inside a building, so left out: {spots.with_commas()}\n" }
}

data Step { name: Text, estimate: Estimate, passed: Int }

fn steps_table(answer: Answer) -> Text {
  steps = answer.plan.before_join.map(it => filter_step(it, answer))
    + [
      Step {
        name: "join to plants",
        estimate: answer.plan.join,
        passed: answer.outcome.passed.join,
      },
    ]
    + answer.plan.after_join.map(it => filter_step(it, answer))

  var rows: List<List<Text>> = [
    ["step", "cost", "passes", "cost/rejection", "spots in", "spots out"],
  ]
  var reached = answer.spots
  for step in steps {
    rows.push(
      [step.name]
        + estimate_cells(step.estimate)
        + [reached.with_commas(), step.passed.with_commas()]
    )
    reached = step.passed
  }

  rows.push([
    "plants' shade",
    "",
    "",
    "",
    reached.with_commas(),
    (answer.outcome.matches.size + answer.outcome.left_out.size).with_commas(),
  ])
  unicode.format_table(rows, [:left, :right, :right, :right, :right, :right])
}

fn filter_step(it: Ranked, answer: Answer) -> Step {
  Step {
    name: it.filter.name,
    estimate: it.estimate,
    passed: answer.outcome.passed.filters.get(it.filter) else 0,
  }
}

fn estimate_cells(estimate: Estimate) -> List<Text> {
  per_rejection = Tenths(estimate.cost * 1000).div(estimate.rejects, :half_up)
  [
    estimate.cost.with_commas(),
    "{Tenths.units(1000 - estimate.rejects)}%",
    per_rejection.text().with_commas(),
  ]
}
