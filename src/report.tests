import ./cache { Cache }
import ./samples { SmallQuery, SmallSite }
import ./shade { Scene }

// Reads one of a row's last five cells, which are numbers, counting from the right.
fn number(row: Str, from_right: Size) -> F64 {
  cell = row.words().list().reversed()[from_right]
  cell.replace(",", "").trim_suffix("%").to_float() else panic("it's a number")
}

test "the steps are shown in order of the cost per spot rejected that's shown" (
  small: SmallSite,
  asked: SmallQuery,
) {
  site = small.site()
  var cache = Cache.restore(none, Scene.of(site), site.spots)
  answer = search.run(site, asked.query(), edit cache, _ => {})
  table = steps_table(answer)
  rows = table.lines()
  steps = rows[1..rows.size - 1]

  for at, step in steps {
    (spots_out, spots_in, per_rejection) = (number(step, 0), number(step, 1), number(step, 2))
    (passes, cost) = (number(step, 3), number(step, 4))
    expect (per_rejection - cost / (1.0 - passes / 100.0)).abs() < 0.051
    expect spots_out <= spots_in
    if at > 0 { expect number(steps[at - 1], 2) <= per_rejection }
  }
}
