// Why the printer's moves and masks add up to each match's rows.
part of rows

// The digits in the two tables are only tested.

spec fn Short.bytes(self) -> [u8] {
  [u8.wrap(@word), u8.wrap(@word >> 8), u8.wrap(@word >> 16), u8.wrap(@word >> 24)][..@size]
}

spec fn number_text(units: Int) -> [u8] {
  opaque
  whole = units / 1000
  (if wholes.get(whole) is some(it) { it.bytes() } else { ",{whole}".bytes })
    + if fractions.get(units % 1000) is some(it) { it.bytes() } else { [] }
}

spec fn Span.within(self, bytes: [u8]) -> [u8] {
  if @start + @size <= bytes.size { bytes[@start..@start + @size] } else { [] }
}

spec fn is_cell_of(bytes: [u8], span: Span, text: Text) -> Bool {
  span.start + span.size <= bytes.size and span.within(bytes) == cell_of(text)
}

spec fn are_cells_of(bytes: [u8], spans: [Span], texts: [Text]) -> Bool {
  spans.size == texts.size and every at, text in texts { is_cell_of(bytes, spans[at], text) }
}

// The text now follows the first `at` bytes, which are as they were.
spec fn adds(now: [u8], before: [u8], at: Int, text: [u8], end: Int) -> Bool {
  now.size == before.size
    and 0 <= at
    and end == at + text.size <= now.size
    and now[..end] == before[..at] + text
}

// Those of the first so many candidates that suit such a spot.
spec fn chosen_of(candidates: Candidates, slope: Slope, hours: Hours, count: Int) -> [Plant] {
  opaque
  candidates.members[..max(min(count, candidates.members.size), 0)].filter(
    it => allows(it, slope, hours.units)
  )
}

spec fn listed(plants: [Plant], between: [u8]) -> [u8] {
  plants.flat_map(it => cell_of(it.name) + between)
}

// The mask has the run's suited candidates from `next` on.
spec fn are_left(
  mask: u64,
  candidates: Candidates,
  slope: Slope,
  hours: Hours,
  run: Int,
  next: Int,
) -> Bool {
  0 <= run * run_size <= next <= (run + 1) * run_size and every bit in 0..run_size {
    has_bit(mask, bit)
      == (run * run_size + bit >= next and candidates.is_suited(run * run_size + bit, slope, hours))
  }
}

proof fn chooses_one_more(candidates: Candidates, slope: Slope, hours: Hours, at: Int) {
  require 0 <= at
  claim chosen_of(candidates, slope, hours, at + 1)
    == chosen_of(candidates, slope, hours, at)
      + if candidates.is_suited(at, slope, hours) { [candidates.members[at]] } else { [] }
}

proof fn passes_over(candidates: Candidates, slope: Slope, hours: Hours, from: Int, to: Int) {
  require 0 <= from <= to, every at in from..to { not candidates.is_suited(at, slope, hours) }
  decreases to - from
  claim chosen_of(candidates, slope, hours, to) == chosen_of(candidates, slope, hours, from)

  if from < to { passes_over(candidates, slope, hours, from, to - 1) }
}

proof fn takes_first(
  mask: u64,
  candidates: Candidates,
  slope: Slope,
  hours: Hours,
  run: Int,
  next: Int,
  between: [u8],
) {
  spec place = run * run_size + masks.first_set_bit(mask)
  spec before = chosen_of(candidates, slope, hours, next)
  spec after = chosen_of(candidates, slope, hours, place + 1)

  require mask != 0, are_left(mask, candidates, slope, hours, run, next)

  claim are_left(masks.clear_first_set_bit(mask), candidates, slope, hours, run, place + 1)
  claim 0 <= place < candidates.members.size
    and after.size == before.size + 1
    and listed(after, between)
      == listed(before, between) + cell_of(candidates.members[place].name) + between

  prove every at in next..place { not candidates.is_suited(at, slope, hours) } by {
    prove not has_bit(mask, at - run * run_size)
  }

  passes_over(candidates, slope, hours, next, place)
  chooses_one_more(candidates, slope, hours, place)
}

proof fn none_are_left(candidates: Candidates, slope: Slope, hours: Hours, run: Int, next: Int) {
  require are_left(0, candidates, slope, hours, run, next)
  claim chosen_of(candidates, slope, hours, (run + 1) * run_size)
    == chosen_of(candidates, slope, hours, next)
}

proof fn all_are_chosen(
  candidates: Candidates,
  spot: Spot,
  hours: Hours,
  plants: [Plant],
  count: Int,
) {
  require candidates.are_for(spot.soil, plants), count >= candidates.members.size
  claim chosen_of(candidates, spot.slope, hours, count) == suited_plants(spot, hours, plants)

  unfold chosen_of(candidates, spot.slope, hours, count)
  filters_twice(
    plants,
    it => it.soils.names.has(spot.soil),
    it => allows(it, spot.slope, hours.units),
  )
}

proof fn filters_twice(plants: [Plant], f: fn(Plant) -> Bool, g: fn(Plant) -> Bool) {
  claim identical(plants.filter(f).filter(g), plants.filter(it => f(it) and g(it)))
}

proof fn rows_line_up(plants: [Plant], start: [u8], end: [u8]) {
  claim start + listed(plants, end + start)
    == plants.flat_map(it => start + cell_of(it.name) + end) + start

  if plants.size > 0 { rows_line_up(plants[..plants.size - 1], start, end) }
}

proof fn pieces_join(
  matches: [Match],
  done: Int,
  part: [Match],
  spots: SpotTable,
  plants: [Plant],
) {
  spec end = done + part.size

  require 0 <= done, end <= matches.size, part == matches[done..end]

  claim rows_of(matches[..end], spots, plants)
    == rows_of(matches[..done], spots, plants) + rows_of(part, spots, plants)
  claim row_count(matches[..end], spots, plants)
    == row_count(matches[..done], spots, plants) + row_count(part, spots, plants)

  flat_map_join(matches[..done], part, it => spot_rows(spots.entry(it.spot), it.hours, plants))
}
