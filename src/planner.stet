// Samples each step's cost and pass rate, and puts the steps in order.
//
// The join is ranked like a filter: it has a cost, and it rejects the spots that no plant takes. If
// the steps are independent, sorting them by cost per spot rejected gives the least expected cost.
import random
import ./cache { Batch, Cache, points_traced }
import ./executor { Order }
import ./join { PlantIndex }
import ./query { Filter, Query }
import ./shade { Shade }
import ./spots { SpotId, SpotTable }

// Fixed, so that a plan can be repeated.
const sample_seed = 1

pub type PerThousand = Int where 1 <= it <= 1000

pub data Estimate {
  cost: Size,  // Comparisons and box tests, for each spot.
  rejects: PerThousand,
}

pub data Ranked { filter: Filter, estimate: Estimate }

pub type Plan {
  pub readonly before_join: List<Ranked>,
  pub readonly join: Estimate,
  pub readonly after_join: List<Ranked>,
  pub readonly sample_size: Size,
}
  // The steps are in order of cost per spot rejected.
  claim is_in_order(@before_join) and is_in_order(@after_join)
  claim every it in @before_join { may_precede(it.estimate, @join) }
  claim every it in @after_join { may_precede(@join, it.estimate) }

// a.cost / a.rejects <= b.cost / b.rejects
spec fn may_precede(a: Estimate, b: Estimate) -> Bool { a.cost * b.rejects <= b.cost * a.rejects }

spec fn is_in_order(steps: [Ranked]) -> Bool {
  every i in 1..steps.size { may_precede(steps[i - 1].estimate, steps[i].estimate) }
}

// The expected cost of a thousand spots, if `second` only sees those that `first` passes.
spec fn cost_of_both(first: Estimate, second: Estimate) -> Int {
  1000 * first.cost + (1000 - first.rejects) * second.cost
}

fn Estimate.is_better_than(self, other: Estimate) -> Bool {
  // The better step is the one that's cheaper to run first.
  claim result == (cost_of_both(self, other) < cost_of_both(other, self))

  i128(@cost) * other.rejects < i128(other.cost) * @rejects
}

// The shade of the sampled spots stays in the cache, so the search doesn't trace them again.
pub fn plan<E>(
  query: Query,
  index: PlantIndex,
  edit cache: Cache,
  save: nonblocking fn(Batch) fails E,
) -> Plan {
  proved require cache.is_ready(), index.soils == cache.spots.soils
  claim if succeeds { result.order().covers(query) }
  claim if succeeds { result.join.cost == 1 }

  // Shade is costed from what's known once the sample has been taken.
  claim if succeeds {
    every it in result.before_join + result.after_join {
      if it.filter is :shade {
        it.estimate.cost == due_cost(sample_of(cache.spots), cache.known)
      }
    }
  }

  claim cache.follows(old cache)
  claim if succeeds {
    cache.is_ready() and cache.traced == old cache.traced + points_traced()
  }

  sample = sample_of(cache.spots)
  var filters = List<Ranked>()
  for done, filter in Filter.all {
    invariant every it in Filter.all[..done] {
      if query.has(it) { filters.any(step => step.filter == it) }
    }

    invariant every it in filters {
      if it.filter is :shade {
        done == Filter.all.size and it.estimate.cost == due_cost(sample, cache.known)
      }
    }

    invariant cache.follows(old cache) and cache.is_ready()
    invariant cache.traced == old cache.traced + points_traced()

    if not query.has(filter) { continue }
    var passed = copy sample
    executor.keep_passing(filter, query, edit passed, edit cache, save)

    cost = match filter {
      :soil => query.soils.size
      :slope => 1
      :shade => shade_cost(sample, cache)
    }

    filters.push(Ranked {
      filter,
      estimate: Estimate { cost, rejects: rate(sample.size - passed.size, sample.size) },
    })
  }

  var joined = copy sample
  executor.keep_joining(index, edit joined, cache.spots)

  // The join makes one comparison, with the steepest slope that the soil's plants take.
  join = Estimate { cost: 1, rejects: rate(sample.size - joined.size, sample.size) }
  arrange(filters, join, sample.size)
}

fn sample_of(spots: SpotTable) -> List<SpotId> {
  var rng = random.new(sample_seed)
  rng.sample(spots.ids(), sample_size(spots.size))
}

// The square root, rounded up, so that sampling is a small share of a large search.
fn sample_size(spots: Size) -> Size {
  if spots == 0 { 0 } else { (spots - 1).isqrt() + 1 }
}

// Counts one more rejection and one more pass than were seen. Otherwise a cheap filter that
// happened to pass the whole sample would seem useless, and go after the costliest one.
fn rate(rejected: Size, sampled: Size) -> PerThousand {
  (1000 * (rejected + 1)).ceil_div(sampled + 2)
}

fn mean(total: Size, count: Size) -> Size {
  if count == 0 { 0 } else { total.ceil_div(count) }
}

// A lookup, and a whole trace unless every spot has a result. If the cost fell as results were
// saved, a repeated search could move shade ahead of a step, and trace the spots that it rejects.
fn shade_cost(sample: [SpotId], cache: Cache) -> Size {
  claim result == due_cost(sample, cache.known)

  if cache.known.all(it => it is not none) { return 1 }
  1 + mean(sample.sum(at => cache.shade_of(at).box_tests), sample.size)
}

spec fn due_cost(sample: [SpotId], known: [Shade?]) -> Int {
  if not known.has(none) or sample.is_empty() { return 1 }
  1
    + sample
      .sum(at => if known.get(at) is some(some(shade)) { shade.box_tests } else { 0 })
      .ceil_div(sample.size)
}

// What one search saves can't change shade's cost for the next, while any spot is left to trace.
pub proof fn saving_keeps_the_cost(sample: [SpotId], earlier: [Shade?], later: [Shade?]) {
  require later.size == earlier.size, later.has(none)
  require every at in sample { at < earlier.size and earlier[at] is not none }
  require every at, it in earlier {
    if it is not none { later[at] == it }
  }

  claim due_cost(sample, later) == due_cost(sample, earlier)
}

// Filters that tie keep their order, and go before a join that they tie with.
fn arrange(filters: [Ranked], join: Estimate, sample_size: Size) -> Plan {
  claim every it in filters { result.before_join.has(it) or result.after_join.has(it) }
  claim every it in result.before_join + result.after_join { filters.has(it) }

  var before_join = List<Ranked>(), after_join = List<Ranked>()
  for it in filters {
    if join.is_better_than(it.estimate) {
      insert_in_order(edit after_join, it)
    } else {
      insert_in_order(edit before_join, it)
    }
  }

  Plan { before_join, join, after_join, sample_size }
}

fn insert_in_order(edit steps: List<Ranked>, step: Ranked) {
  proved require is_in_order(steps)
  claim is_in_order(steps)
  claim every it: Ranked { steps.has(it) == (it == step or (old steps).has(it)) }

  at = steps.find_where(it => step.estimate.is_better_than(it.estimate)) else steps.size
  steps.insert(at, step)
}

pub spec fn Plan.has_order(self, order: Order) -> Bool {
  has_filters(@before_join, order.before_join) and has_filters(@after_join, order.after_join)
}

pub spec fn has_filters(steps: [Ranked], filters: [Filter]) -> Bool {
  filters.size == steps.size and every at, it in steps { filters[at] == it.filter }
}

pub fn Plan.order(self) -> Order {
  claim @has_order(result)

  Order {
    before_join: @before_join.map(it => it.filter),
    after_join: @after_join.map(it => it.filter),
  }
}
