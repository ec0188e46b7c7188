// Why a search passes over no record that belongs in its results.

part of wand

spec fn matchers_of(steps: [Step]) -> [Size] { steps.map(step => step.matcher) }

spec fn bounds_of(steps: [Step]) -> [F32] { steps.map(step => step.bound) }

spec fn are_different(steps: [Step], size: Int) -> Bool {
  (every step in steps { step.matcher < size }) and every j in 0..steps.size {
    every i in 0..j { steps[i].matcher != steps[j].matcher }
  }
}

spec fn are_all_steps(steps: [Step], size: Int) -> Bool {
  steps.size == size and are_different(steps, size) and every at in 0..size {
    any step in steps { step.matcher == at }
  }
}

proof fn steps_are_an_order(steps: [Step], size: Int) {
  require are_different(steps, size), size >= 0
  claim is_order(matchers_of(steps), size)

  pigeonhole_in_range(steps, step => step.matcher, 0, size)
}

spec fn Search.is_like(self, other: Search) -> Bool {
  identical(@task, other.task) and identical(@truth, other.truth)
}

spec fn Search.is_for(self, best: Best) -> Bool {
  identical(best.truth, @truth) and identical(best.units, @units)
}

// Whether the search can go on from this record, unless that's where it stops.
spec fn Search.is_ready(self, start: Int, stop: Int, best: Best) -> Bool {
  @is_for(best)
    and best.next <= start <= stop <= @record_count
    and (start == stop or are_before(@matchers, start))
}

// Whether each record in a range that belongs in the results is being kept.
spec fn has_top(best: Best, start: Int, end: Int) -> Bool {
  every record in start..end {
    not is_top(best.truth, best.limit, record) or has_record(best.kept, record)
  }
}

spec fn is_part(candidates: [Candidate], best: Best, start: Int, end: Int) -> Bool {
  are_rated(candidates, best.truth, best.limit, best.units, start, end)
    and every record in start..end {
      not is_top(best.truth, best.limit, record) or has_record(candidates, record)
    }
}

spec fn is_bounded(each: Matcher, start: Int, end: Int) -> Bool {
  each.bound >= 0.0 and every record in start..end { each.column.score(record) <= each.bound }
}

proof fn total_is_bounded(columns: [Column], at: Int, start: Int, end: Int, sum: F64, bound: F64) {
  require 0 <= at < columns.size, sum >= 0.0, bound >= 0.0
  require every record in start..end {
    total_score(columns[..at], record) <= sum and columns[at].score(record) <= bound
  }

  claim sum + bound >= 0.0
    and every record in start..end { total_score(columns[..at + 1], record) <= sum + bound }

  prove identical(columns[..at + 1][..at], columns[..at])
  prove every record in start..end { total_score(columns[..at + 1], record) <= sum + bound } by {
    (earlier, own) = (total_score(columns[..at], record), columns[at].score(record))
    prove earlier + own <= sum + own
    prove sum + own <= sum + bound and sum <= sum + bound
  }
}

proof fn total_stays(columns: [Column], at: Int, start: Int, end: Int) {
  require 0 <= at < columns.size, every record in start..end { columns[at].count(record) == 0 }
  claim every record in start..end {
    identical(total_score(columns[..at + 1], record), total_score(columns[..at], record))
  }
}

spec fn scores_of(columns: [Column], record: Int) -> [F64] {
  columns.map(each => each.score(record))
}

spec fn estimates_of(task: Task, record: Int) -> [F32] {
  task.columns.map(each => each.estimate(task.units, record))
}

proof fn totals_agree(columns: [Column], record: Int) {
  decreases columns.size
  claim total_score(columns, record) == estimate.total(scores_of(columns, record))

  if columns.size > 0 {
    totals_agree(columns[..columns.size - 1], record)
    prove identical(
      scores_of(columns, record)[..columns.size - 1],
      scores_of(columns[..columns.size - 1], record),
    )
    (ours, theirs) = (
      total_score(columns[..columns.size - 1], record),
      estimate.total(scores_of(columns[..columns.size - 1], record)),
    )
    own = columns[columns.size - 1].score(record)
    prove ours + own == theirs + own
  }
}

proof fn sums_agree(task: Task, order: [Size], record: Int) {
  decreases order.size
  claim identical(
    task.add(0.0, order, record),
    estimate.sum_in_order(estimates_of(task, record), order),
  )

  if order.size > 0 { sums_agree(task, order[..order.size - 1], record) }
}

proof fn record_is_estimated(task: Task, record: Int) {
  require task.is_sound()
  claim task.units.are_estimates(estimates_of(task, record), scores_of(task.columns, record))
  claim total_score(task.columns, record) == estimate.total(scores_of(task.columns, record))

  totals_agree(task.columns, record)
  prove every each in task.columns {
    task.units.is_estimate(each.estimate(task.units, record), each.score(record))
  } by {
    column.estimates_are_safe(each, task.units)
  }
}

// Whether no candidate's estimate is more than the sum of these matchers'.
spec fn is_within(candidates: [Candidate], task: Task, order: [Size]) -> Bool {
  are_candidates(candidates, task.is_present) and every record: u32 {
    0.0 <= estimate_in(candidates, record) <= task.add(0.0, order, record)
  }
}

proof fn step_is_within(
  before: [Candidate],
  after: [Candidate],
  task: Task,
  order: [Size],
  next: Size,
  need: F32,
  range: (Int, Int)?,
) {
  require task.is_sound(), next < task.columns.size, is_within(before, task, order)
  require column.has_followed(before, after, task.columns[next], task.units, need, range)
  claim is_within(after, task, order + [next])

  prove every record: u32 {
    estimate_in(after, record) <= task.add(0.0, order + [next], record)
  } by {
    own = task.columns[next].estimate(task.units, record)
    estimate.sums_rise(estimate_in(before, record), task.add(0.0, order, record), own, own)
  }
}

proof fn allowed_are_fair(search: Search, all: [Candidate], order: [Size]) {
  spec task = search.task
  spec allowed = search.work.candidates

  require is_within(all, task, order),
    is_order(order, task.columns.size),
    are_candidates(allowed, task.is_present)
  require every record: u32 {
    filter.is_kept_if(all, allowed, record, search.filter.allows(task.columns, record))
  }

  claim every each in allowed { is_fair(each, search.truth, task.units) } by {
    record = each.record
    prove identical(estimate_in(allowed, record), each.estimate)
      and search.filter.allows(task.columns, record)
    column.adding_rises(task, 0.0, 0.0, order, record)
    prove is_found(task.columns, record) and order.size >= 1
    record_is_estimated(task, record)
    sums_agree(task, order, record)
    estimate.sum_is_fair(
      task.units,
      estimates_of(task, record),
      scores_of(task.columns, record),
      order,
      each.estimate,
    )
    unfold task.units.is_fair(each.estimate, estimate.total(scores_of(task.columns, record)))
    unfold task.units.is_fair(each.estimate, total_score(task.columns, record))
  }
}

// The records that are scored together. Only those that score as much as `level` are wanted.
spec data Stretch { task: Task, truth: List<F64?>, start: Int, end: Int, level: F64 }

spec fn Stretch.wants(self, record: Int) -> Bool {
  @start <= record < @end and score_in(@truth, record) is some(score) and score >= @level
}

spec fn Stretch.is_sound(self) -> Bool {
  @task.is_sound()
    and 0 <= @start < @end <= @truth.size == @task.is_present.size
    and @level >= 0.0
    and every record, entry in @truth {
      if entry is some(score) {
        is_found(@task.columns, record) and identical(score, total_score(@task.columns, record))
      }
    }
}

spec fn Search.is_in(self, stretch: Stretch, start: Int, end: Int, bar: F32) -> Bool {
  stretch.is_sound()
    and identical(stretch.task, @task)
    and identical(stretch.truth, @truth)
    and stretch.start == start
    and stretch.end == end
    and identical(bar, @units.bar(stretch.level))
}

spec fn Stretch.is_bound(self, at: Int, bound: F32) -> Bool {
  0 <= at < @task.columns.size and every record in @start..@end {
    bound >= @task.units.estimate(@task.columns[at].score(record))
  }
}

proof fn step_is_bounded(stretch: Stretch, at: Int, bound: F64) {
  require stretch.is_sound(), 0 <= at < stretch.task.columns.size
  require every record in stretch.start..stretch.end {
    stretch.task.columns[at].score(record) <= bound
  }

  claim stretch.is_bound(at, stretch.task.units.estimate(bound))

  prove every record in stretch.start..stretch.end {
    stretch.task.units.estimate(bound)
      >= stretch.task.units.estimate(stretch.task.columns[at].score(record))
  } by {
    estimate.estimates_rise(stretch.task.units, stretch.task.columns[at].score(record), bound)
  }
}

spec fn Stretch.are_some_steps(self, steps: [Step]) -> Bool {
  are_different(steps, @task.columns.size)
    and every step in steps { @is_bound(step.matcher, step.bound) }
}

// Whether a matcher has a step, or needs none.
spec fn Stretch.is_covered(self, steps: [Step], at: Int) -> Bool {
  0 <= at < @task.columns.size
    and (steps.any(step => step.matcher == at)
      or every record in @start..@end { @task.columns[at].count(record) == 0 })
}

spec fn Stretch.are_steps(self, steps: [Step]) -> Bool {
  @are_some_steps(steps) and every at in 0..@task.columns.size { @is_covered(steps, at) }
}

proof fn steps_are_shuffled(stretch: Stretch, before: [Step], after: [Step]) {
  require stretch.are_steps(before), is_permutation(after, before)
  claim stretch.are_steps(after)
}

// Whether each wanted record has one of the first few steps' phrases.
spec fn Stretch.has_leaders(self, steps: [Step], count: Int) -> Bool {
  0 <= count <= steps.size and every record: u32 {
    not @wants(record) or any step in steps[..count] {
      step.matcher < @task.columns.size and @task.columns[step.matcher].count(record) > 0
    }
  }
}

spec fn Search.are_words(self, from: Int, to: Int) -> Bool {
  every at in max(from, 0)..min(to, @steps.size) {
    @steps[at].matcher < @matchers.size and not @matchers[@steps[at].matcher].is_phrase()
  }
}

spec fn has_same_words(before: [Matcher], after: [Matcher]) -> Bool {
  after.size == before.size
    and every at, each in after { each.is_phrase() == before[at].is_phrase() }
}

spec fn Search.is_plan(self, stretch: Stretch, plan: Plan) -> Bool {
  plan.table_start <= plan.table_end <= plan.leaders
    and stretch.are_steps(@steps)
    and stretch.has_leaders(@steps, plan.leaders)
    and @are_words(plan.table_start, plan.table_end)
}

// What the margins give for a record that scores as much as `level`, after any of the steps.
proof fn wanted_has_enough(stretch: Stretch, steps: [Step], done: Int, record: Int, level: F64) {
  require stretch.is_sound(),
    stretch.are_steps(steps),
    stretch.wants(record),
    0 <= done <= steps.size
  require 0.0 <= level <= total_score(stretch.task.columns, record)

  spec task = stretch.task
  spec sum = task.add(0.0, matchers_of(steps[..done]), record)
  spec rest = estimate.rest_of(bounds_of(steps[done..]))
  spec bar = task.units.bar(level)
  claim sum >= bar - rest and (sum > 0.0 or rest >= bar) and (done < steps.size or sum >= bar)

  (order, scores) = (matchers_of(steps), scores_of(task.columns, record))
  steps_are_an_order(steps, task.columns.size)
  record_is_estimated(task, record)
  prove order[..done] == matchers_of(steps[..done])
  sums_agree(task, order[..done], record)
  prove every at, step in steps { order[at] == step.matcher }
  prove every at, score in scores { score == 0.0 or order.any(each => each == at) } by {
    prove stretch.is_covered(steps, at)
  }

  prove order.size >= 1
  estimate.sum_is_enough(
    task.units,
    estimates_of(task, record),
    scores,
    order,
    done,
    bounds_of(steps[done..]),
    level,
  )
}

proof fn leaders_are_enough(stretch: Stretch, steps: [Step], count: Int) {
  require stretch.is_sound(), stretch.are_steps(steps), 0 <= count <= steps.size
  require count == steps.size
    or estimate.rest_of(bounds_of(steps[count..])) < stretch.task.units.bar(stretch.level)
  claim stretch.has_leaders(steps, count)

  prove every record: u32 {
    not stretch.wants(record)
      or any step in steps[..count] { stretch.task.columns[step.matcher].count(record) > 0 }
  } by {
    if count < steps.size {
      wanted_has_enough(stretch, steps, count, record, stretch.level)
      column.adding_rises(stretch.task, 0.0, 0.0, matchers_of(steps[..count]), record)
    }
  }
}

spec fn has_rest(steps: [Step], at: Int, step: Step) -> Bool {
  0 <= at < steps.size
    and identical(step, Step { ..steps[at], rest: estimate.rest_of(bounds_of(steps[at + 1..])) })
}

// Whether a wanted record has what each step asks of it.
spec fn Stretch.are_needs_met(self, steps: [Step], bar: F32) -> Bool {
  are_different(steps, @task.columns.size) and every at, step in steps {
    every record: u32 {
      not @wants(record) or @task.add(0.0, matchers_of(steps[..at + 1]), record) >= bar - step.rest
    }
  }
}

proof fn needs_are_met(stretch: Stretch, before: [Step], steps: [Step], bar: F32) {
  require stretch.is_sound(),
    stretch.are_steps(before),
    identical(bar, stretch.task.units.bar(stretch.level))
  require steps.size == before.size, every at, step in steps { has_rest(before, at, step) }
  claim stretch.are_steps(steps) and stretch.are_needs_met(steps, bar)
  claim every count in 0..=steps.size {
    not stretch.has_leaders(before, count) or stretch.has_leaders(steps, count)
  }

  prove every at, step in steps {
    every record: u32 {
      not stretch.wants(record)
        or stretch.task.add(0.0, matchers_of(steps[..at + 1]), record) >= bar - step.rest
    }
  } by {
    prove matchers_of(steps[..at + 1]) == matchers_of(before[..at + 1])
    wanted_has_enough(stretch, before, at + 1, record, stretch.level)
  }
}

// Whether each wanted record has all of its estimates from these matchers.
spec fn Stretch.is_scored(self, candidates: [Candidate], order: [Size]) -> Bool {
  is_within(candidates, @task, order)
    and (every record: u32 {
      @start <= record < @end or estimate_in(candidates, record) == 0.0
    })
    and every record: u32 {
      not @wants(record) or estimate_in(candidates, record) == @task.add(0.0, order, record)
    }
}

// Whether the matchers of the steps from `next` on have passed over none of the stretch.
spec fn Stretch.are_placed(self, matchers: [Matcher], steps: [Step], next: Int) -> Bool {
  are_before(matchers, @end) and every at in max(next, 0)..steps.size {
    steps[at].matcher < matchers.size and matchers[steps[at].matcher].is_before(@start)
  }
}

spec fn Search.has_led(self, stretch: Stretch, done: Int) -> Bool {
  0 <= done <= @steps.size
    and stretch.is_scored(@work.candidates, matchers_of(@steps[..done]))
    and stretch.are_placed(@matchers, @steps, done)
}

proof fn step_is_scored(
  stretch: Stretch,
  before: [Candidate],
  after: [Candidate],
  steps: [Step],
  at: Int,
  bar: F32,
  range: (Int, Int)?,
) {
  spec task = stretch.task

  require stretch.is_sound(), stretch.are_needs_met(steps, bar), 0 <= at < steps.size
  require stretch.is_scored(before, matchers_of(steps[..at]))
  require column.has_followed(
    before,
    after,
    task.columns[steps[at].matcher],
    task.units,
    bar - steps[at].rest,
    range,
  )
  require range == (stretch.start, stretch.end)
    or (range is none and any count in 0..=at { stretch.has_leaders(steps, count) })

  claim stretch.is_scored(after, matchers_of(steps[..at + 1]))

  (order, next) = (matchers_of(steps[..at]), steps[at].matcher)
  prove matchers_of(steps[..at + 1]) == order + [next] and (order + [next])[..order.size] == order
  step_is_within(before, after, task, order, next, bar - steps[at].rest, range)
  column.estimates_are_safe(task.columns[next], task.units)
  prove every record: u32 {
    not stretch.wants(record) or estimate_in(after, record) == task.add(0.0, order + [next], record)
  } by {
    (was, sum, own) = (
      estimate_in(before, record),
      task.add(0.0, order, record),
      task.columns[next].estimate(task.units, record),
    )
    estimate.sums_rise(sum, was, own, own)
    column.adding_rises(task, 0.0, 0.0, order, record)
  }
}

proof fn adding_joins(task: Task, first: [Size], second: [Size], record: Int) {
  decreases second.size
  claim identical(
    task.add(task.add(0.0, first, record), second, record),
    task.add(0.0, first + second, record),
  )

  if second.size > 0 { adding_joins(task, first, second[..second.size - 1], record) }
}

proof fn table_is_scored(
  stretch: Stretch,
  before: [Candidate],
  after: [Candidate],
  steps: [Step],
  from: Int,
  to: Int,
  bar: F32,
) {
  spec task = stretch.task

  require stretch.is_sound(), stretch.are_needs_met(steps, bar), 0 <= from < to <= steps.size
  require stretch.is_scored(before, matchers_of(steps[..from]))
  require stretches.has_led(
    before,
    after,
    task,
    matchers_of(steps[from..to]),
    bar - steps[to - 1].rest,
    stretch.start,
    stretch.end,
  )

  claim stretch.is_scored(after, matchers_of(steps[..to]))

  (order, leaders) = (matchers_of(steps[..from]), matchers_of(steps[from..to]))
  prove matchers_of(steps[..to]) == order + leaders
  prove every record: u32 {
    sum = task.add(0.0, order + leaders, record)
    0.0 <= estimate_in(after, record) <= sum
      and (not stretch.wants(record) or estimate_in(after, record) == sum)
  } by {
    (was, earlier) = (estimate_in(before, record), task.add(0.0, order, record))
    adding_joins(task, order, leaders, record)
    column.adding_rises(task, was, earlier, leaders, record)
    if stretch.wants(record) { column.adding_rises(task, earlier, was, leaders, record) }
  }
}

// Whether these are matches in the stretch, with every wanted one under its whole estimate.
spec fn Stretch.are_found(self, candidates: [Candidate]) -> Bool {
  estimate.are_in_order(candidates)
    and (every each in candidates {
      @start <= each.record < @end and is_fair(each, @truth, @task.units)
    })
    and every record: u32 {
      if @wants(record) and score_in(@truth, record) is some(score) {
        estimate_in(candidates, record) > 0.0
          and @task.units.is_full(estimate_in(candidates, record), score)
      }
    }
}

proof fn wanted_are_found(search: Search, stretch: Stretch, all: [Candidate], leaders: Int) {
  spec task = stretch.task
  spec steps = search.steps
  spec allowed = search.work.candidates

  require stretch.is_sound(), identical(task, search.task), identical(stretch.truth, search.truth)
  require stretch.are_steps(steps),
    stretch.has_leaders(steps, leaders),
    stretch.is_scored(all, matchers_of(steps))
  require are_candidates(allowed, task.is_present),
    every each in allowed { is_fair(each, search.truth, task.units) }
  require every record: u32 {
    filter.is_kept_if(all, allowed, record, search.filter.allows(task.columns, record))
  }

  claim stretch.are_found(allowed)

  prove every record: u32 {
    not stretch.wants(record)
      or (estimate_in(allowed, record) > 0.0
        and task.units.is_full(estimate_in(allowed, record), total_score(task.columns, record)))
  } by {
    column.adding_rises(task, 0.0, 0.0, matchers_of(steps), record)
    unfold task.units.is_full(estimate_in(allowed, record), total_score(task.columns, record))
    prove every lower: F64 {
      if 0.0 <= lower <= total_score(task.columns, record) {
        task.units.bar(lower) <= estimate_in(allowed, record)
      }
    } by {
      wanted_has_enough(stretch, steps, steps.size, record, lower)
    }
  }
}

proof fn candidates_are_rated(stretch: Stretch, candidates: [Candidate], limit: Int) {
  require stretch.is_sound(),
    stretch.are_found(candidates),
    best.is_level(stretch.level, stretch.truth, limit)
  claim are_rated(candidates, stretch.truth, limit, stretch.task.units, stretch.start, stretch.end)
  claim every record in stretch.start..stretch.end {
    not is_top(stretch.truth, limit, record) or has_record(candidates, record)
  }
}
