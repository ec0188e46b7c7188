// Block-max WAND. It goes through the records in order. The lists' ceilings give a pivot, which is
// the first record that could beat the worst score being kept. The blocks' bounds then say whether
// anything in the stretch from there could. If so, that stretch's records are scored together.

part proofs/wand

import parallel
import ./best { Best, Scored, are_rated, has_record, is_fair }
import ./column { Column, Task, are_candidates, estimate_in, is_found, total_score }
import ./estimate { Candidate, Units, is_order }
import ./filter { Filter, are_before, are_over }
import ./matcher { Matcher, are_for }
import ./postings { no_record }
import ./ranks { are_best, is_top, score_in }
import ./stretch as stretches { Work, are_zeros }

// A stretch is sized for its leaders to have about this many postings. The first ones are shorter,
// since the threshold rises fastest then.
const most_postings = 8192
const first_budget = 16  // For each result that's wanted.
const growth = 4

// How many postings the sample has, for each result that's wanted.
const sample_per_result = 6

// Once the threshold has had time to rise, a search that has this many postings still to read
// splits the rest of its records into parts, for several cores. A phrase's postings count several
// times over.
const least_to_split = 40_000
const settled = 1500
const part_count = 4
const phrase_weight = 10

// What things cost, in about a tenth of a nanosecond.
const sparse_posting_cost = 25
const dense_place_cost = 6
const probe_cost = 60
const merge_cost = 60
const table_cost = 8

// Once the other matchers' bounds are below this share of the bar, few candidates get as far as
// them.
const rest_share: F32 = 0.6

// `visited` counts the leaders' places that weren't skipped.
pub data Ranking { best: List<Scored>, visited: Int }

// `rest` is the sum of the bounds of the steps after this one.
type Step { matcher: Size, size: Int, bound: F32, rest: F32 = 0.0 }

// The first `leaders` steps find a stretch's candidates, and the rest only add to them. The leaders
// from `table_start` to just before `table_end` share a table, and the others take turns.
type Plan { leaders: Size, table_start: Size = 0, table_end: Size = 0 }

type Search {
  matchers: List<Matcher>,
  filter: Filter,
  units: Units,
  record_count: Int,  // This includes the removed ones that still have a number.
  order: List<Step>,  // Their bounds are the ceilings. The highest for their size come first.
  steps: List<Step> = [],
  budget: Int = 0,  // How many postings the next stretch's leaders should have.
  queue: List<(Int, F64)> = [],
  table_leaders: List<Size> = [],
  work: Work = Work {},

  task: ProofOnly<Task>,
  truth: ProofOnly<List<F64?>>,
}
  claim are_for(@matchers, @task) and identical(@units, @task.units) and are_zeros(@work.sums)
  claim @record_count == @task.is_present.size == @truth.size
    and are_over(@filter.excluded, @task.is_present)
  claim is_truth(@truth, @task.columns, @filter) and are_all_steps(@order, @matchers.size)

// Whether this is what scoring every record gives.
pub spec fn is_truth(truth: [F64?], columns: [Column], filter: Filter) -> Bool {
  every record, entry in truth {
    identical(
      entry,
      if is_found(columns, record) and filter.allows(columns, record) {
        some(total_score(columns, record))
      } else {
        none
      },
    )
  }
}

pub spec fn stand_for(matchers: [Matcher], columns: [Column]) -> Bool {
  matchers.size == columns.size
    and every at, each in matchers { identical(each.column, columns[at]) and each.is_before(0) }
}

// What proofs know of a search before it starts.
pub spec data Goal { columns: List<Column>, is_present: List<Bool>, truth: List<F64?> }

pub spec fn Goal.is_for(self, matchers: [Matcher], filter: Filter, record_count: Int) -> Bool {
  stand_for(matchers, @columns)
    and are_over(matchers, @is_present)
    and are_over(filter.excluded, @is_present)
    and record_count == @is_present.size == @truth.size
    and record_count <= no_record
    and is_truth(@truth, @columns, filter)
}

// Ranks the records that the filter allows. Their scores are added in the order of the matchers.
internal fn rank(
  take matchers: List<Matcher>,
  take filter: Filter,
  record_count: Int,
  limit: Size,
  goal: ProofOnly<Goal>,
) -> Ranking {
  proved require goal.is_for(matchers, filter, record_count)
  claim are_best(result.best, goal.truth, limit)

  var search = Search.new(matchers, filter, record_count, goal)
  var best = Best.new(limit, search.units, search.truth)
  postings = search.order.sum(step => step.size)
  if limit < record_count and postings > 2 * sample_per_result * limit {
    search.sample(sample_per_result * limit)
    best.expect_at_least(search.work.candidates)
  }

  search.budget = min(limit, most_postings)
    * if best.bar() > 0.0 { first_budget } else { 2 * sample_per_result }
  var start = 0
  while start < record_count {
    invariant identical(search.truth, goal.truth)
      and best.limit == limit
      and search.is_ready(start, record_count, best)
    invariant has_top(best, 0, start)

    if search.is_worth_splitting(start, best.bar()) {
      search.finish_in_parts(start, edit best)
      start = record_count
    } else {
      start = search.advance(start, record_count, edit best)
    }
  }

  best.finish()
  Ranking { best: best.in_order(search.true_scores(best)), visited: search.work.visited }
}

fn Search.new(
  take scored: List<Matcher>,
  take filter: Filter,
  record_count: Int,
  _goal: ProofOnly<Goal>,
) -> Search {
  proved require _goal.is_for(scored, filter, record_count)
  claim identical(result.truth, _goal.truth)
    and are_before(result.matchers, 0)
    and result.work.candidates.is_empty()

  var matchers = scored, order = List<Step>(), highest = 0.0
  for at, each in matchers {
    invariant highest >= 0.0 and every i in 0..at { matchers[i].scorer.scale <= highest }

    each.prefetch()
    highest = max(highest, each.scorer.scale)
  }

  units = Units.new(highest, matchers.size)
  for at, edit each in matchers {
    invariant order.size == at and every i, step in order { step.matcher == i }
    invariant every i, other in matchers {
      if i < at {
        other.is_for(_goal.columns[i], units) and other.is_before(0)
      } else {
        identical(other, (old scored)[i])
      }
    }

    each.prepare(units)
    order.push(Step { matcher: at, size: each.size(), bound: units.estimate(each.ceiling) })
  }

  prove are_all_steps(order, matchers.size)
  order.sort_with((a, b) => a.bound * F32(b.size) > b.bound * F32(a.size))
  task: ProofOnly<Task> =
    proof_only(Task { columns: _goal.columns, is_present: _goal.is_present, units })
  prove every at, each in matchers { identical(each.column, task.columns[at]) }
  Search { matchers, filter, units, record_count, order, task, truth: proof_only(_goal.truth) }
}

// Deals with the records up to the next pivot and with a stretch from there, as far as `stop`.
// Returns the record to go on from.
fn Search.advance(edit self, from: Int, stop: Int, edit best: Best) -> Int {
  proved require from < stop and @is_ready(from, stop, best)
  claim from < result and @is_like(old self) and @is_ready(result, stop, best)
  claim best.has_top_of(old best, old best.kept) and has_top(best, from, result)

  threshold = best.threshold()
  pivot = @pivot(from, threshold)
  start = @filter.skip(edit @matchers, pivot, @task)
  prove every record in from..start { not is_top(@truth, best.limit, record) }
  if start >= stop { return stop }

  span = @record_count * @budget / max(1, @leading(best.bar()))
  end = if stop - start < span + span / 2 { stop } else { start + max(1, span) }
  if @bound(start, end) > threshold {
    bar = best.bar()
    stretch: ProofOnly<Stretch> =
      proof_only(Stretch { task: @task, truth: @truth, start, end, level: best.level() })
    @score_stretch(start, end, bar, stretch)
    proof candidates_are_rated(stretch, @work.candidates, best.limit)
    if best.offer(@work.candidates) { best.break_ties(@true_scores(best)) }
  } else {
    prove every record in start..end { not is_top(@truth, best.limit, record) }
  }

  @budget = min(growth * @budget, most_postings)
  end
}

fn Search.is_worth_splitting(self, start: Int, bar: F32) -> Bool {
  weight = if @matchers.any(each => each.is_phrase()) { phrase_weight } else { 1 }
  @work.visited * weight >= settled
    and F64(@leading(bar) * weight) * F64(@record_count - start)
      >= F64(least_to_split) * F64(@record_count)
}

fn Search.finish_in_parts(edit self, start: Int, edit best: Best) {
  proved require start < @record_count and @is_ready(start, @record_count, best)
  claim @is_like(old self)
    and best.has_top_of(old best, old best.kept)
    and has_top(best, start, @record_count)

  work = replace(edit @work, Work {})
  size = (@record_count - start).ceil_div(part_count)
  parts = parallel.filled_by(part_count, number => @search_part(start + number * size, size, best))

  @work = work
  for number, (candidates, visited) in parts {
    invariant best.next <= start + number * size and has_top(best, start, start + number * size)

    prove is_part(candidates, best, start + number * size, start + number * size + size)
    if best.offer(candidates) { best.break_ties(@true_scores(best)) }
    @work.visited += visited
  }
}

// Each part goes on from the same best records, and gives back those of its own that it would keep,
// and how many places it read.
fn Search.search_part(self, first: Int, size: Int, best: Best) -> (List<Candidate>, Int) {
  proved require size >= 0 and first >= best.next and @is_for(best) and are_before(@matchers, first)
  claim is_part(result.0, best, first, first + size)

  stop = min(first + size, @record_count)
  var part = copy self, own = copy best, next = first
  while next < stop {
    invariant part.is_like(self)
      and part.is_for(own)
      and own.limit == best.limit
      and has_top(own, first, next)
    invariant first <= next
      and own.next <= next
      and (next == first >= stop or part.is_ready(next, stop, own))

    next = part.advance(next, stop, edit own)
  }

  (own.kept.filter(each => each.record >= first), part.work.visited)
}

// Makes candidates of a few records of the most promising matchers, with only those matchers'
// estimates. They give the search a threshold to start from.
fn Search.sample(edit self, wanted: Size) {
  proved require are_before(@matchers, 0) and @work.candidates.is_empty()
  claim @is_like(old self) and are_before(@matchers, 0) and estimate.are_in_order(@work.candidates)
  claim every each in @work.candidates { is_fair(each, @truth, @units) }

  spec var sampled = List<Size>()
  for done, step in @order {
    invariant sampled == matchers_of(@order[..done])
      and is_order(sampled, @matchers.size)
      and is_within(@work.candidates, @task, sampled)
    invariant are_for(@matchers, @task) and are_before(@matchers, 0) and are_zeros(@work.sums)

    edit leader = @matchers[step.matcher]
    end = (@record_count * min(wanted, step.size) / step.size).clamp(0, @record_count)
    spec before = @work.candidates
    @work.lead(edit leader, 0, end, 0.0)
    leader.rewind()
    proof step_is_within(before, @work.candidates, @task, sampled, step.matcher, 0.0, (0, end))
    spec sampled = sampled + [step.matcher]
    prove is_order(sampled, @matchers.size)
    if @work.visited >= wanted { break }
  }

  spec all = @work.candidates
  @filter.apply(@matchers, edit @work.candidates, edit @work.sightings, @task)
  proof allowed_are_fair(self, all, sampled)
}

// The first record from `start` on that enough matchers may have for it to beat the threshold, or
// no_record.
//
// The guess allows for rounding, so it's always confirmed. But the confirmation needs no such
// allowance, as it adds the ceilings in the same order as a score, and it's what the proof rests
// on.
fn Search.pivot(edit self, start: Int, threshold: F64) -> Int {
  proved require are_before(@matchers, start) and 0 <= start <= no_record
  claim start <= result <= no_record and identical(self, Search { ..old self, queue: @queue })
  claim every record in start..result {
    not is_found(@task.columns, record) or not (total_score(@task.columns, record) > threshold)
  }

  guess = min(@likely_pivot(start, threshold), no_record)
  if guess <= start { return start }
  var sum = 0.0, is_any = false
  for at, each in @matchers {
    // The sum bounds what the matchers so far add to any record that would be passed over.
    invariant sum >= 0.0
      and every record in start..guess { total_score(@task.columns[..at], record) <= sum }
    invariant is_any or every i in 0..at {
      every record in start..guess { @task.columns[i].count(record) == 0 }
    }

    proof matcher.has_none_before(each, start)
    if each.record >= guess {
      proof total_stays(@task.columns, at, start, guess)
      continue
    }

    proof total_is_bounded(@task.columns, at, start, guess, sum, each.ceiling)
    (sum, is_any) = (sum + each.ceiling, true)
  }

  prove identical(@task.columns[..@matchers.size], @task.columns)
  if is_any and sum > threshold { start } else { guess }
}

fn Search.likely_pivot(edit self, start: Int, threshold: F64) -> Int {
  claim identical(self, Search { ..old self, queue: @queue })

  var sum = 0.0
  @queue.clear()
  for each in @matchers {
    if each.record <= start {
      sum += each.ceiling
    } else {
      @queue.push((each.record, each.ceiling))
    }
  }

  behind = @matchers.size - @queue.size
  if behind > 0 and in_any_order(sum, behind) > threshold { return start }
  @queue.sort_with((a, b) => a.0 < b.0)
  for at, (record, ceiling) in @queue {
    sum += ceiling
    if in_any_order(sum, behind + at + 1) > threshold { return record }
  }

  no_record
}

// How many postings the leaders have, over all records.
fn Search.leading(self, bar: F32) -> Int {
  var postings = @order[..count_leaders(@order, bar)].sum(step => step.size)
  for range in @filter.required { postings = min(postings, @size_of(range)) }
  postings
}

fn Search.size_of(self, range: filter.Required) -> Int {
  @matchers[range.from..range.to].sum(each => each.size())
}

// How many of the first steps it takes to leave the others unable to reach the bar.
fn count_leaders(steps: [Step], bar: F32) -> Size {
  claim result == steps.size
    or (result < steps.size and estimate.rest_of(bounds_of(steps[result..])) < bar)

  var count = steps.size, rest: F32 = 0.0
  while count > 0 and rest + steps[count - 1].bound < bar {
    invariant count <= steps.size and identical(rest, estimate.rest_of(bounds_of(steps[count..])))
    invariant count == steps.size or rest < bar

    rest += steps[count - 1].bound
    count -= 1
  }

  count
}

// Bounds each matcher's score in a stretch, and returns a bound on the total. It's added up in the
// same order as a score, so a stretch whose records could only tie is skipped.
fn Search.bound(edit self, start: Int, end: Int) -> F64 {
  proved require are_before(@matchers, start) and 0 <= start and end <= no_record
  claim identical(self, Search { ..old self, matchers: @matchers }) and are_before(@matchers, start)
  claim every each in @matchers { is_bounded(each, start, end) }
  claim every record in start..end { total_score(@task.columns, record) <= result }

  var sum = 0.0
  for at in 0..@matchers.size {
    invariant sum >= 0.0
      and every record in start..end { total_score(@task.columns[..at], record) <= sum }

    @matchers[at].bound_stretch(start, end)
    proof total_is_bounded(@task.columns, at, start, end, sum, @matchers[at].bound)
    sum += @matchers[at].bound
  }

  sum
}

// Leaves the stretch's allowed records that reach the bar as the candidates.
fn Search.score_stretch(edit self, start: Int, end: Int, bar: F32, stretch: ProofOnly<Stretch>) {
  proved require @is_in(stretch, start, end, bar) and are_before(@matchers, start)
  proved require every each in @matchers { is_bounded(each, start, end) }
  claim @is_like(old self) and are_before(@matchers, end) and stretch.are_found(@work.candidates)

  Plan { leaders, table_start, table_end } = @make_steps(end, bar, stretch)
  @work.candidates.clear()
  @lead_in_turn(0, table_start, start, end, bar, stretch)
  if table_start < table_end {
    @lead_by_table(table_start, table_end, start, end, bar, stretch)
  }

  @lead_in_turn(table_end, leaders, start, end, bar, stretch)
  for at in leaders..@steps.size {
    invariant stretch.is_scored(@work.candidates, matchers_of(@steps[..at]))
      and are_zeros(@work.sums)

    spec before = @work.candidates
    @work.follow(@matchers[@steps[at].matcher], bar - @steps[at].rest)
    proof step_is_scored(stretch, before, @work.candidates, @steps, at, bar, none)
  }

  spec all = @work.candidates
  @filter.apply(@matchers, edit @work.candidates, edit @work.sightings, @task)
  proof steps_are_an_order(@steps, @matchers.size)
  proof allowed_are_fair(self, all, matchers_of(@steps))
  proof wanted_are_found(self, stretch, all, leaders)
}

// Sets `steps` to the matchers that may have a record before `end`, in the order that they're to
// be used, and returns the plan for them.
inline fn Search.make_steps(edit self, end: Int, bar: F32, stretch: ProofOnly<Stretch>) -> Plan {
  proved require @is_in(stretch, stretch.start, end, bar) and are_before(@matchers, stretch.start)
  proved require every each in @matchers { is_bounded(each, stretch.start, end) }
  claim identical(self, Search { ..old self, steps: @steps })
    and @is_plan(stretch, result)
    and stretch.are_needs_met(@steps, bar)

  @steps.clear()
  for done, step in @order {
    invariant stretch.are_some_steps(@steps) and every each in @steps {
      any i in 0..done { @order[i].matcher == each.matcher }
    }

    invariant every i in 0..done { stretch.is_covered(@steps, @order[i].matcher) }

    each = @matchers[step.matcher]
    proof step_is_bounded(stretch, step.matcher, each.bound)
    if each.record < end {
      @steps.push(Step { ..step, bound: @units.estimate(each.bound) })
    }
  }

  plan = @plan(bar, stretch)
  spec planned = @steps
  @steps[plan.leaders..].sort_with((a, b) => a.bound > b.bound)

  proof steps_are_shuffled(stretch, planned, @steps)

  spec sorted = @steps
  add_up_rests(edit @steps)
  proof needs_are_met(stretch, sorted, @steps, bar)
  plan
}

inline fn add_up_rests(edit steps: [Step]) {
  claim every at, step in steps { has_rest(old steps, at, step) }

  var rest: F32 = 0.0
  for at in reverse 0..steps.size {
    invariant identical(rest, estimate.rest_of(bounds_of((old steps)[at..])))

    steps[at].rest = rest
    rest += steps[at].bound
  }
}

// Has a range of the steps lead, one after another.
inline fn Search.lead_in_turn(
  edit self,
  from: Size,
  to: Size,
  start: Int,
  end: Int,
  bar: F32,
  _stretch: ProofOnly<Stretch>,
) {
  proved require @is_in(_stretch, start, end, bar)
    and _stretch.are_needs_met(@steps, bar)
    and from <= to <= @steps.size
  proved require @has_led(_stretch, from)
  claim @is_like(old self)
    and identical(@steps, old @steps)
    and @has_led(_stretch, to)
    and has_same_words(old @matchers, @matchers)

  for at in from..to {
    invariant are_for(@matchers, @task)
      and are_zeros(@work.sums)
      and has_same_words(old @matchers, @matchers)
    invariant _stretch.is_scored(@work.candidates, matchers_of(@steps[..at]))
      and _stretch.are_placed(@matchers, @steps, at)

    spec before = @work.candidates
    @work.lead(edit @matchers[@steps[at].matcher], start, end, bar - @steps[at].rest)
    proof step_is_scored(_stretch, before, @work.candidates, @steps, at, bar, (start, end))
  }
}

inline fn Search.lead_by_table(
  edit self,
  from: Size,
  to: Size,
  start: Int,
  end: Int,
  bar: F32,
  _stretch: ProofOnly<Stretch>,
) {
  proved require @is_in(_stretch, start, end, bar)
    and _stretch.are_needs_met(@steps, bar)
    and from < to <= @steps.size
  proved require @has_led(_stretch, from) and @are_words(from, to)
  claim @is_like(old self) and identical(@steps, old @steps) and @has_led(_stretch, to)

  @table_leaders.clear()
  for at in from..to {
    invariant @table_leaders == matchers_of(@steps[from..at])

    @table_leaders.push(@steps[at].matcher)
  }

  prove every at, leader in @table_leaders { leader == @steps[from + at].matcher }
  proof steps_are_an_order(@steps[from..to], @matchers.size)
  prove every each in @work.candidates {
    estimate_in(@work.candidates, each.record) > 0.0 and start <= each.record < end
  }

  @work.lead_together(edit @matchers, @table_leaders, start, end, bar - @steps[to - 1].rest, @task)
  prove every at in to..@steps.size {
    identical(@matchers[@steps[at].matcher], (old @matchers)[@steps[at].matcher])
  }

  proof table_is_scored(_stretch, old @work.candidates, @work.candidates, @steps, from, to, bar)
}

// Chooses the leaders and how they're to be read, and puts them first in `steps`. So long as there
// are enough leaders, this only affects the time taken.
fn Search.plan(edit self, bar: F32, stretch: ProofOnly<Stretch>) -> Plan {
  proved require @is_in(stretch, stretch.start, stretch.end, bar) and stretch.are_steps(@steps)
  claim identical(self, Search { ..old self, steps: @steps }) and @is_plan(stretch, result)

  needed = count_leaders(@steps, bar)
  proof leaders_are_enough(stretch, @steps, needed)
  postings = @steps[..needed].sum(step => step.size)
  if @plan_by_required(postings, bar, stretch) is some(plan) { return plan }

  // Only words can share the table, so the phrases go before them.
  phrases = move_first(edit @steps, needed, step => @matchers[step.matcher].is_phrase())
  proof steps_are_shuffled(stretch, old @steps, @steps)
  prove stretch.has_leaders(@steps, needed) and @are_words(phrases, needed)
  if @is_merging_cheaper(@steps[phrases..needed]) { return Plan { leaders: needed } }
  @plan_by_table(phrases, needed, postings, bar, stretch)
}

// Every result has each required phrase, so the rarest one's matchers can lead alone. They do if
// they have fewer postings than the usual leaders.
inline fn Search.plan_by_required(
  edit self,
  postings: Int,
  _bar: F32,
  _stretch: ProofOnly<Stretch>,
) -> Plan? {
  proved require @is_in(_stretch, _stretch.start, _stretch.end, _bar) and _stretch.are_steps(@steps)
  claim identical(self, Search { ..old self, steps: @steps })
  claim if result is some(plan) { @is_plan(_stretch, plan) } else { identical(@steps, old @steps) }

  range = try @filter.required.min_by(each => @size_of(each))
  if @size_of(range) >= postings { return none }
  leaders = move_first(edit @steps, @steps.size, step => range.from <= step.matcher < range.to)
  proof steps_are_shuffled(_stretch, old @steps, @steps)
  prove every record: u32 {
    not _stretch.wants(record) or range.is_met(@task.columns, record)
  }

  Plan { leaders }
}

// Whether these words would take less time to lead in turn than to share the table.
inline fn Search.is_merging_cheaper(self, words: [Step]) -> Bool {
  words.sum(step => step.size) * merge_cost * (@steps.size - 1)
    < max(@record_count, stretches.table_size) * table_cost
}

// Gives the table the words among the `needed` leaders, which have `postings` in all. Another word
// joins them, though it needn't lead, if reading it whole is likely to be quicker than probing it.
inline fn Search.plan_by_table(
  edit self,
  table_start: Size,
  needed: Size,
  postings: Int,
  bar: F32,
  _stretch: ProofOnly<Stretch>,
) -> Plan {
  proved require @is_plan(_stretch, Plan { leaders: needed, table_start, table_end: needed })
  claim identical(self, Search { ..old self, steps: @steps }) and @is_plan(_stretch, result)

  var leaders = needed, rest = @steps[needed..].sum(step => step.bound)
  for at in needed..@steps.size {
    invariant needed <= leaders <= at
      and @steps.size == old @steps.size
      and @is_plan(_stretch, Plan { leaders, table_start, table_end: leaders })

    step = @steps[at]
    matcher = @matchers[step.matcher]
    if rest < bar * rest_share { break }
    cost = if matcher.is_dense() {
      @record_count * dense_place_cost
    } else {
      step.size * sparse_posting_cost
    }

    if matcher.is_phrase() or cost > postings * probe_cost { continue }
    @steps.swap(leaders, at)
    leaders += 1
    rest -= step.bound
  }

  var table_end = leaders
  if leaders == needed and @matchers[@steps[leaders - 1].matcher].is_dense() { table_end -= 1 }
  if table_end - table_start < 2 {
    Plan { leaders }
  } else {
    Plan { leaders, table_start, table_end }
  }
}

// Moves the chosen steps before `end` to the front, in the order that they're in, and returns how
// many.
fn move_first(edit steps: [Step], end: Size, is_chosen: fn(Step) -> Bool) -> Size {
  require end <= steps.size
  claim result <= end
    and is_permutation(steps, old steps)
    and is_permutation(steps[..end], (old steps)[..end])
  claim every at in result..end { not is_chosen(steps[at]) }

  (chosen, others) =
    (steps[..end].filter(step => is_chosen(step)), steps[..end].filter(step => not is_chosen(step)))
  steps[..end].copy_from(chosen + others)
  prove identical(steps, steps[..end] + steps[end..])
    and identical(old steps, (old steps)[..end] + steps[end..])
  chosen.size
}

// Scores the records that are being kept.
fn Search.true_scores(edit self, best: Best) -> List<F64> {
  proved require @is_for(best)
  claim best.are_true(result) and identical(self, Search {
    ..old self,
    work: Work { ..old @work, sightings: @work.sightings },
  })

  var scores = List.filled(best.kept.size, 0.0)
  for done, each in @matchers {
    invariant every slot, score in scores {
      identical(score, total_score(@task.columns[..done], best.kept[slot].record))
    }

    each.find_among(best.kept, edit @work.sightings)
    spec before = scores
    for at, sighting in @work.sightings {
      invariant every slot, score in scores {
        is_done = any i in 0..at { @work.sightings[i].slot == slot }
        identical(
          score,
          if is_done {
            before[slot] + each.column.score(best.kept[slot].record)
          } else {
            before[slot]
          },
        )
      }

      scores[sighting.slot] += each.score(sighting)
    }
  }

  scores
}

// Given one sum of `count` numbers that aren't negative, returns a bound on their sum in any order.
//
// Ceilings are added in the queue's order and scores in the query's, so they can round differently.
// Each addition is off by at most half an epsilon. Two numbers have only one sum, and leaving that
// as it is lets short queries skip the records that would only tie.
fn in_any_order(sum: F64, count: Int) -> F64 {
  if count <= 2 { sum } else { sum * (1.0 + 2.0 * F64(count) * F64.epsilon()) }
}
