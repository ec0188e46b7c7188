// Block-max WAND. It goes through the records in order. The lists' ceilings give a pivot, which is
// the first record that could beat the worst score being kept. The blocks' bounds then say whether
// anything in the stretch from there could. If so, that stretch's records are scored together.

import parallel
import ./best { Best, Scored }
import ./column
import ./estimate { Candidate, Units }
import ./filter { Filter }
import ./matcher { Matcher }
import ./postings { Hit, no_record }
import ./stretch { Work }

// A stretch is sized for its leaders to have about this many postings. The first ones are shorter,
// since the threshold rises fastest then.
const most_postings = 8192
const first_budget = 16  // For each result that's wanted.
const growth = 4

// How many postings the sample has, for each result that's wanted.
const sample_per_result = 6

// Once the threshold has had time to rise, a search that has this many postings still to read
// splits the rest of its records into parts, for several cores. A phrase's postings count several
// times over.
const least_to_split = 40_000
const settled = 1500
const part_count = 4
const phrase_weight = 10

// What things cost, in about a tenth of a nanosecond.
const sparse_posting_cost = 25
const dense_place_cost = 6
const probe_cost = 60
const merge_cost = 60
const table_cost = 8

// Once the other matchers' bounds are below this share of the bar, few candidates get as far as
// them.
const rest_share: F32 = 0.6

// `visited` counts the leaders' places that weren't skipped.
pub data Ranking { best: List<Scored>, visited: Int }

// `rest` is the sum of the bounds of the steps after this one.
type Step { matcher: Size, size: Int, bound: F32, rest: F32 = 0.0 }

type Search {
  matchers: List<Matcher>,
  filter: Filter,
  units: Units,
  record_count: Int,  // This includes the removed ones that still have a number.
  order: List<Step>,  // Their bounds are the ceilings. The highest for their size come first.
  steps: List<Step> = [],
  budget: Int = 0,  // How many postings the next stretch's leaders should have.
  queue: List<(Int, F64)> = [],
  table_leaders: List<Size> = [],
  work: Work = Work {},
}

// Ranks the records that the filter allows. Their scores are added in the order of the matchers.
pub fn rank(
  take matchers: List<Matcher>,
  take filter: Filter,
  record_count: Int,
  limit: Size,
) -> Ranking {
  var search = Search.new(matchers, filter, record_count)
  var best = Best.new(limit, search.units, proof_only([]))
  postings = search.order.sum(step => step.size)
  if limit < record_count and postings > 2 * sample_per_result * limit {
    search.sample(sample_per_result * limit)
    best.expect_at_least(search.work.candidates)
  }

  search.budget = min(limit, most_postings)
    * if best.bar() > 0.0 { first_budget } else { 2 * sample_per_result }
  var start = 0
  while start < record_count {
    if search.is_worth_splitting(start, best.bar()) {
      search.finish_in_parts(start, edit best)
      break
    }

    start = search.advance(start, record_count, edit best)
  }

  best.finish()
  found = best.in_order(true_scores(search.matchers, best.kept, edit search.work.hits))
  Ranking { best: found, visited: search.work.visited }
}

fn Search.new(take scored: List<Matcher>, take filter: Filter, record_count: Int) -> Search {
  var matchers = scored, order = List<Step>(), highest = 0.0
  for each in matchers {
    each.prefetch()
    highest = max(highest, each.scorer.scale)
  }

  units = Units.new(highest, matchers.size)
  for at, edit each in matchers {
    each.prepare(units)
    order.push(Step { matcher: at, size: each.size(), bound: units.estimate(each.ceiling) })
  }

  order.sort_with((a, b) => a.bound * F32(b.size) > b.bound * F32(a.size))
  Search { matchers, filter, units, record_count, order }
}

// Deals with the records up to the next pivot and with a stretch from there, as far as `stop`.
// Returns the record to go on from.
fn Search.advance(edit self, from: Int, stop: Int, edit best: Best) -> Int {
  threshold = best.threshold()
  start = @filter.skip(edit @matchers, @pivot(from, threshold))
  if start >= stop { return stop }

  span = @record_count * @budget / max(1, @leading(best.bar()))
  end = if stop - start < span + span / 2 { stop } else { start + max(1, span) }
  if @bound(start, end) > threshold {
    @score_stretch(start, end, best.bar())
    if best.offer(@work.candidates) {
      best.break_ties(true_scores(@matchers, best.kept, edit @work.hits))
    }
  }

  @budget = min(growth * @budget, most_postings)
  end
}

fn Search.is_worth_splitting(self, start: Int, bar: F32) -> Bool {
  weight = if @matchers.any(each => each.is_phrase()) { phrase_weight } else { 1 }
  @work.visited * weight >= settled
    and F64(@leading(bar) * weight) * F64(@record_count - start)
      >= F64(least_to_split) * F64(@record_count)
}

// Each part goes on from the same best records, and gives back those of its own that it would keep.
fn Search.finish_in_parts(edit self, start: Int, edit best: Best) {
  work = replace(edit @work, Work {})
  size = (@record_count - start).ceil_div(part_count)
  parts = parallel.filled_by(part_count, number => {
    (first, stop) = (start + number * size, min(start + (number + 1) * size, @record_count))
    var part = copy self, own = copy best, next = first
    while next < stop { next = part.advance(next, stop, edit own) }
    (own.kept.filter(each => each.record >= first), part.work.visited)
  })

  @work = work
  for (candidates, visited) in parts {
    if best.offer(candidates) {
      best.break_ties(true_scores(@matchers, best.kept, edit @work.hits))
    }

    @work.visited += visited
  }
}

// Makes candidates of a few records of the most promising matchers, with only those matchers'
// estimates. They give the search a threshold to start from.
fn Search.sample(edit self, wanted: Int) {
  for step in @order {
    edit leader = @matchers[step.matcher]
    @work.lead(edit leader, 0, @record_count * min(wanted, step.size) / step.size, 0.0)
    leader.rewind()
    if @work.visited >= wanted { break }
  }

  @filter.apply(@matchers, edit @work.candidates, edit @work.hits)
}

// The first record from `start` on that enough matchers may have for it to beat the threshold, or
// no_record.
fn Search.pivot(edit self, start: Int, threshold: F64) -> Int {
  var sum = 0.0
  @queue.clear()
  for each in @matchers {
    if each.record <= start {
      sum += each.ceiling
    } else {
      @queue.push((each.record, each.ceiling))
    }
  }

  behind = @matchers.size - @queue.size
  if behind > 0 and in_any_order(sum, behind) > threshold { return start }
  @queue.sort_with((a, b) => a.0 < b.0)
  for at, (record, ceiling) in @queue {
    sum += ceiling
    if in_any_order(sum, behind + at + 1) > threshold { return record }
  }

  no_record
}

// How many postings the leaders have, over all records.
fn Search.leading(self, bar: F32) -> Int {
  var postings = @order[..count_leaders(@order, bar)].sum(step => step.size)
  for range in @filter.required { postings = min(postings, @size_of(range)) }
  postings
}

fn Search.size_of(self, range: filter.Required) -> Int {
  @matchers[range.from..range.to].sum(each => each.size())
}

// How many of the first steps it takes to leave the others unable to reach the bar.
fn count_leaders(steps: [Step], bar: F32) -> Size {
  var count = steps.size, rest: F32 = 0.0
  while count > 0 and rest + steps[count - 1].bound < bar {
    rest += steps[count - 1].bound
    count -= 1
  }

  count
}

// Bounds each matcher's score in a stretch, and returns a bound on the total. It's added up in the
// same order as a score, so a stretch whose records could only tie is skipped.
fn Search.bound(edit self, start: Int, end: Int) -> F64 {
  var sum = 0.0
  for edit each in @matchers {
    each.bound_stretch(start, end)
    sum += each.bound
  }

  sum
}

// Leaves the stretch's allowed records that reach the bar as the candidates.
fn Search.score_stretch(edit self, start: Int, end: Int, bar: F32) {
  @steps.clear()
  for step in @order {
    matcher = @matchers[step.matcher]
    if matcher.record < end {
      @steps.push(Step { ..step, bound: @units.estimate(matcher.bound) })
    }
  }

  (table_start, table_end, leaders) = @plan(bar)
  @steps[leaders..].sort_with((a, b) => a.bound > b.bound)
  var rest: F32 = 0.0
  for edit step in reverse @steps {
    step.rest = rest
    rest += step.bound
  }

  @work.candidates.clear()
  for step in @steps[..table_start] {
    @work.lead(edit @matchers[step.matcher], start, end, bar - step.rest)
  }

  if table_start < table_end {
    @table_leaders.clear()
    for step in @steps[table_start..table_end] { @table_leaders.push(step.matcher) }
    @work.lead_together(
      edit @matchers,
      @table_leaders,
      start,
      end,
      bar - @steps[table_end - 1].rest,
      proof_only(column.Task { columns: [], is_present: [], units: @units }),
    )
  }

  for step in @steps[table_end..leaders] {
    @work.lead(edit @matchers[step.matcher], start, end, bar - step.rest)
  }

  for step in @steps[leaders..] { @work.follow(@matchers[step.matcher], bar - step.rest) }
  @filter.apply(@matchers, edit @work.candidates, edit @work.hits)
}

// Puts the leaders first in `steps`. Returns the range of those that are to share the table, and
// how many there are in all. This only affects the time taken.
fn Search.plan(edit self, bar: F32) -> (Size, Size, Size) {
  var count = count_leaders(@steps, bar)
  postings = @steps[..count].sum(step => step.size)

  // Every result has each required phrase, so the rarest one's matchers can lead alone.
  if @filter.required.min_by(range => @size_of(range)) is some(range)
      and @size_of(range) < postings {
    return (0, 0, move_first(edit @steps, step => range.from <= step.matcher < range.to))
  }

  phrases = move_first(edit @steps[..count], step => @matchers[step.matcher].is_phrase())
  words = @steps[phrases..count].sum(step => step.size)
  if words * merge_cost * (@steps.size - 1) < max(@record_count, stretch.table_size) * table_cost {
    return (0, 0, count)
  }

  // A word is read whole, though it needn't be, if that's likely to be quicker than probing it.
  var rest = @steps[count..].sum(step => step.bound)
  needed = count
  for at in needed..@steps.size {
    step = @steps[at]
    matcher = @matchers[step.matcher]
    if rest < bar * rest_share { break }
    cost = if matcher.is_dense() {
      @record_count * dense_place_cost
    } else {
      step.size * sparse_posting_cost
    }

    if matcher.is_phrase() or cost > postings * probe_cost { continue }
    @steps.swap(count, at)
    count += 1
    rest -= step.bound
  }

  var table_end = count
  if count == needed and @matchers[@steps[count - 1].matcher].is_dense() { table_end -= 1 }
  if table_end - phrases < 2 { (0, 0, count) } else { (phrases, table_end, count) }
}

// Moves the chosen steps to the front, in the order that they're in, and returns how many.
fn move_first(edit steps: [Step], is_chosen: fn(Step) -> Bool) -> Size {
  var count = 0
  for at in 0..steps.size {
    if not is_chosen(steps[at]) { continue }
    steps[count..at + 1].rotate_right(1)
    count += 1
  }

  count
}

fn true_scores(matchers: [Matcher], records: [Candidate], edit hits: List<Hit>) -> List<F64> {
  var scores = List.filled(records.size, 0.0)
  for each in matchers {
    each.find_among(records, edit hits)
    for hit in hits { scores[hit.slot] += each.score(hit) }
  }

  scores
}

// Given one sum of `count` numbers that aren't negative, returns a bound on their sum in any order.
//
// Ceilings are added in the queue's order and scores in the query's, so they can round differently.
// Each addition is off by at most half an epsilon. Two numbers have only one sum, and leaving that
// as it is lets short queries skip the records that would only tie.
fn in_any_order(sum: F64, count: Int) -> F64 {
  if count <= 2 { sum } else { sum * (1.0 + 2.0 * F64(count) * F64.epsilon()) }
}
