// Block-max WAND. It goes through the records in order. The lists' ceilings give a pivot, which is
// the first record that could beat the worst score being kept. The blocks' bounds then say whether
// anything in the stretch from there could. If so, that stretch's records are scored together.

import ./best { Best, Scored }
import ./filter { Filter }
import ./matcher { Matcher }
import ./postings { Hit, no_record }
import ./stretch { Step, Work }

// A stretch is sized for its leaders to have about this many postings. The first ones are shorter,
// since the threshold rises fastest then.
const most_postings = 2048

// With this many leaders, their scores are added in a table, which has this many rows at most.
const many_leaders = 6
const table_size = 4096

// `visited` counts the leaders' places that weren't skipped.
pub data Ranking { best: List<Scored>, visited: Int }

type Search {
  matchers: List<Matcher>,
  ceilings: List<F64>,
  order: List<Size>,  // The matchers that can score most for their size come first.
  filter: Filter,
  record_count: Int,  // This includes the removed ones that still have a number.
  steps: List<Step> = [],
  work: Work = Work {},
}

// Ranks the records that the filter allows. Their scores are added in the order of the matchers.
pub fn rank(
  take matchers: List<Matcher>,
  take filter: Filter,
  record_count: Int,
  limit: Size,
) -> Ranking {
  ceilings = matchers.map(each => each.ceiling())
  worth = List.filled_by(matchers.size, at => ceilings[at] / F64(matchers[at].size()))
  var order: List<Size> = List.filled_by(matchers.size, at => at)
  order.sort_with((a, b) => worth[a] > worth[b])

  var best = Best.new(limit, matchers.size)
  var search = Search { matchers, ceilings, order, filter, record_count }
  if limit < record_count {
    search.sample(limit)
    best.expect_at_least(search.work.candidates)
  }

  var start = 0
  var budget = if best.bar() > 0.0 { 16 * min(limit, 1024) } else { min(4 * limit, most_postings) }
  loop {
    threshold = best.threshold()
    start = search.filter.skip(edit search.matchers, search.pivot(start, threshold))
    if start >= record_count { break }

    end = min(start + search.span(best.bar(), budget), record_count)
    if search.bound(start, end) > threshold {
      search.score_stretch(start, end, best.bar())
      best.offer(
        search.work.candidates,
        (edit kept) => rescore(search.matchers, edit kept, edit search.work.hits),
      )
    }

    start = end
    budget = min(4 * budget, most_postings)
  }

  found = best.in_order((edit kept) => rescore(search.matchers, edit kept, edit search.work.hits))
  Ranking { best: found, visited: search.work.visited }
}

// Makes candidates of a few records of the most promising matchers, with only those matchers'
// scores. They give the search a threshold to start from.
fn Search.sample(edit self, limit: Size) {
  wanted = 4 * limit
  for at in @order {
    edit leader = @matchers[at]
    leader.seek(0)
    @work.lead(
      leader,
      min(@record_count * min(wanted, leader.size()) / leader.size(), @record_count),
      0.0,
    )
    if @work.visited >= wanted { break }
  }

  @filter.apply(@matchers, edit @work.candidates, edit @work.hits)
}

// The first record from `start` on that enough matchers may have for it to beat the threshold, or
// no_record.
fn Search.pivot(edit self, start: Int, threshold: F64) -> Int {
  for edit each in @matchers { each.seek(start) }
  var queue = List.filled_by(@matchers.size, at => (@matchers[at].record, @ceilings[at])), sum = 0.0
  queue.sort_with((a, b) => a.0 < b.0)
  for at, (record, ceiling) in queue {
    sum += ceiling
    if in_any_order(sum, at + 1) > threshold { return record }
  }

  no_record
}

// How many records a stretch should have for its leaders to have `budget` postings.
fn Search.span(edit self, bar: F64, budget: Int) -> Int {
  @steps.clear()
  for at in @order { @steps.push(Step { matcher: at, bound: @ceilings[at] }) }
  leaders = @steps[..@choose_leaders(bar)]
  postings = leaders.sum(step => @matchers[step.matcher].size())
  if leaders.size >= many_leaders {
    return (@record_count * 8 * budget / postings).clamp(1, table_size)
  }

  max(1, @record_count * budget / max(1, postings))
}

// Bounds each matcher's score in a stretch, and returns a bound on the total. It's added up in the
// same order as a score, so a stretch whose records could only tie is skipped.
fn Search.bound(edit self, start: Int, end: Int) -> F64 {
  for edit each in @matchers { each.seek(start) }
  bounds = List.filled_by(@matchers.size, at => @matchers[at].bound(end, @ceilings[at]))
  @steps.clear()
  for at in @order {
    if @matchers[at].record < end { @steps.push(Step { matcher: at, bound: bounds[at] }) }
  }

  bounds.sum()
}

// Puts the leaders first in `steps`, and returns how many there are. They're either the fewest that
// leave the others unable to reach the bar, or one required phrase's, whichever is less to read.
fn Search.choose_leaders(edit self, bar: F64) -> Size {
  var count = @steps.size, rest = 0.0
  while count > 0 and rest + @steps[count - 1].bound < bar {
    rest += @steps[count - 1].bound
    count -= 1
  }

  var postings = @steps[..count].sum(step => @matchers[step.matcher].size())
  for range in @filter.required {
    size = @matchers[range.from..range.to].sum(each => each.size())
    if size >= postings { continue }
    (postings, count) = (size, 0)
    for at in 0..@steps.size {
      if not (range.from <= @steps[at].matcher < range.to) { continue }
      @steps[count..at + 1].rotate_right(1)
      count += 1
    }
  }

  count
}

// Leaves the stretch's allowed records that reach the bar as the candidates.
fn Search.score_stretch(edit self, start: Int, end: Int, bar: F64) {
  count = @choose_leaders(bar)
  @steps[count..].sort_with((a, b) => a.bound > b.bound)
  var rest = 0.0
  for edit step in reverse @steps {
    step.rest = rest
    rest += step.bound
  }

  @work.candidates.clear()
  if count >= many_leaders and end - start <= table_size {
    @work.lead_together(@matchers, @steps[..count], start, end, bar - @steps[count - 1].rest)
  } else {
    for step in @steps[..count] { @work.lead(@matchers[step.matcher], end, bar - step.rest) }
  }

  for step in @steps[count..] { @work.follow(@matchers[step.matcher], bar - step.rest) }
  @filter.apply(@matchers, edit @work.candidates, edit @work.hits)
}

// Replaces estimates with true scores. Two numbers have only one sum, so that needs three.
fn rescore(matchers: [Matcher], edit records: [Scored], edit hits: List<Hit>) {
  if matchers.size <= 2 or records.is_empty() { return }
  for edit each in records { each.score = 0.0 }
  for each in matchers { each.add_scores(edit records, 0.0, edit hits) }
}

// Given one sum of `count` numbers that aren't negative, returns a bound on their sum in any order.
//
// Ceilings are added in the queue's order and scores in the query's, so they can round differently.
// Each addition is off by at most half an epsilon. Two numbers have only one sum, and leaving that
// as it is lets short queries skip the records that would only tie.
fn in_any_order(sum: F64, count: Int) -> F64 {
  if count <= 2 { sum } else { sum * (1.0 + 2.0 * F64(count) * F64.epsilon()) }
}
