// Keeps the best few of the records that a search scores.

pub data Scored { record: u32, score: F64 }

// The worst of those that are kept is at the top of the heap.
pub type Best { limit: Size, kept: Heap<Scored> }

pub fn Best.new(limit: Size) -> Best { Best { limit, kept: Heap() } }

// The score that the next record has to exceed. Records are offered in order, so one that only
// equals it loses the tie.
pub fn Best.threshold(self) -> F64 {
  if @kept.size < @limit { return -F64.infinity() }
  @kept.peek()?.score else F64.infinity()
}

pub fn Best.offer(edit self, scored: Scored) {
  if @kept.size < @limit {
    @kept.push(scored, is_worse)
  } else if scored.score > @threshold() {
    @kept.replace_first(scored, is_worse)
  }
}

pub fn Best.in_order(take self) -> List<Scored> {
  var all = @kept.into_list()
  all.sort_with((a, b) => is_worse(b, a))
  all
}

fn is_worse(a: Scored, b: Scored) -> Bool {
  a.score < b.score or (a.score == b.score and a.record > b.record)
}
