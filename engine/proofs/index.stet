// Why the ids follow their records.

part of ranked_search

// Dropping the removed ids moves each of the others to its record's new number.
proof fn ranks_of_ids<Id: Key + Copy + Owned>(records: Corpus, ids: [Id?], end: Int) {
  require 0 <= end <= ids.size == records.is_present.size
  require every record, slot in ids { (slot is not none) == records.is_present[record] }

  spec kept = ids[..end].filter(id => id is not none)

  decreases end

  claim kept.size == records.rank_of(end)
  claim every record in 0..end {
    ids[record] is none
      or (records.rank_of(record) < kept.size
        and identical(kept[records.rank_of(record)], ids[record]))
  }

  claim every at in 0..kept.size {
    any record in 0..end { ids[record] is not none and records.rank_of(record) == at }
  }

  if end > 0 { ranks_of_ids(records, ids, end - 1) }
}

spec fn numbers_of<Id: Key + Copy + Owned>(index: Index<Id>, ids: [Id]) -> [u32] {
  ids.map(id => index.numbers.get(id) else 0)
}

// The corpus has the listed records, and each one's place in the list is its rank there.
proof fn records_are_listed<Id: Key + Copy + Owned>(index: Index<Id>, ids: [Id], all: Collection) {
  require index.lists(ids, all)

  spec numbers = numbers_of(index, ids)
  claim faithful.is_listed(index.corpus, all) and faithful.are_numbers(index.corpus, numbers)
  claim every at, id in ids {
    index.numbers.get(id) == numbers[at] and index.corpus.rank_of(numbers[at]) == at
  }

  prove every record, slot in index.ids {
    slot is none or any each in numbers { each == record }
  } by {
    if slot is some(id) { prove index.has(id) }
  }

  faithful.ranks_are_places(index.corpus, numbers)
}

proof fn hits_are_best<Id: Key + Copy + Owned>(
  index: Index<Id>,
  clauses: queries.Clauses,
  limit: Size,
  best: [Scored],
  hits: [Hit<Id>],
  ids: [Id],
  all: Collection,
) {
  spec truth = search.sought_by(clauses, index.corpus).truth(index.corpus, index.weights)

  require index.lists(ids, all), are_best(best, truth, limit), hits.size == best.size
  require every at, hit in hits {
    index.numbers.get(hit.id) == best[at].record and identical(hit.score, best[at].score)
  }

  claim ids.size == index.count() and are_best(placed(hits, ids), all.scores(clauses), limit)

  records_are_listed(index, ids, all)
  faithful.scores_are_faithful(index.corpus, all, clauses)
  prove every at, each in placed(hits, ids) {
    each.record < ids.size and ids[each.record] == hits[at].id
  }

  numbers = numbers_of(index, ids)
  ranks.best_are_renumbered(best, truth, placed(hits, ids), all.scores(clauses), numbers, limit)
}
