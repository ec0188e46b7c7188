# Notes

## Open questions about the spec
- **Which tie comes first?** SPEC.md only asks for the same order as scoring everything. The record
  that was put earlier wins, and a replaced record counts as put when it was replaced.
- **Does a field of weight 0 match?** It does, and adds nothing to the score. So a record can be
  found with a score of 0.
- **How do weights enter BM25?** Each field is scored by itself, and the weighted scores are added.
  The other common choice, BM25F, would weigh the counts before they saturate.

## Rules that must always hold
1. A search gives me the same top results as scoring every record would, with the same scores and
   the same order among ties.
2. A good record is never skipped, however much the collection has changed since I added it.
3. Once I've deleted or replaced a record, searches answer as though it had never been added.
4. A phrase matches only consecutive tokens within one field.
5. A call that's refused leaves my index as it was.
6. An index whose records keep changing doesn't keep growing.
