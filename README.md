# ranked_search
An in-memory full-text index over a program's own records, ranked by BM25. SPEC.md describes it.
