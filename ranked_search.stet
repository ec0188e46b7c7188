// An in-memory full-text index over a program's own records, ranked by BM25.

pub module
