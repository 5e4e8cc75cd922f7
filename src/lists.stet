// What the queries need of a list, beyond the prelude.

// Drops the nones. A query that reads a history or a fix for each item writes
// `present(items.map(…))` in place of `items.filter_map(…)`, since the proofs in privacy.stet can
// follow `db` into a `map`, but not reliably into a `filter_map`.
pub fn present<T: Copy>(take items: List<T?>) -> List<T> { items.filter_map(it => it) }

expect present<Int>([1, none, 3]) == [1, 3]
