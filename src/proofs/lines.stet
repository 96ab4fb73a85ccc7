// Lemmas about lines that show the same expression.
part of lines

pub proof fn same_lines_have_one_hash(store: Store, a: Line, b: Line) {
  require a.is_in(store), b.is_in(store)
  claim if a.is_same(store, b) { a.hash(store) == b.hash(store) }

  terms.hashes_ignore_order(store, a.whole_kind(store), a.whole_parts(store), b.whole_parts(store))
}

pub proof fn same_lines_have_one_key(store: Store, a: Line, a_term: Term, b: Line, b_term: Term) {
  require a.is_in(store), a.is_term(store, a_term), b.is_in(store), b.is_term(store, b_term)
  claim a.is_same(store, b) == (store.key_of(a_term) == store.key_of(b_term))

  terms.keys_ignore_only_order(store, a_term, b_term)
}

pub proof fn line_is_kept(earlier: Store, later: Store, line: Line) {
  require later.extends(earlier), line.is_in(earlier)
  claim line.is_in(later) and line.hash(later) == line.hash(earlier)

  terms.likeness_is_kept(earlier, later, line.kind, line.slots[..line.count], [])
}

pub proof fn sameness_is_kept(earlier: Store, later: Store, a: Line, b: Line) {
  require later.extends(earlier), a.is_in(earlier), b.is_in(earlier)
  claim a.is_same(later, b) == a.is_same(earlier, b)

  terms.likeness_is_kept(
    earlier,
    later,
    a.whole_kind(earlier),
    a.whole_parts(earlier),
    b.whole_parts(earlier),
  )
}
