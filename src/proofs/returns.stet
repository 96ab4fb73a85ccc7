// Lemmas about the filter and the trail, and about what stays true as the store grows.
part of returns

// `after` is the filter once the last line has been added.
proof fn filter_hides_no_return(before: Seen, after: Seen, store: Store, shown: [Line]) {
  spec last = shown.size - 1

  require last >= 0, shown[last].is_in(store), after.has(shown[last].hash(store))
  require are_in_filter(before, store, shown[..last]), has_no_return(store, shown[..last])
  require every hash: u32 {
    if before.has(hash) { after.has(hash) }
  }

  claim are_in_filter(after, store, shown)
  claim before.has(shown[last].hash(store)) or has_no_return(store, shown)

  prove every earlier in 0..last {
    if shown[earlier].is_same(store, shown[last]) { before.has(shown[last].hash(store)) }
  } by {
    lines.same_lines_have_one_hash(store, shown[earlier], shown[last])
  }
}

// `term` is the next line's.
proof fn keys_tell_returns(
  keys: [u32],
  their_terms: [Term],
  store: Store,
  shown: [Line],
  term: Term,
) {
  spec next = keys.size

  require are_keys_of(keys, their_terms, store, shown), every line in shown { line.is_in(store) }
  require next < shown.size, shown[next].is_term(store, term)

  claim are_keys_of(keys + [store.key_of(term)], their_terms + [term], store, shown)
  claim every at in 0..next {
    shown[at].is_same(store, shown[next]) == (keys[at] == store.key_of(term))
  } by {
    lines.same_lines_have_one_key(store, shown[at], their_terms[at], shown[next], term)
  }
}

proof fn growing_keeps_filter(seen: Seen, earlier: Store, later: Store, shown: [Line]) {
  require later.extends(earlier), are_in_filter(seen, earlier, shown)
  claim are_in_filter(seen, later, shown)

  prove every line in shown { line.is_in(later) and line.hash(later) == line.hash(earlier) } by {
    lines.line_is_kept(earlier, later, line)
  }
}

proof fn growing_keeps_keys(
  keys: [u32],
  their_terms: [Term],
  earlier: Store,
  later: Store,
  shown: [Line],
) {
  require later.extends(earlier), every line in shown { line.is_in(earlier) }
  require are_keys_of(keys, their_terms, earlier, shown)
  claim are_keys_of(keys, their_terms, later, shown)
}

proof fn growing_adds_no_return(earlier: Store, later: Store, shown: [Line]) {
  require later.extends(earlier), every line in shown { line.is_in(earlier) }
  claim if has_no_return(earlier, shown) { has_no_return(later, shown) }

  prove every b in 0..shown.size {
    every a in 0..b {
      shown[a].is_same(later, shown[b]) == shown[a].is_same(earlier, shown[b])
    }
  } by {
    lines.sameness_is_kept(earlier, later, shown[a], shown[b])
  }
}

pub proof fn growing_changes_nothing(
  lookout: Lookout,
  earlier: Store,
  later: Store,
  shown: [Line],
  rules: [u32],
) {
  require later.extends(earlier), lookout.has_seen(earlier, shown, rules)
  claim lookout.has_seen(later, shown, rules)
  claim if has_no_return(earlier, shown) { has_no_return(later, shown) }

  growing_keeps_filter(lookout.seen, earlier, later, shown)
  growing_adds_no_return(earlier, later, shown)
  if lookout.trail is some(trail) {
    growing_keeps_keys(trail.keys, lookout.terms, earlier, later, shown)
  }
}
