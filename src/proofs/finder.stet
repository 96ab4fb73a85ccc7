// Lemmas about what stays true of the findings as they and the store grow.
part of finder

proof fn growing_keeps_innermost(findings: [Finding], earlier: Store, later: Store) {
  require later.extends(earlier), are_innermost(findings, earlier)

  about are_innermost(findings, earlier), are_innermost(findings, later)
  claim are_innermost(findings, later)
}

proof fn learning_keeps_innermost(
  findings: [Finding],
  earlier: [Finding],
  limit: Int,
  kind: Kind,
  parts: [Term],
  found: Finding,
) {
  require only_learns(findings, earlier, limit)
  claim if is_innermost(earlier, kind, parts, found) { is_innermost(findings, kind, parts, found) }
}

// `findings` differs from `earlier` only in having one for the term.
proof fn remembering_keeps_innermost(
  findings: [Finding],
  earlier: [Finding],
  store: Store,
  term: Term,
) {
  require are_innermost(earlier, store), store.has(term), priority_of(earlier, term) == unknown
  require every other: Term {
    other == term or finding_of(findings, other) == finding_of(earlier, other)
  }

  require is_innermost(earlier, store.kind_of(term), store.parts(term), finding_of(findings, term))
  claim are_innermost(findings, store)

  prove every other: Term {
    if priority_of(findings, other) != unknown {
      is_innermost(findings, store.kind_of(other), store.parts(other), finding_of(findings, other))
    }
  } by {
    learning_keeps_innermost(
      findings,
      earlier,
      Int(term) + 1,
      store.kind_of(other),
      store.parts(other),
      finding_of(findings, other),
    )
  }
}

// `best` was right for the parts before `at`, and the one there has just become known.
proof fn rank_next_part(
  findings: [Finding],
  earlier: [Finding],
  limit: Int,
  parts: [Term],
  at: Size,
  best: u64,
) {
  require at < parts.size, at < 1 << 32, only_learns(findings, earlier, limit)
  require ranks_first(earlier, parts[..at], best), priority_of(findings, parts[at]) != unknown
  claim ranks_first(
    findings,
    parts[..at + 1],
    max(best, rank(priority_of(findings, parts[at]), at)),
  )
}

proof fn first_part_decides(findings: [Finding], kind: Kind, parts: [Term], position: Int) {
  require are_known(findings, parts), goes_first(findings, parts, position)
  claim every other in 0..parts.size {
    if goes_first(findings, parts, other) { other == position }
  }

  claim every found: Finding {
    is_innermost(findings, kind, parts, found)
      == follows(kind, finding_of(findings, parts[position]), found)
  }
}

// The term's parts were known earlier, and now it is too.
proof fn step_inside_is_kept(
  findings: [Finding],
  earlier: [Finding],
  store: Store,
  term: Term,
  position: Int,
) {
  spec parts = store.parts(term)

  require are_innermost(findings, store), only_learns(findings, earlier, Int(term) + 1)
  require are_known(earlier, parts), goes_first(earlier, parts, position)

  claim every part in parts { finding_of(findings, part) == finding_of(earlier, part) }
  claim if priority_of(findings, term) == no_step {
    priority_of(earlier, parts[position]) == no_step
  }

  first_part_decides(findings, store.kind_of(term), parts, position)
}
