// Says which place a step has to be at, for the finder's claims.
//
// Each term's step is tied to its parts' steps. So, from the leaves up, a priority counts the depth
// of the step's place, and the step is the deepest and then the leftmost.
part of finder

spec fn finding_of(findings: [Finding], term: Term) -> Finding {
  findings.get(Int(term)) else Finding {}
}

spec fn priority_of(findings: [Finding], term: Term) -> u32 { finding_of(findings, term).priority }

spec fn are_known(findings: [Finding], parts: [Term]) -> Bool {
  every part in parts { priority_of(findings, part) != unknown }
}

// Says that no part has a higher priority than the one at `position`, and none to its left as high.
spec fn goes_first(findings: [Finding], parts: [Term], position: Int) -> Bool {
  0 <= position < parts.size and every at, part in parts {
    best = priority_of(findings, parts[position])
    if at < position {
      priority_of(findings, part) < best
    } else {
      priority_of(findings, part) <= best
    }
  }
}

spec fn is_innermost(findings: [Finding], kind: Kind, parts: [Term], found: Finding) -> Bool {
  opaque
  are_known(findings, parts)
    and if parts.is_empty() {
      found.priority == no_step or is_own_step(kind, no_step, found)
    } else {
      every position in 0..parts.size {
        if goes_first(findings, parts, position) {
          follows(kind, finding_of(findings, parts[position]), found)
        }
      }
    }
}

// A term takes the step of the part that goes first, one level deeper, or else a step of its own.
spec fn follows(kind: Kind, inner: Finding, found: Finding) -> Bool {
  deeper = Int(inner.priority) + if kind is :negation { 0 } else { 1 }
  is_own_step(kind, inner.priority, found)
    or if inner.priority == no_step {
      found.priority == no_step
    } else {
      found.rule == inner.rule
        and found.priority
          == if kind is :sum and deeper < ready { deeper - waiting + ready } else { deeper }
    }
}

// A rule is never used on a term while a part of it has a step that's ready. One that's waiting
// gives way to a part's waiting step too.
spec fn is_own_step(kind: Kind, inner: u32, found: Finding) -> Bool {
  (inner < ready and found.priority == ready)
    or (inner == no_step and kind is not :sum and found.priority == waiting)
}

// Says that every step that's remembered is for a term of this store, and at its innermost place.
pub spec fn Finder.agrees_with(self, store: Store) -> Bool { are_innermost(@findings, store) }

spec fn are_innermost(findings: [Finding], store: Store) -> Bool {
  opaque
  every term: Term {
    if priority_of(findings, term) != unknown {
      store.has(term)
        and is_innermost(
          findings,
          store.kind_of(term),
          store.parts(term),
          finding_of(findings, term),
        )
    }
  }
}

// Says that the only change is that some terms below `limit` have become known.
spec fn only_learns(findings: [Finding], earlier: [Finding], limit: Int) -> Bool {
  every term: Term {
    if priority_of(earlier, term) != unknown or Int(term) >= limit {
      finding_of(findings, term) == finding_of(earlier, term)
    }
  }
}

// Says that `best` is the rank of the part that goes first.
spec fn ranks_first(findings: [Finding], parts: [Term], best: u64) -> Bool {
  opaque
  (priority, position) = unrank(best)
  are_known(findings, parts)
    and if parts.is_empty() {
      best == nothing_yet
    } else {
      goes_first(findings, parts, position) and priority == priority_of(findings, parts[position])
    }
}
