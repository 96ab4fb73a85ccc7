// Chooses the rule to use on one term, and applies it. It doesn't look for places inside the term.
//
// The runner's shortcuts are tried first, and the whole machine only if they give up.
//
// A product with a minus sign in front is tried twice. The sign of 20 - 2 * 7 is stored on the 2,
// where it hides that from a rule. So the second try is on 2 * 7, and keeps the sign in front of
// what comes out. The earliest rule that applies either way wins.
import ./compiler { Machine }
import ./matcher { Matcher, Rewrite }
import ./runner { Outcome, Runner }
import ./terms { Kind, Store, Term }

// `parts` has a copy of the parts that are being matched, since the store grows meanwhile.
pub type Rewriter { matcher: Matcher, runner: Runner, parts: List<Term> = [] }

pub fn Rewriter.new(max_digits: Int) -> Rewriter {
  Rewriter { matcher: Matcher(max_digits), runner: Runner(max_digits) }
}

// Returns none if no rule applies. `store` has to have begun as a copy of the machine's.
pub inline fn Rewriter.rewrite(
  edit self,
  machine: Machine,
  edit store: Store,
  term: Term,
  kind: Kind,
) -> Rewrite? {
  claim store.extends(old store)

  first = @try_term(machine, edit store, term, kind)
  @best_of_tries(machine, edit store, term, kind, first)
}

// Does the same for a term that has these two parts, without copying them.
pub inline fn Rewriter.rewrite_pair(
  edit self,
  machine: Machine,
  edit store: Store,
  term: Term,
  kind: Kind,
  parts: [Term; 2],
) -> Rewrite? {
  claim store.extends(old store)

  first = @try_parts(machine, edit store, term, kind, parts)
  @best_of_tries(machine, edit store, term, kind, first)
}

// Matches a sum or an equation that isn't in the store, or gives up if a rule needs it to be.
pub inline fn Rewriter.match_row(
  edit self,
  machine: Machine,
  edit store: Store,
  kind: Kind,
  parts: [Term],
) -> Outcome {
  claim store.extends(old store)

  @runner.match_parts(machine.shortcuts, edit store, kind, parts)
}

// These two apply the earliest rule that matches the term as it's stored.
inline fn Rewriter.try_term(
  edit self,
  machine: Machine,
  edit store: Store,
  term: Term,
  kind: Kind,
) -> Rewrite? {
  claim store.extends(old store)

  var parts = @parts.take()
  parts.clear()
  for part in store.children(term) { parts.push(part) }
  found = @try_parts(machine, edit store, term, kind, parts)
  @parts = parts
  found
}

inline fn Rewriter.try_parts(
  edit self,
  machine: Machine,
  edit store: Store,
  term: Term,
  kind: Kind,
  parts: [Term],
) -> Rewrite? {
  claim store.extends(old store)

  match @runner.match_term(machine.shortcuts, edit store, term, kind, parts) {
    :no_match => none
    :matched(quick) => Rewrite {
      rule: quick.rule,
      term: quick.applied_to(edit store, term),
      waits: quick.waits,
    }
    :gave_up => @matcher.rewrite(machine.program, edit store, term)
  }
}

// `first` is what the first try found.
inline fn Rewriter.best_of_tries(
  edit self,
  machine: Machine,
  edit store: Store,
  term: Term,
  kind: Kind,
  first: Rewrite?,
) -> Rewrite? {
  claim store.extends(old store)

  if kind is not :product or not store.has_minus(term) { return first }
  @try_without_minus(machine, edit store, term, first)
}

// `signed` is the match with the sign, which wins a tie. A pattern that's just a letter matches
// both ways or neither, so it never wins here.
fn Rewriter.try_without_minus(
  edit self,
  machine: Machine,
  edit store: Store,
  product: Term,
  signed: Rewrite?,
) -> Rewrite? {
  claim store.extends(old store)

  // The match with the sign only gives way to a better one.
  claim if signed is some(first) {
    result is some(best) and (best == first or best.beats(first))
  }

  unsigned = store.without_minus(product) else panic("the product has a minus sign")
  found = @try_term(machine, edit store, unsigned, :product) else return signed
  if signed is some(first) and (first.waits, first.rule) <= (found.waits, found.rule) {
    return signed
  }

  Rewrite { ..found, term: found.term.map(term => store.tidy(store.negate(term))) }
}
