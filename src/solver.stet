// Works an exercise, one rule at a time.
//
// Each step is at the deepest place where any rule applies, and at the leftmost of equally deep
// ones. What was found in a term is remembered, so a step only searches the terms that it made.
//
// A match whose condition is that nothing else applies is passed outward as one that waits. Any
// other step displaces it, until it reaches a sum or the whole expression, where the condition is
// met.
import ./bytecode { Program }
import ./compiler { Machine }
import ./matcher { Matcher, Rewrite }
import ./terms { Store, Term }
import ./trail { Loop, Trail }

pub const default_max_steps = 2000
pub const default_max_size = 10_000

// These stop rules that never finish and never repeat themselves, such as `a -> a + 0`.
pub data Limits { max_steps: Int = default_max_steps, max_size: Int = default_max_size }

// `rule` is a position in the machine's rules, and `term` is the whole expression afterward.
pub data Step { rule: u32, term: Term }

pub type Ending = finished | looped(Loop) | undefined | too_many_steps | too_large(rule: u32)

pub data Solution { exercise: Term, steps: List<Step>, ending: Ending }

// `store` has to have begun as a copy of the machine's.
pub fn solve(machine: Machine, edit store: Store, exercise: Term, limits: Limits) -> Solution {
  var steps = List<Step>()
  ending = take_steps(machine.program, edit store, exercise, limits, edit steps)
  Solution { exercise, steps, ending }
}

fn take_steps(
  program: Program,
  edit store: Store,
  exercise: Term,
  limits: Limits,
  edit steps: List<Step>,
) -> Ending {
  var search = Search { matcher: Matcher(limits.max_size) }
  var term = exercise, trail = Trail(store.unordered_key(exercise))
  loop {
    // This comes first, or a rule such as `0a -> 0` could hide a division by zero.
    if store.is_undefined(term) { return :undefined }

    place = search.find(program, edit store, term) else return :finished
    if steps.size >= limits.max_steps { return :too_many_steps }

    rule = place.rewrite.rule
    term = search.apply(edit store, term) else return :too_large(rule)
    if store.size(term) > limits.max_size or store.is_too_deep(term) { return :too_large(rule) }

    steps.push(Step { rule, term })
    if trail.record(rule, store.unordered_key(term)) is some(found) { return :looped(found) }
  }
}

// This is where a term's next step is: `depth` levels down, by way of the part at `inside`.
data Place { rewrite: Rewrite, depth: u32 = 0, inside: u32? = none }

// Prefers a step that doesn't wait, then the deeper one, and then the one that was found earlier.
fn first_of(earlier: Place?, later: Place) -> Place {
  other = earlier else return later
  is_better = (not later.rewrite.waits, later.depth) > (not other.rewrite.waits, other.depth)
  if is_better { later } else { other }
}

type Finding = unknown | known(Place?)

// `findings` is indexed by term.
type Search { matcher: Matcher, findings: List<Finding> = [] }

fn Search.find(edit self, program: Program, edit store: Store, term: Term) -> Place? {
  if @findings.get(Int(term)) is some(:known(place)) { return place }

  // A minus sign isn't a level of its own, so 6/2 - 8/4 is worked from the left.
  descent: u32 = if store.kind(term) is :negation { 0 } else { 1 }
  var best: Place? = none
  for position in 0..store.child_count(term) {
    inner = @find(program, edit store, store.child(term, position)) else continue
    place = Place { rewrite: inner.rewrite, depth: inner.depth + descent, inside: u32(position) }
    best = first_of(best, place)
  }

  if best?.rewrite.waits != false and @matcher.rewrite(program, edit store, term) is some(rewrite) {
    best = first_of(best, Place { rewrite })
  }

  if store.kind(term) is :sum and edit best is some(place) { place.rewrite.waits = false }

  @findings.grow_to(store.node_count(), :unknown)
  @findings[Int(term)] = :known(best)
  best
}

// Takes the step that `find` found in the term. Returns none if it makes too large a number.
fn Search.apply(self, edit store: Store, term: Term) -> Term? {
  :known(some(place)) = @findings[Int(term)] else panic("a step was found in this term")
  position = place.inside else return place.rewrite.term

  var parts = copy store.children(term)
  parts[position] = try @apply(edit store, parts[position])
  store.build_tidily(store.kind(term), parts)
}
