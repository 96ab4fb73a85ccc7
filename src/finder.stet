// Finds the next step in a term or a line, and takes it.
//
// Each step is at the deepest place where any rule applies, and at the leftmost of equally deep
// ones. What a term's next step makes of it is remembered, so a step only searches the terms that
// are new, and exercises that share a store share that work.
//
// A match whose condition is that nothing else applies is passed outward as one that waits. Any
// other step displaces it, until it reaches a sum or the whole expression, where the condition is
// met.
part places, proofs/finder

import ./compiler { Machine }
import ./lines { Line }
import ./matcher { Matcher, Rewrite }
import ./rules { Grade }
import ./runner { Runner }
import ./terms { Kind, Store, Term }

// `findings` is indexed by term, and is for the rules of `grade`. Storing that here for real made a
// room's sheet 8% slower, apparently by moving the other fields.
pub type Finder {
  pub readonly grade: ProofOnly<Grade?> = proof_only(none),
  matcher: Matcher,
  runner: Runner,
  findings: List<Finding> = [],
  scratch: List<Term> = [],
  factors: List<Term> = [],
}
  claim every method except [forget] { @grade == old @grade }

pub fn Finder.new(max_digits: Int) -> Finder {
  claim result.grade is none and every store: Store { result.agrees_with(store) }

  Finder { matcher: Matcher(max_digits), runner: Runner(max_digits) }
}

pub fn Finder.reserve(edit self, term_count: Int) { @findings.reserve(term_count) }

// Call this before using another machine or store.
pub fn Finder.forget(edit self, machine: Machine) {
  claim @grade == machine.grade and every found in @findings { found.priority <= no_step }
  claim every store: Store { @agrees_with(store) }

  @grade = proof_only(machine.grade)
  @findings.clear()
  if not machine.shortcuts.can_match(:number) and not machine.shortcuts.can_match(:letter) {
    @findings.grow_to(terms.preset_count, Finding { priority: no_step })
  }
}

// This is a term's next step, and what the term becomes. The step with the higher priority goes
// first, which is `ready` or `waiting`, plus the depth of its place.
data Finding { priority: u32 = unknown, rule: u32 = 0, next: Term = too_large }

const unknown: u32 = 0
const no_step: u32 = 1
const waiting: u32 = 2
const ready: u32 = 1 << 30

// This stands for the term that a step would make, if it calculates too large a number.
const too_large = Term(u32.max_value())

pub type Progress = finished | stepped(rule: u32) | too_large(rule: u32)

// Takes the line's next step. `store` has to have begun as a copy of the machine's.
pub inline fn Finder.step(
  edit self,
  machine: Machine,
  edit store: Store,
  edit line: Line,
) -> Progress {
  // A step that was remembered for one grade is never given to another.
  proved require @grade == machine.grade
  proved require @agrees_with(store)
  claim store.extends(old store) and @agrees_with(store)

  // A step inside the line goes before any rule for the whole line, and is never left untaken.
  spec parts = (old line).slots[..old line.count]
  claim every at, part in parts {
    if goes_first(@findings, parts, at) and priority_of(@findings, part) >= ready {
      result is :stepped(rule) | :too_large(rule) and rule == finding_of(@findings, part).rule
    }
  }

  claim if result is :finished {
    every part in parts { priority_of(@findings, part) == no_step }
  }

  var (priority, position) = @first_part(machine, edit store, line.parts())
  spec (ranked, inner) = (@findings, priority)
  prove every part in parts { no_step <= priority_of(ranked, part) <= inner }
  if priority < ready and line.count > 1 {
    match @runner.match_parts(machine.shortcuts, edit store, line.kind, line.parts()) {
      :matched(own) if priority == no_step or not own.waits => {
        if own.later == 0 {
          line.set(store, own.term)
        } else {
          line.replace_pair(edit store, own.earlier, own.later, own.term)
        }

        return :stepped(own.rule)
      }
      :gave_up => {
        term = line.to_term(edit store)
        priority = @priority(machine, edit store, term)
        proof step_inside_is_kept(@findings, ranked, store, term, position)
        if priority == no_step { return :finished }
        (line.slots[0], line.count, position) = (term, 1, 0)
      }
      else => {}
    }
  }

  if priority == no_step { return :finished }

  found = @findings[Int(line.slots[position])]
  if found.next == too_large { return :too_large(found.rule) }
  if line.count == 1 {
    line.set(store, found.next)
  } else {
    line.replace(edit store, position, found.next)
  }

  :stepped(found.rule)
}

// Returns the priority and the position of the part whose step goes first.
inline fn Finder.first_part(
  edit self,
  machine: Machine,
  edit store: Store,
  parts: [Term],
) -> (u32, Size) {
  proved require @agrees_with(store) and not parts.is_empty()
  claim store.extends(old store) and @agrees_with(store) and are_known(@findings, parts)
  claim goes_first(@findings, parts, result.1)
    and result.0 == priority_of(@findings, parts[result.1])

  var best = nothing_yet
  for position, part in parts {
    invariant ranks_first(@findings, parts[..position], best)

    best = max(best, rank(@priority(machine, edit store, part), position))
  }

  unrank(best)
}

// The best part has the highest priority, and then the lowest position, and so the highest rank.
inline fn rank(priority: u32, position: Size) -> u64 {
  claim result == (Int(priority) << 32) + (u32.max_value() - position)
    and position <= u32.max_value()

  (u64(priority) << 32) | ~u32(position)
}

inline fn unrank(ranked: u64) -> (u32, Size) {
  claim ranked == (Int(result.0) << 32) + (u32.max_value() - result.1)
    and result.1 <= u32.max_value()

  (u32(ranked >> 32), ~u32.wrap(ranked))
}

const nothing_yet = rank(no_step, 0)

// Returns the priority of the term's next step. Afterward, the term has a finding.
inline fn Finder.priority(edit self, machine: Machine, edit store: Store, term: Term) -> u32 {
  proved require @agrees_with(store)
  claim store.extends(old store) and @agrees_with(store)
  claim only_learns(@findings, old @findings, Int(term) + 1)
  claim result == priority_of(@findings, term) and result != unknown

  if @findings.get(Int(term)) is some(found) and found.priority != unknown { return found.priority }

  // allow(deep-input): the solver only searches lines that are within `max_nesting`
  @search(machine, edit store, term)
}

fn Finder.search(edit self, machine: Machine, edit store: Store, term: Term) -> u32 {
  proved require @agrees_with(store) and priority_of(@findings, term) == unknown
  claim store.extends(old store) and @agrees_with(store)
  claim only_learns(@findings, old @findings, Int(term) + 1)
  claim result == priority_of(@findings, term) and result != unknown

  found = if store.children(term) is [first, second] {
    @search_pair(machine, edit store, term, first, second)
  } else {
    @search_any(machine, edit store, term)
  }

  spec earlier = @findings
  if Int(term) >= @findings.size { @findings.grow_to(store.node_count() + 64, Finding {}) }
  @findings[Int(term)] = found
  proof terms.term_is_kept(old store, store, term)
  proof remembering_keeps_innermost(@findings, earlier, store, term)
  found.priority
}

// Most terms have two parts, so this does the job of `search_any` with no loops.
inline fn Finder.search_pair(
  edit self,
  machine: Machine,
  edit store: Store,
  term: Term,
  first: Term,
  second: Term,
) -> Finding {
  proved require @agrees_with(store) and store.has(term) and store.parts(term) == [first, second]
  claim store.extends(old store) and @agrees_with(store)
  claim only_learns(@findings, old @findings, Int(term)) and result.priority != unknown
  claim is_innermost(@findings, (old store).kind_of(term), (old store).parts(term), result)

  kind = store.kind(term)
  left = @priority(machine, edit store, first)
  right = @priority(machine, edit store, second)
  priority = max(left, right)
  if priority < ready
      and @match_itself(machine, edit store, term, kind, [first, second], priority) is some(own) {
    return own
  }

  if priority == no_step { return Finding { priority } }

  var found = copy @findings[Int(if left >= right { first } else { second })]
  if found.next != too_large {
    (a, b) = if left >= right { (found.next, second) } else { (first, found.next) }
    found.next = store.tidy(store.join(kind, a, b))
  }

  Finding { ..found, priority: priority_around(kind, priority) }
}

inline fn Finder.search_any(edit self, machine: Machine, edit store: Store, term: Term) -> Finding {
  proved require @agrees_with(store) and store.has(term)
  claim store.extends(old store) and @agrees_with(store)
  claim only_learns(@findings, old @findings, Int(term)) and result.priority != unknown
  claim is_innermost(@findings, (old store).kind_of(term), (old store).parts(term), result)

  proof terms.parts_are_older(store, term)
  spec children = store.parts(term)
  var best = nothing_yet
  for position in 0..store.child_count(term) {
    invariant store.extends(old store) and @agrees_with(store)
    invariant ranks_first(@findings, children[..position], best)

    spec (earlier, leader) = (@findings, best)
    best = max(best, rank(@priority(machine, edit store, store.child(term, position)), position))
    proof rank_next_part(@findings, earlier, Int(term), children, position, leader)
  }

  (priority, position) = unrank(best)
  kind = store.kind(term)
  proof if not children.is_empty() { first_part_decides(@findings, kind, children, position) }
  if priority < ready {
    var parts = @scratch.take()
    parts.clear()
    for part in store.children(term) { parts.push(part) }
    own = @match_itself(machine, edit store, term, kind, parts, priority)
    @scratch = parts
    if own is some(found) { return found }
  }

  if priority == no_step { return Finding { priority } }

  var found = copy @findings[Int(store.child(term, position))]
  if found.next != too_large { found.next = store.replace_part(term, position, found.next) }

  Finding { ..found, priority: priority_around(kind, priority) }
}

// A minus sign isn't a level of its own, so 6/2 - 8/4 is worked from the left.
inline fn priority_around(kind: Kind, inner: u32) -> u32 {
  priority_in(kind, inner + u32(Int(kind is not :negation)))
}

// A step stops waiting once it's in a sum.
inline fn priority_in(kind: Kind, priority: u32) -> u32 {
  if priority < ready and kind is :sum { priority + (ready - waiting) } else { priority }
}

// Finds the earliest rule that matches the term itself, if it goes before the step with the
// priority `inner`, which is the best in its parts.
inline fn Finder.match_itself(
  edit self,
  machine: Machine,
  edit store: Store,
  term: Term,
  kind: Kind,
  parts: [Term],
  inner: u32,
) -> Finding? {
  proved require inner < ready
  claim store.extends(old store) and @findings == old @findings
  claim if result is some(own) { is_own_step(kind, inner, own) }

  var best = @rewrite(machine, edit store, term, kind, parts)
  if kind is :product and store.has_minus(term) {
    best = @rewrite_without_minus(machine, edit store, term, best)
  }

  own = try best
  if own.waits and inner != no_step { return none }
  priority = if own.waits { priority_in(kind, waiting) } else { ready }
  Finding { priority, rule: own.rule, next: own.term else too_large }
}

// Applies the earliest rule that matches the term as it's stored.
inline fn Finder.rewrite(
  edit self,
  machine: Machine,
  edit store: Store,
  term: Term,
  kind: Kind,
  parts: [Term],
) -> Rewrite? {
  claim store.extends(old store) and @findings == old @findings

  match @runner.match_term(machine.shortcuts, edit store, term, kind, parts) {
    :no_match => none
    :matched(quick) => Rewrite {
      rule: quick.rule,
      term: quick.applied_to(edit store, term),
      waits: quick.waits,
    }
    :gave_up => @matcher.rewrite(machine.program, edit store, term)
  }
}

// The minus sign of 20 - 2 * 7 is stored on the 2, where it hides that from a rule. So this tries
// 2 * 7, and keeps the sign in front. `signed` is the match with the sign, which wins a tie. A
// pattern that's just a letter matches both ways or neither, so it never wins here.
fn Finder.rewrite_without_minus(
  edit self,
  machine: Machine,
  edit store: Store,
  product: Term,
  signed: Rewrite?,
) -> Rewrite? {
  claim store.extends(old store) and @findings == old @findings

  // The match with the sign only gives way to a better one.
  claim if signed is some(first) {
    result is some(best) and (best == first or best.beats(first))
  }

  unsigned = store.without_minus(product) else panic("the product has a minus sign")
  var factors = @factors.take()
  factors.clear()
  factors.extend(store.children(unsigned))
  rewritten = @rewrite(machine, edit store, unsigned, :product, factors)
  @factors = factors

  found = rewritten else return signed
  if signed is some(first) and (first.waits, first.rule) <= (found.waits, found.rule) {
    return signed
  }

  Rewrite { ..found, term: found.term.map(term => store.tidy(store.negate(term))) }
}
