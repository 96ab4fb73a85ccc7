// Finds where a line's next step goes, and takes it. The rewriter chooses the rule at each place.
//
// Each step is at the deepest place where any rule applies, and at the leftmost of equally deep
// ones. What a term's next step makes of it is remembered, so a step only searches the terms that
// are new, and exercises that share a store share that work.
//
// A match whose condition is that nothing else applies is passed outward as one that waits. Any
// other step displaces it, until it reaches a sum or the whole expression, where the condition is
// met.
part places, proofs/finder

import ./compiler { Machine }
import ./lines { Line }
import ./matcher { Rewrite }
import ./rewriter { Rewriter }
import ./rules { Grade }
import ./terms { Kind, Store, Term }

// `findings` is indexed by term, and is for the rules of `grade`. Only proofs have the grade.
// Keeping it at run time made a room's sheet 8% slower, apparently by moving the other fields.
pub type Finder {
  pub readonly grade: ProofOnly<Grade?> = proof_only(none),
  rewriter: Rewriter,
  findings: List<Finding> = [],
}
  claim every method except [forget] { @grade == old @grade }

pub fn Finder.new(max_digits: Int) -> Finder {
  claim result.grade is none and every store: Store { result.agrees_with(store) }

  Finder { rewriter: Rewriter(max_digits) }
}

pub fn Finder.reserve(edit self, term_count: Int) { @findings.reserve(term_count) }

// Call this before using another machine or store.
pub fn Finder.forget(edit self, machine: Machine) {
  claim @grade == machine.grade and every found in @findings { found.priority <= no_step }
  claim every store: Store { @agrees_with(store) }

  @grade = proof_only(machine.grade)
  @findings.clear()
  if not machine.shortcuts.can_match(:number) and not machine.shortcuts.can_match(:letter) {
    @findings.grow_to(terms.preset_count, Finding { priority: no_step })
  }
}

// This is a term's next step, and what the term becomes. The step with the higher priority goes
// first, which is `ready` or `waiting`, plus the depth of its place.
data Finding { priority: u32 = unknown, rule: u32 = 0, next: Term = too_large }

const unknown: u32 = 0
const no_step: u32 = 1
const waiting: u32 = 2
const ready: u32 = 1 << 30

// This stands for the term that a step would make, if it calculates too large a number.
const too_large = Term(u32.max_value())

pub type Progress = finished | stepped(rule: u32) | too_large(rule: u32)

// Takes the line's next step. `store` has to have begun as a copy of the machine's.
pub inline fn Finder.step(
  edit self,
  machine: Machine,
  edit store: Store,
  edit line: Line,
) -> Progress {
  // A step that was remembered for one grade is never given to another.
  proved require @grade == machine.grade
  proved require @agrees_with(store)
  claim store.extends(old store) and @agrees_with(store)

  // A step inside the line goes before any rule for the whole line, and is never left untaken.
  spec parts = (old line).slots[..old line.count]
  claim every at, part in parts {
    if goes_first(@findings, parts, at) and priority_of(@findings, part) >= ready {
      result is :stepped(rule) | :too_large(rule) and rule == finding_of(@findings, part).rule
    }
  }

  claim if result is :finished {
    every part in parts { priority_of(@findings, part) == no_step }
  }

  var (priority, position) = @first_part(machine, edit store, line.parts())
  spec (ranked, inner) = (@findings, priority)
  prove every part in parts { no_step <= priority_of(ranked, part) <= inner }
  if priority < ready and line.count > 1 {
    match @rewriter.match_row(machine, edit store, line.kind, line.parts()) {
      :matched(own) if priority == no_step or not own.waits => {
        if own.later == 0 {
          line.set(store, own.term)
        } else {
          line.replace_pair(edit store, own.earlier, own.later, own.term)
        }

        return :stepped(own.rule)
      }
      :gave_up => {
        term = line.to_term(edit store)
        priority = @priority(machine, edit store, term)
        proof step_inside_is_kept(@findings, ranked, store, term, position)
        if priority == no_step { return :finished }
        (line.slots[0], line.count, position) = (term, 1, 0)
      }
      else => {}
    }
  }

  if priority == no_step { return :finished }

  found = @findings[Int(line.slots[position])]
  if found.next == too_large { return :too_large(found.rule) }
  if line.count == 1 {
    line.set(store, found.next)
  } else {
    line.replace(edit store, position, found.next)
  }

  :stepped(found.rule)
}

// Returns the priority and the position of the part whose step goes first.
inline fn Finder.first_part(
  edit self,
  machine: Machine,
  edit store: Store,
  parts: [Term],
) -> (u32, Size) {
  proved require @agrees_with(store) and not parts.is_empty()
  claim store.extends(old store) and @agrees_with(store) and are_known(@findings, parts)
  claim goes_first(@findings, parts, result.1)
    and result.0 == priority_of(@findings, parts[result.1])

  var best = nothing_yet
  for position, part in parts {
    invariant ranks_first(@findings, parts[..position], best)

    best = max(best, rank(@priority(machine, edit store, part), position))
  }

  unrank(best)
}

// The best part has the highest priority, and then the lowest position, and so the highest rank.
inline fn rank(priority: u32, position: Size) -> u64 {
  claim result == (Int(priority) << 32) + (u32.max_value() - position)
    and position <= u32.max_value()

  (u64(priority) << 32) | ~u32(position)
}

inline fn unrank(ranked: u64) -> (u32, Size) {
  claim ranked == (Int(result.0) << 32) + (u32.max_value() - result.1)
    and result.1 <= u32.max_value()

  (u32(ranked >> 32), ~u32.wrap(ranked))
}

const nothing_yet = rank(no_step, 0)

// Returns the priority of the term's next step. Afterward, the term has a finding.
inline fn Finder.priority(edit self, machine: Machine, edit store: Store, term: Term) -> u32 {
  proved require @agrees_with(store)
  claim store.extends(old store) and @agrees_with(store)
  claim only_learns(@findings, old @findings, Int(term) + 1)
  claim result == priority_of(@findings, term) and result != unknown

  if @findings.get(Int(term)) is some(found) and found.priority != unknown { return found.priority }

  // allow(deep-input): the solver only searches lines that are within `max_nesting`
  @search(machine, edit store, term)
}

fn Finder.search(edit self, machine: Machine, edit store: Store, term: Term) -> u32 {
  proved require @agrees_with(store) and priority_of(@findings, term) == unknown
  claim store.extends(old store) and @agrees_with(store)
  claim only_learns(@findings, old @findings, Int(term) + 1)
  claim result == priority_of(@findings, term) and result != unknown

  found = if store.children(term) is [first, second] {
    @search_pair(machine, edit store, term, first, second)
  } else {
    @search_any(machine, edit store, term)
  }

  spec earlier = @findings
  if Int(term) >= @findings.size { @findings.grow_to(store.node_count() + 64, Finding {}) }
  @findings[Int(term)] = found
  proof terms.term_is_kept(old store, store, term)
  proof remembering_keeps_innermost(@findings, earlier, store, term)
  found.priority
}

// Most terms have two parts, so this does the job of `search_any` with no loops.
inline fn Finder.search_pair(
  edit self,
  machine: Machine,
  edit store: Store,
  term: Term,
  first: Term,
  second: Term,
) -> Finding {
  proved require @agrees_with(store) and store.has(term) and store.parts(term) == [first, second]
  claim store.extends(old store) and @agrees_with(store)
  claim only_learns(@findings, old @findings, Int(term)) and result.priority != unknown
  claim is_innermost(@findings, (old store).kind_of(term), (old store).parts(term), result)

  kind = store.kind(term)
  left = @priority(machine, edit store, first)
  right = @priority(machine, edit store, second)
  priority = max(left, right)
  if priority < ready
      and @rewriter.rewrite_pair(machine, edit store, term, kind, [first, second]) is some(rewrite)
      and own_step(kind, priority, rewrite) is some(own) {
    return own
  }

  if priority == no_step { return Finding { priority } }

  var found = copy @findings[Int(if left >= right { first } else { second })]
  if found.next != too_large {
    (a, b) = if left >= right { (found.next, second) } else { (first, found.next) }
    found.next = store.tidy(store.join(kind, a, b))
  }

  Finding { ..found, priority: priority_around(kind, priority) }
}

inline fn Finder.search_any(edit self, machine: Machine, edit store: Store, term: Term) -> Finding {
  proved require @agrees_with(store) and store.has(term)
  claim store.extends(old store) and @agrees_with(store)
  claim only_learns(@findings, old @findings, Int(term)) and result.priority != unknown
  claim is_innermost(@findings, (old store).kind_of(term), (old store).parts(term), result)

  proof terms.parts_are_older(store, term)
  spec children = store.parts(term)
  var best = nothing_yet
  for position in 0..store.child_count(term) {
    invariant store.extends(old store) and @agrees_with(store)
    invariant ranks_first(@findings, children[..position], best)

    spec (earlier, leader) = (@findings, best)
    best = max(best, rank(@priority(machine, edit store, store.child(term, position)), position))
    proof rank_next_part(@findings, earlier, Int(term), children, position, leader)
  }

  (priority, position) = unrank(best)
  kind = store.kind(term)
  proof if not children.is_empty() { first_part_decides(@findings, kind, children, position) }
  if priority < ready
      and @rewriter.rewrite(machine, edit store, term, kind) is some(rewrite)
      and own_step(kind, priority, rewrite) is some(own) {
    return own
  }

  if priority == no_step { return Finding { priority } }

  var found = copy @findings[Int(store.child(term, position))]
  if found.next != too_large { found.next = store.replace_part(term, position, found.next) }

  Finding { ..found, priority: priority_around(kind, priority) }
}

// A minus sign isn't a level of its own, so 6/2 - 8/4 is worked from the left.
inline fn priority_around(kind: Kind, inner: u32) -> u32 {
  priority_in(kind, inner + u32(Int(kind is not :negation)))
}

// A step stops waiting once it's in a sum.
inline fn priority_in(kind: Kind, priority: u32) -> u32 {
  if priority < ready and kind is :sum { priority + (ready - waiting) } else { priority }
}

// Returns the step that rewrites a term itself, if it goes before the step with the priority
// `inner`, which is the best in its parts.
inline fn own_step(kind: Kind, inner: u32, rewrite: Rewrite) -> Finding? {
  proved require inner < ready
  claim if result is some(own) { is_own_step(kind, inner, own) }

  if rewrite.waits and inner != no_step { return none }
  priority = if rewrite.waits { priority_in(kind, waiting) } else { ready }
  Finding { priority, rule: rewrite.rule, next: rewrite.term else too_large }
}
