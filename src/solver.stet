// Works an exercise, one rule at a time.
//
// Each step is at the deepest place where any rule applies, and at the leftmost of equally deep
// ones. What a term's next step makes of it is remembered, so a step only searches the terms that
// are new, and exercises that share a store share that work.
//
// A match whose condition is that nothing else applies is passed outward as one that waits. Any
// other step displaces it, until it reaches a sum or the whole expression, where the condition is
// met.
import ./compiler { Machine }
import ./matcher { Matcher, Rewrite }
import ./runner { Runner }
import ./terms { Store, Term }
import ./trail { Loop, Trail }

pub const default_max_steps = 2000
pub const default_max_size = 10_000

// These stop rules that never finish and never repeat themselves, such as `a -> a + 0`.
pub data Limits { max_steps: Int = default_max_steps, max_size: Int = default_max_size }

// `rule` is a position in the machine's rules, and `term` is the whole expression afterward.
pub data Step { rule: u32, term: Term }

pub type Ending = finished | looped(Loop) | undefined | too_many_steps | too_large(rule: u32)

pub data Solution { exercise: Term, steps: List<Step>, ending: Ending }

// `findings` is indexed by term.
pub type Solver {
  limits: Limits,
  matcher: Matcher,
  runner: Runner,
  findings: List<Finding> = [],
  trail: Trail = Trail(0),
  pub readonly solution: Solution = Solution { exercise: Term(0), steps: [], ending: :finished },
}

pub fn Solver.new(limits: Limits) -> Solver {
  Solver { limits, matcher: Matcher(limits.max_size), runner: Runner(limits.max_size) }
}

// Call this before using another machine or store.
pub fn Solver.forget(edit self) { @findings.clear() }

// Sets `solution`. `store` has to have begun as a copy of the machine's.
pub fn Solver.solve(edit self, machine: Machine, edit store: Store, exercise: Term) {
  @solution.exercise = exercise
  @solution.steps.clear()
  @solution.ending = @take_steps(machine, edit store, exercise)
}

fn Solver.take_steps(edit self, machine: Machine, edit store: Store, exercise: Term) -> Ending {
  var term = exercise
  @trail.restart(store.unordered_key(exercise))
  loop {
    // This comes first, or a rule such as `0a -> 0` could hide a division by zero.
    if store.is_undefined(term) { return :undefined }

    found = @find(machine, edit store, term)
    if found.priority == no_step { return :finished }
    if @solution.steps.size >= @limits.max_steps { return :too_many_steps }

    rule = found.rule
    term = found.next
    if term == too_large or store.size(term) > @limits.max_size or store.is_too_deep(term) {
      return :too_large(rule)
    }

    @solution.steps.push(Step { rule, term })
    if @trail.record(rule, store.unordered_key(term)) is some(back) { return :looped(back) }
  }
}

// This is a term's next step, and what the term becomes. The step with the higher priority goes
// first, which is `ready` or `waiting`, plus the depth of its place.
data Finding { priority: u32 = unknown, rule: u32 = 0, next: Term = too_large }

const unknown: u32 = 0
const no_step: u32 = 1
const waiting: u32 = 2
const ready: u32 = 1 << 30

// This stands for the term that a step would make, if it calculates too large a number.
const too_large = Term(u32.max_value())

inline fn Solver.find(edit self, machine: Machine, edit store: Store, term: Term) -> Finding {
  if @findings.get(Int(term)) is some(found) and found.priority != unknown { return found }
  @search(machine, edit store, term)
  @findings[Int(term)]
}

fn Solver.search(edit self, machine: Machine, edit store: Store, term: Term) {
  // The best part is the one with the highest priority, and then the lowest position.
  var best: u64 = u64(no_step) << 32
  for position in 0..store.child_count(term) {
    inner = @find(machine, edit store, store.child(term, position))
    best = max(best, (u64(inner.priority) << 32) | ~u32(position))
  }

  (priority, position) = (u32(best >> 32), ~u32.wrap(best))
  var found = Finding { priority: no_step }
  if priority < ready
      and @rewrite(machine, edit store, term) is some(own)
      and (priority == no_step or not own.waits) {
    next = own.term else too_large
    found = Finding { priority: if own.waits { waiting } else { ready }, rule: own.rule, next }
  } else if priority != no_step {
    found = @findings[Int(store.child(term, position))]
    if found.next != too_large { found.next = store.replace_part(term, position, found.next) }

    // A minus sign isn't a level of its own, so 6/2 - 8/4 is worked from the left.
    found.priority += u32(Int(store.kind(term) is not :negation))
  }

  if waiting <= found.priority < ready and store.kind(term) is :sum {
    found.priority += ready - waiting
  }

  if Int(term) >= @findings.size { @findings.grow_to(store.node_count() + 256, Finding {}) }
  @findings[Int(term)] = found
}

inline fn Solver.rewrite(edit self, machine: Machine, edit store: Store, term: Term) -> Rewrite? {
  match @runner.rewrite(machine.shortcuts, edit store, term) {
    :no_match => none
    :matched(rule, next, waits) => Rewrite { rule, term: next, waits }
    :gave_up => @matcher.rewrite(machine.program, edit store, term)
  }
}
