// Works an exercise one step at a time, until it's finished or has to be stopped.
import ./compiler { Machine }
import ./endings { Ending }
import ./finder { Finder }
import ./lines { Line }
import ./returns { Lookout }
import ./terms { Store, Term }
import ./trail { Loop }

pub const default_max_steps = 2000
pub const default_max_size = 10_000

// A step is built before it's measured, so even one past this has to be cheap to count and to keep.
pub const largest_max_size = 100_000

pub type MaxSize = Int where 1 <= it <= largest_max_size

// These stop rules that never finish and never repeat themselves, such as `a -> a + 0`.
pub data Limits { max_steps: Int = default_max_steps, max_size: MaxSize = default_max_size }

// `lines` begins with the exercise. The rule `rules[n]`, which is a position in the machine's
// rules, leads from `lines[n]` to the next.
pub data Solution { lines: List<Line> = [], rules: List<u32> = [], ending: Ending = :finished }

// No line repeats an earlier one, unless it's the last, and then the solution ends as a loop back
// to that one. Nothing else ends as a loop, and it names just the rules that were used in between.
pub spec fn stops_at_first_return(
  store: Store,
  lines: [Line],
  rules: [u32],
  ending: Ending,
) -> Bool {
  if ending is :looped(found) {
    returns.is_first_return(store, lines, rules, found)
  } else {
    returns.has_no_return(store, lines)
  }
}

// Works out `solution` afresh, in the memory that it has. `store` has to have begun as a copy of
// the machine's, and `finder` must have been used with no other.
pub fn solve(
  machine: Machine,
  edit store: Store,
  edit finder: Finder,
  exercise: Term,
  limits: Limits,
  edit solution: Solution,
) {
  proved require finder.grade == machine.grade and finder.agrees_with(store)
  claim finder.agrees_with(store)
  claim solution.lines.size == solution.rules.size + 1
  claim stops_at_first_return(store, solution.lines, solution.rules, solution.ending)

  solution.lines.clear()
  solution.rules.clear()
  solution.ending = take_steps(machine, edit store, edit finder, exercise, limits, edit solution)
}

inline fn take_steps(
  machine: Machine,
  edit store: Store,
  edit finder: Finder,
  exercise: Term,
  limits: Limits,
  edit solution: Solution,
) -> Ending {
  proved require solution.lines.is_empty() and solution.rules.is_empty()
  proved require finder.grade == machine.grade and finder.agrees_with(store)
  claim finder.agrees_with(store)
  claim solution.lines.size == solution.rules.size + 1
  claim stops_at_first_return(store, solution.lines, solution.rules, result)

  // A solution that was cut short is never called finished.
  claim if result is not :undefined | :looped(_) | :too_many_steps | :too_large(_) {
    result is :finished and last Finder.step returned :finished
  }

  // Each step is recorded with the rule that the finder used for it.
  claim before Lookout.check(rules: recorded) {
    last Finder.step returned :stepped(used) and recorded.last() == used
  }

  var line = Line(store, exercise), summary = line.summary(store)
  var lookout = Lookout(proof_only(store), proof_only(line), summary.hash)
  solution.lines.push(line)
  loop {
    invariant finder.agrees_with(store)
    invariant returns.has_no_return(store, solution.lines)

    // This is why a repeat of any earlier line will be noticed.
    invariant lookout.has_seen(store, solution.lines, solution.rules)

    // This comes first, or a rule such as `0a -> 0` could hide a division by zero.
    if summary.is_undefined { return :undefined }

    spec before = store
    progress = finder.step(machine, edit store, edit line)
    proof returns.growing_changes_nothing(lookout, before, store, solution.lines, solution.rules)
    if progress is :finished { return :finished }
    if solution.rules.size >= limits.max_steps { return :too_many_steps }

    :stepped(rule) | :too_large(rule) = progress else panic("it isn't finished")
    summary = line.summary(store)
    if progress is :too_large(_) or summary.size > limits.max_size or summary.is_too_deep {
      return :too_large(rule)
    }

    solution.lines.push(line)
    solution.rules.push(rule)
    if lookout.check(edit store, solution.lines, solution.rules, summary.hash) is some(found) {
      return :looped(found)
    }
  }
}
