// Works an exercise one step at a time, until it's finished or has to be stopped.
import ./compiler { Machine }
import ./finder { Finder }
import ./lines { Line }
import ./terms { Store, Term }
import ./trail { Loop, Trail }

pub const default_max_steps = 2000
pub const default_max_size = 10_000

// These stop rules that never finish and never repeat themselves, such as `a -> a + 0`.
pub data Limits { max_steps: Int = default_max_steps, max_size: Int = default_max_size }

pub type Ending = finished | looped(Loop) | undefined | too_many_steps | too_large(rule: u32)

// `lines` begins with the exercise. The rule `rules[n]`, which is a position in the machine's
// rules, leads from `lines[n]` to the next.
pub data Solution { lines: List<Line> = [], rules: List<u32> = [], ending: Ending = :finished }

// Works out `solution` afresh, in the memory that it has. `store` has to have begun as a copy of
// the machine's, and `finder` must have been used with no other.
pub fn solve(
  machine: Machine,
  edit store: Store,
  edit finder: Finder,
  exercise: Term,
  limits: Limits,
  edit solution: Solution,
) {
  solution.lines.clear()
  solution.rules.clear()
  solution.ending = take_steps(machine, edit store, edit finder, exercise, limits, edit solution)
}

inline fn take_steps(
  machine: Machine,
  edit store: Store,
  edit finder: Finder,
  exercise: Term,
  limits: Limits,
  edit solution: Solution,
) -> Ending {
  var line = Line(store, exercise), seen = Seen {}, trail: Trail? = none
  var summary = line.summary(store)
  _ = seen.add(summary.hash)
  solution.lines.push(line)
  loop {
    // This comes first, or a rule such as `0a -> 0` could hide a division by zero.
    if summary.is_undefined { return :undefined }

    progress = finder.step(machine, edit store, edit line)
    if progress is :finished { return :finished }
    if solution.rules.size >= limits.max_steps { return :too_many_steps }

    :stepped(rule) | :too_large(rule) = progress else panic("it isn't finished")
    summary = line.summary(store)
    if progress is :too_large(_) or summary.size > limits.max_size or summary.is_too_deep {
      return :too_large(rule)
    }

    solution.lines.push(line)
    solution.rules.push(rule)
    if seen.add(summary.hash) and find_loop(edit store, solution, edit trail) is some(found) {
      return :looped(found)
    }
  }
}

// This is a Bloom filter of the lines' hashes, which shows that most lines are new.
type Seen { words: [u64; 16] = [0; 16] }

// Returns true if the hash may have been added before.
inline fn Seen.add(edit self, hash: u64) -> Bool {
  bits = (u64(1) << (hash % 64)) | (u64(1) << ((hash >> 6) % 64)) | (u64(1) << ((hash >> 12) % 64))
  edit word = @words[(hash >> 18) % 16]
  was_there = (word & bits) == bits
  word |= bits
  was_there
}

// Brings the trail up to the last line, and says whether that returns to an earlier one.
fn find_loop(edit store: Store, solution: Solution, edit so_far: Trail?) -> Loop? {
  if so_far is none { so_far = Trail(key(edit store, solution.lines[0])) }
  edit trail = so_far else panic("the trail has been started")
  for step in trail.step_count()..solution.rules.size {
    if trail.record(solution.rules[step], key(edit store, solution.lines[step + 1]))
        is some(found) {
      return found
    }
  }

  none
}

fn key(edit store: Store, line: Line) -> u32 {
  term = line.to_term(edit store)
  store.unordered_key(term)
}
