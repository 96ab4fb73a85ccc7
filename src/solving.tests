// Solves exercises for the other tests.
import ./compiler { Machine }
import ./endings { Ending }
import ./finder { Finder }
import ./sheet { Job }
import ./solver { Limits, Solution }
import ./terms { Store, Term }
import ./worksheet { Worksheet }

pub data Step { rule: u32, term: Term }

pub data Solved { steps: List<Step>, ending: Ending }

pub fn solve(machine: Machine, edit store: Store, exercise: Term, limits: Limits) -> Solved {
  var search = Finder(limits.max_size), solution = Solution {}
  search.forget(machine)
  solver.solve(machine, edit store, edit search, exercise, limits, edit solution)
  Solved { steps: steps_of(edit store, solution), ending: solution.ending }
}

pub fn steps_of(edit store: Store, solution: Solution) -> List<Step> {
  List.filled_by(solution.rules.size, at => {
    Step { rule: solution.rules[at], term: solution.lines[at + 1].to_term(edit store) }
  })
}

// Returns what's printed, with a note in the place of each mistake.
pub fn printed(edit worksheet: Worksheet, jobs: [Job]) -> Text {
  var all = List<u8>()
  for page in jobs.flat_map(job => worksheet.work(job)).sorted_by(page => page.number) {
    for piece in page.pieces {
      match piece {
        :text(text) => all.extend(text)
        :mistake(error) => all.extend("{error}\n")
      }
    }

    if page.rest is some(rest) { all.extend(printed(edit worksheet, [rest])) }
  }

  all.into_text_lossy()
}
