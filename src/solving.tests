// Solves an exercise for the other tests, with each line as a term.
import ./compiler { Machine }
import ./finder { Finder }
import ./solver { Ending, Limits, Solution }
import ./terms { Store, Term }

pub data Step { rule: u32, term: Term }

pub data Solved { steps: List<Step>, ending: Ending }

pub fn solve(machine: Machine, edit store: Store, exercise: Term, limits: Limits) -> Solved {
  var search = Finder(limits.max_size), solution = Solution {}
  search.forget(machine)
  solver.solve(machine, edit store, edit search, exercise, limits, edit solution)
  Solved { steps: steps_of(edit store, solution), ending: solution.ending }
}

pub fn steps_of(edit store: Store, solution: Solution) -> List<Step> {
  List.filled_by(solution.rules.size, at => {
    Step { rule: solution.rules[at], term: solution.lines[at + 1].to_term(edit store) }
  })
}
