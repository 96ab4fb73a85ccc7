// Solves exercises for the other tests, either for their steps or for what's printed.
import ./compiler { Machine }
import ./endings { Ending }
import ./finder { Finder }
import ./reading
import ./rules { Book, Grade }
import ./sheet { Job, Sheet }
import ./solver { Limits, Solution }
import ./terms { Store, Term }
import ./worksheet { Worksheet }
import ./writing

// `lines` begins with the exercise. `rules` and `labels` have the position and the name of each
// step's rule. `ending` is the solver's own, so no answer has been checked.
pub data Worked {
  store: Store,
  lines: List<Term>,
  rules: List<u32>,
  labels: List<Text>,
  ending: Ending,
}

pub fn work(machine: Machine, exercise: Str, limits: Limits = Limits {}) -> Worked {
  var store = copy machine.store, search = Finder(limits.max_size), solution = Solution {}
  search.forget(machine)
  term = reading.parse(exercise, edit store)
  solver.solve(machine, edit store, edit search, term, limits, edit solution)

  lines = [term] + solution.lines[1..].map(line => line.to_term(edit store))
  labels = solution.rules.map(rule => machine.rules[rule].name)
  Worked { store, lines, rules: solution.rules, labels, ending: solution.ending }
}

// Returns the expression after each step.
pub fn Worked.steps(self) -> List<Text> { @lines[1..].map(line => writing.to_text(@store, line)) }

pub fn Worked.answer(self) -> Text { writing.to_text(@store, @lines[@lines.size - 1]) }

// A pupil is given one exercise at a time, and keeps the same worksheet.
pub type Pupil { sheet: Sheet, worksheet: Worksheet }

pub fn Pupil.new(take book: Book, grade: Grade, limits: Limits = Limits {}) -> Pupil {
  Pupil { sheet: Sheet(book, grade), worksheet: Worksheet(limits) }
}

// Returns the printed solution, from its heading to the end of its last line.
pub fn Pupil.solution(edit self, exercise: Str) -> Text {
  printed(edit @worksheet, @sheet.jobs("{exercise}\n"))
}

// Returns just the last line that's printed.
pub fn Pupil.ending(edit self, exercise: Str) -> Text {
  solution = @solution(exercise)
  (solution.lines().last() else panic("a solution has an ending")).trim()
}

// Returns what's printed, with a note in the place of each mistake.
pub fn printed(edit worksheet: Worksheet, jobs: [Job]) -> Text {
  var all = List<u8>()
  for page in jobs.flat_map(job => worksheet.work(job)).sorted_by(page => page.number) {
    for piece in page.pieces {
      match piece {
        :text(text) => all.extend(text)
        :mistake(error) => all.extend("{error}\n")
      }
    }

    if page.rest is some(rest) { all.extend(printed(edit worksheet, [rest])) }
  }

  all.into_text_lossy()
}
