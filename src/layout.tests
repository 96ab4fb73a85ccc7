import random
import ./compiler
import ./finder { Finder }
import ./plain_writing
import ./reading
import ./rules { Book }
import ./samples
import ./solver { Limits }
import ./starter
import ./rule_text

fn compare(book: Book, exercises: [Text], max_steps: Int) {
  machine = compiler.compile(book, 9)
  var store = copy machine.store, search = Finder(200), page = Layout()
  var solution = Solution {}
  search.forget(machine)
  for exercise in exercises {
    term = reading.parse(exercise, edit store)
    solver.solve(
      machine,
      edit store,
      edit search,
      term,
      Limits { max_steps, max_size: 200 },
      edit solution,
    )
    page.out.size = 0
    page.write(machine, store, 12, exercise, solution)

    taken = List.filled_by(solution.rules.size, at => {
      (solution.lines[at + 1].to_term(edit store), machine.rules[solution.rules[at]].name)
    })

    expect page.out.written().utf8_lossy()
      == "\nExercise 12 (grade 9): {exercise}\n{plain_writing.steps(store, term, taken)}"
  }
}

test "steps are laid out as the plain writer has them" (seed: u32) {
  var rng = random.new(seed)
  compare(starter.book(), List.filled_by(8, at => samples.algebra(edit rng, 1 + at % 3)), 30)
}

test "long names and step numbers are laid out as the plain writer has them" {
  book = rule_text.parse("{"zählen ".repeat(each(1, 20))}(grade 9): a -> [a + 1]")
  compare(book, ["0"], 10_010)
}
