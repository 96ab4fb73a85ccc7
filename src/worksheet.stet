// Turns the lines of an exercise sheet into worked solutions.
//
// A line such as `grade 7` sets the grade of the exercises below it.
import ./compiler { Machine }
import ./reading { Reader }
import ./rule_text
import ./rules { Book, Grade }
import ./skimming
import ./solver { Limits, Solver }
import ./terms { Store, Term }
import ./layout { Layout }
import ./buffer { Buffer }

pub type Worksheet {
  book: Book,
  grade: Grade?,
  machines: Map<Grade, Machine> = Map(),
  exercise_count: Int = 0,
  // Exercises share these until the grade changes or the store is full.
  store: Store = Store(),
  pending: List<Term> = [],
  solver: Solver,
  layout: Layout = Layout(),
  grade_in_store: Grade? = none,
}

const max_store_bytes = 200_000

pub fn Worksheet.new(take book: Book, grade: Grade?, limits: Limits) -> Worksheet {
  Worksheet { book, grade, solver: Solver(limits) }
}

// Returns false if a solution was stopped. An exercise that can't be read still takes up its
// number.
pub fn Worksheet.work_line(edit self, line: Str, edit out: Buffer) -> Bool {
  var reader = Reader(line)
  if reader.input.skip_to_token() is none { return true }

  if reader.input.eat("grade") or reader.input.eat("Grade") or reader.input.eat("GRADE") {
    @grade = none  // If this line is mistyped, the last grade's rules mustn't be used below it.
    grade = rule_text.read_grade(edit reader.input)
    _ = reader.input.eat_token(":")
    if reader.input.skip_to_token() is not none {
      fail reader.input.error("a grade goes on a line of its own")
    }

    @grade = grade
    return true
  }

  @exercise_count += 1
  grade = @grade
    else fail reader.input.error("this has no grade, so put a line such as `grade 7` above it")
  machine = @machines.get_or_insert_by(grade, () => compiler.compile(@book, grade))

  if @grade_in_store != grade
      or @store.byte_count() + @layout.byte_count() > machine.store.byte_count() + max_store_bytes {
    @store.reset_to(machine.store)
    @solver.forget()
    @layout.restart(machine)
    @grade_in_store = grade
  }

  exercise = skimming.skim(line, edit @store, edit @pending) else reading.parse(line, edit @store)
  @solver.solve(machine, edit @store, exercise)
  @layout.write(
    machine,
    @store,
    @exercise_count,
    line.cut('#').0.trim(),
    @solver.solution,
    edit out,
  )
  @solver.solution.ending is :finished | :undefined
}
