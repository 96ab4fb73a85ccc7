// Turns the lines of an exercise sheet into worked solutions.
//
// A line such as `grade 7` sets the grade of the exercises below it.
import ./compiler { Machine }
import ./reading { Reader }
import ./rule_text
import ./rules { Book, Grade }
import ./solver { Limits, Solution, Solver }
import ./terms { Store, Term }
import ./writing { to_text }

// Rules' names line up in a column, except after lines that are longer than this.
const max_aligned_width = 60

pub type Worksheet {
  book: Book,
  grade: Grade?,
  machines: Map<Grade, Machine> = Map(),
  exercise_count: Int = 0,
  // Exercises share these until the grade changes or the store is full.
  store: Store = Store(),
  solver: Solver,
  grade_in_store: Grade? = none,
}

const max_store_bytes = 200_000

pub fn Worksheet.new(take book: Book, grade: Grade?, limits: Limits) -> Worksheet {
  Worksheet { book, grade, solver: Solver(limits) }
}

pub data Worked { text: Text, is_finished: Bool }

// Returns none if the line isn't an exercise. One that can't be read still takes up its number.
pub fn Worksheet.work_line(edit self, line: Str) -> Worked? {
  var reader = Reader(line)
  if reader.input.skip_to_token() is none { return none }

  if reader.input.eat("grade") or reader.input.eat("Grade") or reader.input.eat("GRADE") {
    @grade = none  // If this line is mistyped, the last grade's rules mustn't be used below it.
    grade = rule_text.read_grade(edit reader.input)
    _ = reader.input.eat_token(":")
    if reader.input.skip_to_token() is not none {
      fail reader.input.error("a grade goes on a line of its own")
    }

    @grade = grade
    return none
  }

  @exercise_count += 1
  grade = @grade
    else fail reader.input.error("this has no grade, so put a line such as `grade 7` above it")
  machine = @machines.get_or_insert_by(grade, () => compiler.compile(@book, grade))

  if @grade_in_store != grade
      or @store.byte_count() > machine.store.byte_count() + max_store_bytes {
    @store.reset_to(machine.store)
    @solver.forget()
    @grade_in_store = grade
  }

  exercise = reading.parse(line, edit @store)
  @solver.solve(machine, edit @store, exercise)
  solution = @solver.solution

  var text = if @exercise_count == 1 { "" } else { "\n" }
  text.add("Exercise {@exercise_count} (grade {grade}): {line.cut('#').0.trim()}\n")
  write_steps(machine, @store, solution, edit text)
  write_ending(machine, @store, solution, edit text)
  Worked { text, is_finished: solution.ending is :finished | :undefined }
}

fn write_steps(machine: Machine, store: Store, solution: Solution, edit out: Text) {
  lines = solution.steps.map(step => to_text(store, step.term))
  width = lines.map(line => line.size).filter(size => size <= max_aligned_width).max() else 0

  out.add("      {to_text(store, solution.exercise)}\n")
  for at, step in solution.steps {
    number = "{at + 1}".pad_start(4)
    out.add("{number}. {lines[at].pad_end(width)}   [{machine.rules[step.rule].name}]\n")
  }
}

fn write_ending(machine: Machine, store: Store, solution: Solution, edit out: Text) {
  step_count = solution.steps.size
  match solution.ending {
    :finished if solution.steps.last() is some(last) => {
      out.add("  Result: {to_text(store, last.term)}")
      for at, divisor in divisors_with_letters(store, solution.exercise) {
        out.add(if at == 0 { ", provided that " } else { " and " })
        out.add("{to_text(store, divisor)} isn't 0")
      }

      out.push('\n')
    }
    :finished => {
      out.add("  Result: {to_text(store, solution.exercise)}")
      out.add(", since no rule for grade {machine.grade} applies\n")
    }
    :undefined => out.add("  Result: undefined, because it divides by 0 or has 0^0\n")
    :too_many_steps =>
      out.add("  Stopped: still not finished after {step_count.with_noun("step", "steps")}.\n")
    :too_large(rule) =>
      out.add("  Stopped: the next step, [{machine.rules[rule].name}], is too large to write.\n")
    :looped(found) => {
      earlier = if found.back_to_step == 0 { "the exercise" } else { "step {found.back_to_step}" }
      out.add("  Stopped: step {step_count} returns to {earlier}. Looping rules:\n")
      for rule in found.rules {
        out.add("      {rule_text.write_rule(store, machine.rules[rule])}\n")
      }
    }
  }
}

// Canceling hides the values for which an exercise is undefined, so its result has to name them.
fn divisors_with_letters(store: Store, exercise: Term) -> List<Term> {
  var divisors = List<Term>()
  for term in store.subterms(exercise) {
    parts = store.children(term)
    divisor = match store.kind(term) {
      :quotient => parts[1]
      :power if store.has_minus(parts[1]) or store.value(parts[1])?.sign() == 0 => parts[0]
      else => continue
    }

    if store.has_letter(divisor) { divisors.push_unique(divisor) }
  }

  divisors
}
