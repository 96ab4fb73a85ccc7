// Lays out a worked solution, with a heading, numbered steps and a result.
import ./buffer { Buffer, max_number_size, max_spill, put, put_if, put_number, put_run }
import ./compiler { Machine }
import ./fraction { Fraction }
import ./labels { Labels }
import ./lines { Line }
import ./provisos
import ./rule_text
import ./rules { Book }
import ./solver { Solution }
import ./terms { Store, Term }
import ./verdicts { Verdict }
import ./writing { Span, Writer }

// Rules' names line up in a column, except after lines that are longer than this.
const max_aligned_width = 60

// This is how an answer's numbers are written. The working is always in fractions, and so is a
// number whose decimal never ends, since nothing is rounded.
pub type Notation = fractions | decimals

// `number` is the exercise's, and `heading` is how it was typed. Unless the last line
// `is_result`, a verdict or the solution's `other_ending` has to follow.
pub simd fn write(
  machine: Machine,
  store: Store,
  edit writer: Writer,
  number: Size,
  heading: [u8],
  solution: Solution,
  is_result: Bool,
  notation: Notation,
  edit out: Buffer,
) {
  labels = machine.labels
  writer.catch_up(store)
  (exercise, step_count) = (solution.lines[0], solution.rules.size)
  var total = writer.measure(store, exercise.kind, exercise.parts()), width: Size = 0
  for line in solution.lines[1..] {
    size = writer.measure(store, line.kind, line.parts())
    total += size
    width = max(width, if size <= max_aligned_width { size } else { 0 })
  }

  answer: Text? = if is_result and notation is :decimals {
    single_number(store, solution.lines[step_count])?.to_decimal()
  } else {
    none
  }

  // Every line has a number and a few words at most, besides its expression and its label. The
  // result repeats a line, or is a decimal that may be longer.
  line_room = max_number_size + max_spill + labels.longest
  out.make_room(heading.size + 2 * total + (answer?.size else 0) + (step_count + 3) * line_room)

  edit page = out.bytes[..]
  var at = put_if(edit page, out.size, number != 1, '\n')
  at = put(edit page, at, "Exercise ")
  at = put_number(edit page, at, number)
  at = put(edit page, at, " (grade ")
  at = put_number(edit page, at, machine.grade)
  at = put(edit page, at, "): ")
  at = put(edit page, at, heading)
  at = put(edit page, at, "\n      ")
  end = writer.put_parts(store, exercise.kind, exercise.parts(), edit page, at)
  var last = Span { start: at, size: end - at }
  at = put(edit page, end, "\n")
  if step_count > 0 {
    (at, last) = put_steps(labels, store, writer, solution, width, edit page, at)
  }

  if not is_result {
    out.size = at
    return
  }

  at = put(edit page, at, "  Result: ")
  if answer is some(text) {
    at = put(edit page, at, text)
  } else {
    if last.size <= 32 {
      page.copy32(last.start, at)
    } else {
      page.copy_items(last.start, at, last.size)
    }

    at += last.size
  }

  if step_count == 0 {
    at = put(edit page, at, ", since no rule for grade ")
    at = put_number(edit page, at, machine.grade)
    at = put(edit page, at, " applies")
  }

  out.size = put(edit page, at, "\n")
  if step_count > 0 and exercise.parts().any(part => store.may_divide_by_zero(part)) {
    out.size -= 1
    write_provisos(store, edit writer, provisos.divisors(store, exercise.parts()), edit out)
    out.add("\n")
  }
}

fn single_number(store: Store, line: Line) -> Fraction? {
  if line.parts() is [only] { store.value(only) } else { none }
}

// Returns where the steps end, and where the last one's expression is.
simd fn put_steps(
  labels: Labels,
  store: Store,
  writer: Writer,
  solution: Solution,
  width: Size,
  edit page: [u8],
  start: Size,
) -> (Size, Span) {
  var at = start, last = Span {}
  for index, rule in solution.rules {
    line = solution.lines[index + 1]
    at = put_step_number(edit page, at, index + 1)
    end = writer.put_parts(store, line.kind, line.parts(), edit page, at)
    last = Span { start: at, size: end - at }
    _ = put(edit page, end, spaces)
    label = labels.spans[rule]
    at = put_run(edit page, max(end, at + width), labels.text.bytes, label.start, label.size)
  }

  (at, last)
}

const spaces = [u8(' '); max_spill]

const step_numbers: List<u64> =
  List.filled_by(100, n => "{"{n}".pad_start(4)}.   ".bytes.load_le64(0))

inline fn put_step_number(edit page: [u8], at: Size, number: Size) -> Size {
  if number < step_numbers.size {
    page.store_le64(at, step_numbers[number])
    return at + 6
  }

  start = put_if(edit page, at, number < 1000, ' ')
  end = put_number(edit page, start, number)
  put(edit page, end, ". ")
}

fn write_provisos(store: Store, edit writer: Writer, divisors: [Term], edit out: Buffer) {
  for at, divisor in divisors {
    out.add(if at == 0 { ", provided that " } else { " and " })
    out.make_room(writer.measure(store, store.kind(divisor), [divisor]))
    out.size = writer.put_parts(store, store.kind(divisor), [divisor], edit out.bytes, out.size)
    out.add(" isn't 0")
  }
}

const undefined_result = "  Result: undefined, because it divides by 0 or has 0^0\n"

pub fn write_verdict(
  machine: Machine,
  store: Store,
  edit writer: Writer,
  verdict: Verdict,
  notation: Notation,
  edit out: Buffer,
) {
  match verdict {
    :not_solved => out.add("  Not solved: no rule for grade {machine.grade} goes further.\n")
    :always(letter, divisors) => {
      out.add("  Result: every {Char(letter)} is a solution")
      write_provisos(store, edit writer, divisors, edit out)
      out.add("\n")
    }
    :undefined => out.add(undefined_result)
    :misfit(letter, value) =>
      out.add("  Stopped: {write_value(letter, value, notation)} doesn't fit the exercise.\n")
    :checked(letter, rejected, solutions) => {
      for value in rejected {
        shown = write_value(letter, value, notation)
        out.add("  Rejected: {shown}, since the exercise is undefined there.\n")
      }

      out.add(if solutions.is_empty() { "  Result: no solution" } else { "  Result: " })
      for at, value in solutions {
        if at > 0 { out.add(" or ") }
        out.add(write_value(letter, value, notation))
      }

      out.add("\n")
    }
  }
}

fn write_value(letter: u8, value: Fraction, notation: Notation) -> Text {
  decimal = if notation is :decimals { value.to_decimal() } else { none }
  "{Char(letter)} = {decimal else value.text()}"
}

pub fn other_ending(book: Book, machine: Machine, solution: Solution) -> Text {
  step_count = solution.rules.size
  match solution.ending {
    :finished => panic("this ends in a result")
    :undefined => undefined_result
    :too_many_steps =>
      "  Stopped: still not finished after {step_count.with_noun("step", "steps")}.\n"
    :too_large(rule) =>
      "  Stopped: the next step, [{machine.rules[rule].name}], is too large to write.\n"
    :looped(found) => {
      earlier = if found.back_to_step == 0 { "the exercise" } else { "step {found.back_to_step}" }
      var out = "  Stopped: step {step_count} returns to {earlier}. Looping rules:\n"
      for rule in found.rules {
        out.add("      {rule_text.write_rule(book.store, machine.rules[rule])}\n")
      }

      out
    }
  }
}
