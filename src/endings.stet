// Every way that a solution can end, whether that's a failure, and what it prints.
//
// The solver says why it stopped taking steps. If that's because it has `finished`, then
// `verdicts.judge` looks at the last line, and may put another ending in its place.
import ./compiler { Machine }
import ./divisors
import ./fraction { Fraction }
import ./layout { Layout }
import ./rule_text
import ./rules { Book }
import ./solver { Solution }
import ./terms { Store, Term }
import ./trail { Loop }

pub type Ending =
  // No rule applies, and the last line is the result.
  | finished
  // A line shows that the exercise has no value, or parts with no letters hide that.
  | undefined
  // These cut the steps short.
  | looped(Loop)
  | too_many_steps
  | too_large(rule: u32)
  // These are for an equation in one letter, once no rule applies to it.
  | not_solved
  | always(letter: u8, nonzero: List<Term>)
  | misfit(letter: u8, Fraction)
  // Both lists ascend, without repeats.
  | checked(letter: u8, rejected: List<Fraction>, solutions: List<Fraction>)

// A failure is printed as "Stopped", and makes the exit code 1.
pub fn Ending.is_failure(self) -> Bool {
  match self {
    :looped(_) | :too_many_steps | :too_large(_) | :misfit(_, _) => true
    :finished | :undefined | :not_solved | :always(_, _) | :checked(_, _, _) => false
  }
}

// This is how an answer's numbers are written. The working is always in fractions.
pub type Notation = fractions | decimals

// Returns none if the value stays a fraction. One whose decimal never ends always does, since
// nothing is rounded.
fn Notation.decimal(self, value: Fraction) -> Text? {
  if self is :decimals { value.to_decimal() } else { none }
}

// Writes the solution's ending below its steps, which have to be the last that `out` has written.
pub inline fn write(
  book: Book,
  machine: Machine,
  store: Store,
  solution: Solution,
  notation: Notation,
  edit out: Layout,
) {
  step_count = solution.rules.size
  match solution.ending {
    :finished => {
      out.add("  Result: ")
      if solution.lines[step_count].parts() is [only]
          and store.value(only) is some(value)
          and notation.decimal(value) is some(decimal) {
        out.add(decimal)
      } else {
        out.add_last_line()
      }

      exercise = solution.lines[0].parts()
      if step_count == 0 {
        out.add(", since no rule for grade ")
        out.add_number(machine.grade)
        out.add(" applies")
      } else if exercise.any(part => store.may_divide_by_zero(part)) {
        write_provisos(store, divisors.with_letters(store, exercise), edit out)
      }
    }
    :undefined => out.add("  Result: undefined, because it divides by 0 or has 0^0")
    :looped(found) => {
      earlier = if found.back_to_step == 0 { "the exercise" } else { "step {found.back_to_step}" }
      out.add("  Stopped: step {step_count} returns to {earlier}. Looping rules:")
      for rule in found.rules {
        out.add("\n      {rule_text.write_rule(book.store, machine.rules[rule])}")
      }
    }
    :too_many_steps =>
      out.add("  Stopped: still not finished after {step_count.with_noun("step", "steps")}.")
    :too_large(rule) =>
      out.add("  Stopped: the next step, [{machine.rules[rule].name}], is too large to write.")
    :not_solved => out.add("  Not solved: no rule for grade {machine.grade} goes further.")
    :always(letter, nonzero) => {
      out.add("  Result: every {Char(letter)} is a solution")
      write_provisos(store, nonzero, edit out)
    }
    :misfit(letter, value) => {
      out.add("  Stopped: ")
      write_value(letter, value, notation, edit out)
      out.add(" doesn't fit the exercise.")
    }
    :checked(letter, rejected, solutions) => {
      for value in rejected {
        out.add("  Rejected: ")
        write_value(letter, value, notation, edit out)
        out.add(", since the exercise is undefined there.\n")
      }

      out.add(if solutions.is_empty() { "  Result: no solution" } else { "  Result: " })
      for at, value in solutions {
        if at > 0 { out.add(" or ") }
        write_value(letter, value, notation, edit out)
      }
    }
  }

  out.add("\n")
}

fn write_value(letter: u8, value: Fraction, notation: Notation, edit out: Layout) {
  out.add([letter])
  out.add(" = ")
  out.add(notation.decimal(value) else value.text())
}

fn write_provisos(store: Store, nonzero: [Term], edit out: Layout) {
  for at, divisor in nonzero {
    out.add(if at == 0 { ", provided that " } else { " and " })
    out.add_term(store, divisor)
    out.add(" isn't 0")
  }
}
