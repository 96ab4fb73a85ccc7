// Lays out a worked solution, with a heading, numbered steps and a result.
import ./buffer { Buffer, max_number_size, max_spill, put, put_first, put_if, put_number }
import ./compiler { Machine }
import ./rule_text
import ./solver { Solution }
import ./terms { Store, Term }
import ./writing { Span, Writer }

// Rules' names line up in a column, except after lines that are longer than this.
const max_aligned_width = 60

// `labels` says where in `names` to find what ends the line of a step by each rule.
pub type Layout {
  writer: Writer = Writer(),
  lines: List<Span> = [],
  divisors: List<Term> = [],
  names: Buffer = Buffer(),
  labels: List<Span> = [],
  longest_label: Size = 0,
}

pub fn Layout.new(machine: Machine) -> Layout {
  var layout = Layout {}
  for rule in machine.rules {
    label = "   [{rule.name}]\n"
    layout.labels.push(Span { start: layout.names.size, size: label.size })
    layout.longest_label = max(layout.longest_label, label.size)
    layout.names.add(label)
  }

  layout
}

pub fn Layout.byte_count(self) -> Int { @writer.text.size }

// Call this before using another store.
pub fn Layout.forget(edit self) { @writer.forget() }

// `number` is the exercise's, and `heading` is how it was typed.
pub fn Layout.write(
  edit self,
  machine: Machine,
  store: Store,
  number: Size,
  heading: [u8],
  solution: Solution,
  edit out: Buffer,
) {
  exercise = @writer.write(store, solution.exercise)
  var width: Size = 0, last = exercise
  @lines.clear()
  for step in solution.steps {
    last = @writer.write(store, step.term)
    @lines.push(last)
    width = max(width, if last.size <= max_aligned_width { last.size } else { 0 })
  }

  // Every line has a number and a few words at most, besides its expression and its label.
  line_room = max_number_size + 2 * max_spill + @longest_label
  text = @writer.text.bytes[..]
  out.make_room(
    heading.size + @writer.text.size - exercise.start + last.size + (@lines.size + 3) * line_room
  )

  edit page = out.bytes[..]
  var at = put_if(edit page, out.size, number != 1, '\n')
  at = put(edit page, at, "Exercise ")
  at = put_number(edit page, at, number)
  at = put(edit page, at, " (grade ")
  at = put_number(edit page, at, machine.grade)
  at = put(edit page, at, "): ")
  at = put(edit page, at, heading)
  at = put(edit page, at, "\n      ")
  at = put_span(edit page, at, text, exercise)
  at = put(edit page, at, "\n")
  for index, line in @lines {
    at = put_step_number(edit page, at, index + 1)
    end = put_span(edit page, at, text, line)
    _ = put(edit page, end, spaces)
    label = @labels[solution.steps[index].rule]
    at = put_span(edit page, max(end, at + width), @names.bytes, label)
  }

  if solution.ending is :finished {
    at = put(edit page, at, "  Result: ")
    at = put_span(edit page, at, text, last)
    if @lines.is_empty() {
      at = put(edit page, at, ", since no rule for grade ")
      at = put_number(edit page, at, machine.grade)
      at = put(edit page, at, " applies")
    }
  }

  out.size = at
  if solution.ending is not :finished { return out.add(other_ending(machine, store, solution)) }
  if not @lines.is_empty() { @write_provisos(store, solution.exercise, edit out) }
  out.add("\n")
}

const spaces = [u8(' '); max_spill]

inline fn put_span(edit page: [u8], at: Size, text: [u8], span: Span) -> Size {
  put_first(edit page, at, text[span.start..], span.size)
}

const step_numbers: List<u64> =
  List.filled_by(100, n => "{"{n}".pad_start(4)}.   ".bytes.load_le64(0))

inline fn put_step_number(edit page: [u8], at: Size, number: Size) -> Size {
  if number < step_numbers.size {
    page.store_le64(at, step_numbers[number])
    return at + 6
  }

  start = put_if(edit page, at, number < 1000, ' ')
  end = put_number(edit page, start, number)
  put(edit page, end, ". ")
}

// Canceling hides the values for which an exercise is undefined, so its result has to name them.
fn Layout.write_provisos(edit self, store: Store, exercise: Term, edit out: Buffer) {
  @divisors.clear()
  find_divisors(store, exercise, edit @divisors)
  for at, divisor in @divisors {
    out.add(if at == 0 { ", provided that " } else { " and " })
    span = @writer.write(store, divisor)
    out.add(@writer.text.written()[span.start..])
    out.add(" isn't 0")
  }
}

// Adds the divisors that have letters, in written order.
fn find_divisors(store: Store, term: Term, edit divisors: List<Term>) {
  if not store.divides_by_letter(term) { return }

  parts = store.children(term)
  if store.divisor(store.kind(term), parts) is some(divisor) and store.has_letter(divisor) {
    divisors.push_unique(divisor)
  }

  for part in parts { find_divisors(store, part, edit divisors) }
}

fn other_ending(machine: Machine, store: Store, solution: Solution) -> Text {
  step_count = solution.steps.size
  match solution.ending {
    :finished => panic("this ends in a result")
    :undefined => "  Result: undefined, because it divides by 0 or has 0^0\n"
    :too_many_steps =>
      "  Stopped: still not finished after {step_count.with_noun("step", "steps")}.\n"
    :too_large(rule) =>
      "  Stopped: the next step, [{machine.rules[rule].name}], is too large to write.\n"
    :looped(found) => {
      earlier = if found.back_to_step == 0 { "the exercise" } else { "step {found.back_to_step}" }
      var out = "  Stopped: step {step_count} returns to {earlier}. Looping rules:\n"
      for rule in found.rules {
        out.add("      {rule_text.write_rule(store, machine.rules[rule])}\n")
      }

      out
    }
  }
}
