// Lays out a worked solution, with a heading, numbered steps and a result.
import ./buffer { Buffer, max_number_size, max_spill, put, put_first, put_if, put_number }
import ./compiler { Machine }
import ./rule_text
import ./rules { Rule }
import ./solver { Solution }
import ./terms { Store, Term }
import ./writing { Span, Writer }

// Rules' names line up in a column, except after lines that are longer than this.
const max_aligned_width = 60

// This is what ends the line of a step, for each of a machine's rules.
pub type Labels { text: Buffer = Buffer(), spans: List<Span> = [], longest: Size = 0 }

pub fn Labels.new(listed: [Rule]) -> Labels {
  var labels = Labels {}
  for rule in listed {
    label = "   [{rule.name}]\n"
    labels.spans.push(Span { start: labels.text.size, size: label.size })
    labels.longest = max(labels.longest, label.size)
    labels.text.add(label)
  }

  labels
}

// A solution's lines are written in `draft` first, to find how wide they are.
pub type Layout { draft: Buffer = Buffer(), spans: List<Span> = [] }

pub fn Layout.new() -> Layout { Layout {} }

// `number` is the exercise's, and `heading` is how it was typed.
pub fn Layout.write(
  edit self,
  machine: Machine,
  labels: Labels,
  store: Store,
  edit writer: Writer,
  number: Size,
  heading: [u8],
  solution: Solution,
  edit out: Buffer,
) {
  var width: Size = 0
  @draft.size = 0
  @spans.clear()
  for index, line in solution.lines {
    start = @draft.size
    writer.write_parts(store, line.kind, line.parts(), edit @draft)
    size = @draft.size - start
    @spans.push(Span { start, size })
    width = max(width, if (size <= max_aligned_width) & (index > 0) { size } else { 0 })
  }

  // Every line has a number and a few words at most, besides its expression and its label.
  line_room = max_number_size + 2 * max_spill + labels.longest
  (text, last) = (@draft.bytes[..], @spans[@spans.size - 1])
  out.make_room(heading.size + @draft.size + last.size + (@spans.size + 2) * line_room)

  edit page = out.bytes[..]
  var at = put_if(edit page, out.size, number != 1, '\n')
  at = put(edit page, at, "Exercise ")
  at = put_number(edit page, at, number)
  at = put(edit page, at, " (grade ")
  at = put_number(edit page, at, machine.grade)
  at = put(edit page, at, "): ")
  at = put(edit page, at, heading)
  at = put(edit page, at, "\n      ")
  at = put_span(edit page, at, text, @spans[0])
  at = put(edit page, at, "\n")
  for index, rule in solution.rules {
    at = put_step_number(edit page, at, index + 1)
    end = put_span(edit page, at, text, @spans[index + 1])
    _ = put(edit page, end, spaces)
    at = put_span(edit page, max(end, at + width), labels.text.bytes, labels.spans[rule])
  }

  if solution.ending is :finished {
    at = put(edit page, at, "  Result: ")
    at = put_span(edit page, at, text, last)
    if solution.rules.is_empty() {
      at = put(edit page, at, ", since no rule for grade ")
      at = put_number(edit page, at, machine.grade)
      at = put(edit page, at, " applies")
    }
  }

  out.size = at
  if solution.ending is not :finished { return out.add(other_ending(machine, store, solution)) }

  exercise = solution.lines[0].parts()
  if not solution.rules.is_empty() and exercise.any(part => store.divides_by_letter(part)) {
    write_provisos(store, edit writer, exercise, edit out)
  }

  out.add("\n")
}

const spaces = [u8(' '); max_spill]

inline fn put_span(edit page: [u8], at: Size, text: [u8], span: Span) -> Size {
  put_first(edit page, at, text[span.start..], span.size)
}

const step_numbers: List<u64> =
  List.filled_by(100, n => "{"{n}".pad_start(4)}.   ".bytes.load_le64(0))

inline fn put_step_number(edit page: [u8], at: Size, number: Size) -> Size {
  if number < step_numbers.size {
    page.store_le64(at, step_numbers[number])
    return at + 6
  }

  start = put_if(edit page, at, number < 1000, ' ')
  end = put_number(edit page, start, number)
  put(edit page, end, ". ")
}

// Canceling hides the values for which an exercise is undefined, so its result has to name them.
fn write_provisos(store: Store, edit writer: Writer, exercise: [Term], edit out: Buffer) {
  var divisors = List<Term>()
  for part in exercise { find_divisors(store, part, edit divisors) }
  for at, divisor in divisors {
    out.add(if at == 0 { ", provided that " } else { " and " })
    writer.write_parts(store, store.kind(divisor), [divisor], edit out)
    out.add(" isn't 0")
  }
}

// Adds the divisors that have letters, in written order.
fn find_divisors(store: Store, term: Term, edit divisors: List<Term>) {
  if not store.divides_by_letter(term) { return }

  parts = store.children(term)
  if store.divisor(store.kind(term), parts) is some(divisor) and store.has_letter(divisor) {
    divisors.push_unique(divisor)
  }

  for part in parts { find_divisors(store, part, edit divisors) }
}

fn other_ending(machine: Machine, store: Store, solution: Solution) -> Text {
  step_count = solution.rules.size
  match solution.ending {
    :finished => panic("this ends in a result")
    :undefined => "  Result: undefined, because it divides by 0 or has 0^0\n"
    :too_many_steps =>
      "  Stopped: still not finished after {step_count.with_noun("step", "steps")}.\n"
    :too_large(rule) =>
      "  Stopped: the next step, [{machine.rules[rule].name}], is too large to write.\n"
    :looped(found) => {
      earlier = if found.back_to_step == 0 { "the exercise" } else { "step {found.back_to_step}" }
      var out = "  Stopped: step {step_count} returns to {earlier}. Looping rules:\n"
      for rule in found.rules {
        out.add("      {rule_text.write_rule(store, machine.rules[rule])}\n")
      }

      out
    }
  }
}
