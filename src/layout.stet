// Lays out a solution's heading and its numbered steps. What goes below them is in endings.stet.
import ./buffer { Buffer, max_number_size, max_spill, put, put_if, put_number, put_run }
import ./compiler { Machine }
import ./labels { Labels }
import ./solver { Solution }
import ./terms { Store, Term }
import ./writing { Span, Writer }

// Rules' names line up in a column, except after lines that are longer than this.
const max_aligned_width = 60

// `last_line` says where in `out` the latest exercise or step has its expression.
pub type Layout {
  pub writer: Writer = Writer(),
  pub out: Buffer = Buffer(),
  last_line: Span = Span {},
}

pub fn Layout.new() -> Layout { Layout {} }

// `number` is the exercise's, and `heading` is how it was typed.
pub simd fn Layout.write(
  edit self,
  machine: Machine,
  store: Store,
  number: Size,
  heading: [u8],
  solution: Solution,
) {
  labels = machine.labels
  @writer.catch_up(store)
  (exercise, step_count) = (solution.lines[0], solution.rules.size)
  var total = @writer.measure(store, exercise.kind, exercise.parts()), width: Size = 0
  for line in solution.lines[1..] {
    size = @writer.measure(store, line.kind, line.parts())
    total += size
    width = max(width, if size <= max_aligned_width { size } else { 0 })
  }

  // Every line has a number and a few words at most, besides its expression and its label.
  line_room = max_number_size + max_spill + labels.longest
  @out.make_room(heading.size + total + (step_count + 2) * line_room)

  edit page = @out.bytes[..]
  var at = put_if(edit page, @out.size, number != 1, '\n')
  at = put(edit page, at, "Exercise ")
  at = put_number(edit page, at, number)
  at = put(edit page, at, " (grade ")
  at = put_number(edit page, at, machine.grade)
  at = put(edit page, at, "): ")
  at = put(edit page, at, heading)
  at = put(edit page, at, "\n      ")
  end = @writer.put_parts(store, exercise.kind, exercise.parts(), edit page, at)
  @last_line = Span { start: at, size: end - at }
  at = put(edit page, end, "\n")
  if step_count > 0 {
    (at, @last_line) = put_steps(labels, store, @writer, solution, width, edit page, at)
  }

  @out.size = at
}

// Returns where the steps end, and where the last one's expression is.
simd fn put_steps(
  labels: Labels,
  store: Store,
  writer: Writer,
  solution: Solution,
  width: Size,
  edit page: [u8],
  start: Size,
) -> (Size, Span) {
  var at = start, last = Span {}
  for index, rule in solution.rules {
    line = solution.lines[index + 1]
    at = put_step_number(edit page, at, index + 1)
    end = writer.put_parts(store, line.kind, line.parts(), edit page, at)
    last = Span { start: at, size: end - at }
    _ = put(edit page, end, spaces)
    label = labels.spans[rule]
    at = put_run(edit page, max(end, at + width), labels.text.bytes, label.start, label.size)
  }

  (at, last)
}

const spaces = [u8(' '); max_spill]

const step_numbers: List<u64> =
  List.filled_by(100, n => "{"{n}".pad_start(4)}.   ".bytes.load_le64(0))

inline fn put_step_number(edit page: [u8], at: Size, number: Size) -> Size {
  if number < step_numbers.size {
    page.store_le64(at, step_numbers[number])
    return at + 6
  }

  start = put_if(edit page, at, number < 1000, ' ')
  end = put_number(edit page, start, number)
  put(edit page, end, ". ")
}

// These add to the ending of the solution that was written last.
pub inline fn Layout.add(edit self, text: [u8]) { @out.add(text) }

pub inline fn Layout.add_number(edit self, number: Size) {
  @out.make_room(max_number_size)
  @out.size = put_number(edit @out.bytes, @out.size, number)
}

pub fn Layout.add_term(edit self, store: Store, term: Term) {
  @out.make_room(@writer.measure(store, store.kind(term), [term]))
  @out.size = @writer.put_parts(store, store.kind(term), [term], edit @out.bytes, @out.size)
}

pub inline fn Layout.add_last_line(edit self) {
  @out.make_room(@last_line.size)
  if @last_line.size <= 32 {
    @out.bytes.copy32(@last_line.start, @out.size)
  } else {
    @out.bytes.copy_items(@last_line.start, @out.size, @last_line.size)
  }

  @out.size += @last_line.size
}
