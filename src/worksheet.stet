// Turns a batch of an exercise sheet's lines into worked solutions.
import scan { ParseError }
import ./buffer { Buffer }
import ./compiler { Machine }
import ./finder { Finder }
import ./layout { Labels }
import ./reading
import ./rules { Grade }
import ./sheet { Batch }
import ./skimming
import ./solver { Limits, Solution }
import ./terms { Store, Term }
import ./writing { Writer }

// Exercises of one grade have many terms in common. So each grade has a desk, which keeps those
// terms, their steps and their text until it's full. That never changes a solution.
type Desk { grade: Grade, store: Store, finder: Finder, writer: Writer = Writer(), labels: Labels }

const default_desk_bytes = 100_000

// Grades take turns at a desk if they differ by a multiple of this.
const desk_count = 16

// A batch is left unfinished once it has printed this much, since a short line can print megabytes.
const default_page_bytes = 1 << 19

pub data Room { desk_bytes: Int = default_desk_bytes, page_bytes: Int = default_page_bytes }

pub type Worksheet {
  limits: Limits,
  room: Room,
  desks: List<Box<Desk>?>,
  pending: List<Term> = [],
  solution: Solution = Solution {},
}

pub fn Worksheet.new(limits: Limits, room: Room = Room {}) -> Worksheet {
  Worksheet { limits, room, desks: List.filled_by(desk_count, _ => none) }
}

// A line that couldn't be read is reported after the first `printed_size` bytes of its page.
pub data Mistake { printed_size: Size, error: ParseError }

// `rest` has any lines of the batch that are still to be worked.
pub data Page {
  text: Buffer = Buffer(),
  mistakes: List<Mistake> = [],
  has_stopped_solution: Bool = false,
  rest: Batch? = none,
}

pub fn Worksheet.work(edit self, batch: Batch) -> Page {
  var page = Page {}, position = batch.start, at: Size = 0, current: Size = 0
  page.text.bytes.reserve(batch.text.size * 32)
  while at < batch.text.size {
    line = sheet.next_line(batch.text, edit at)
    {
      grade = position.pass(line) else continue
      if batch.machines[current].grade != grade {
        current = batch.machines.find_where(machine => machine.grade == grade)
          else panic("a batch has its grades' machines")
      }

      @work_exercise(batch.machines[current], position.exercise_count, line, edit page)
    } catch e {
      error = ParseError { ..e, line: position.line_number }
      page.mistakes.push(Mistake { printed_size: page.text.size, error })
    }

    if page.text.size > @room.page_bytes and at < batch.text.size {
      page.rest = Batch { start: position, text: batch.text[at..], machines: batch.machines }
      break
    }
  }

  page
}

fn Worksheet.work_exercise(edit self, machine: Machine, number: Size, line: [u8], edit page: Page) {
  edit place = @desks[Int(machine.grade) % desk_count]
  if place?.grade != machine.grade { place = Box.of(Desk(machine, @limits)) }
  edit desk = place else panic("the desk was just made")
  if desk.byte_count() > machine.store.byte_count() + @room.desk_bytes { desk.clear(machine) }

  exercise = skimming.skim(line, edit desk.store, edit @pending)
    else reading.parse(line.utf8_lossy(), edit desk.store)
  solver.solve(machine, edit desk.store, edit desk.finder, exercise, @limits, edit @solution)

  // What could be read has only whole characters, so this is UTF-8.
  heading = line.cut('#').0.trim()
  layout.write(
    machine,
    desk.labels,
    desk.store,
    edit desk.writer,
    number,
    heading,
    @solution,
    edit page.text,
  )
  page.has_stopped_solution |= @solution.ending is not :finished | :undefined
}

fn Desk.new(machine: Machine, limits: Limits) -> Desk {
  Desk {
    grade: machine.grade,
    store: machine.store,
    finder: Finder(limits.max_size),
    labels: Labels(machine.rules),
  }
}

fn Desk.byte_count(self) -> Int { @store.byte_count() + @writer.text.size }

fn Desk.clear(edit self, machine: Machine) {
  @store.reset_to(machine.store)
  @finder.forget()
  @writer.forget()
}
