// Turns a batch of an exercise sheet's lines into worked solutions.
import scan { ParseError }
import ./buffer { Buffer }
import ./compiler { Machine }
import ./finder { Finder }
import ./layout
import ./reading
import ./rules { Grade }
import ./sheet { Batch }
import ./skimming
import ./solver { Limits, Solution }
import ./terms { Store, Term }
import ./writing { Writer }

// Exercises of one grade have many terms in common. So their terms, steps and text are kept until
// the grade changes or they take this much, which is little enough to stay in the processor's
// cache.
const default_store_bytes = 40_000

// A batch is left unfinished once it has printed this much, since a short line can print megabytes.
const default_page_bytes = 1 << 19

pub data Room { store_bytes: Int = default_store_bytes, page_bytes: Int = default_page_bytes }

pub type Worksheet {
  limits: Limits,
  room: Room,
  grade: Grade? = none,
  store: Store = Store(),
  finder: Finder,
  writer: Writer = Writer(),
  pending: List<Term> = [],
  solution: Solution = Solution {},
}

pub fn Worksheet.new(limits: Limits, room: Room = Room {}) -> Worksheet {
  Worksheet { limits, room, finder: Finder(limits.max_size) }
}

// A line that couldn't be read is reported after the first `printed_size` bytes of its page.
pub data Mistake { printed_size: Size, error: ParseError }

// `rest` has any lines of the batch that are still to be worked.
pub data Page {
  text: Buffer = Buffer(),
  mistakes: List<Mistake> = [],
  has_stopped_solution: Bool = false,
  rest: Batch? = none,
}

pub fn Worksheet.work(edit self, batch: Batch) -> Page {
  var page = Page {}, position = batch.start, at: Size = 0, current: Size = 0
  page.text.bytes.reserve(batch.text.size * 32)
  while at < batch.text.size {
    line = sheet.next_line(batch.text, edit at)
    {
      grade = position.pass(line) else continue
      if batch.machines[current].grade != grade {
        current = batch.machines.find_where(machine => machine.grade == grade)
          else panic("a batch has its grades' machines")
      }

      @work_exercise(batch.machines[current], position.exercise_count, line, edit page.text)
      if @solution.ending is not :finished {
        page.text.add(layout.other_ending(batch.book, batch.machines[current], @solution))
        page.has_stopped_solution |= @solution.ending is not :undefined
      }
    } catch e {
      error = ParseError { ..e, line: position.line_number }
      page.mistakes.push(Mistake { printed_size: page.text.size, error })
    }

    if page.text.size > @room.page_bytes and at < batch.text.size {
      page.rest = Batch { ..batch, start: position, text: batch.text[at..] }
      break
    }
  }

  page
}

fn Worksheet.work_exercise(
  edit self,
  machine: Machine,
  number: Size,
  line: [u8],
  edit out: Buffer,
) {
  used = @store.byte_count() - machine.store.byte_count() + @writer.text.size
  if @grade != machine.grade or used > @room.store_bytes {
    @grade = machine.grade
    @store.reset_to(machine.store)
    @finder.forget(machine)
    @writer.forget(@store)
  }

  exercise = skimming.skim(line, edit @store, edit @pending)
    else reading.parse(line.utf8_lossy(), edit @store)
  solver.solve(machine, edit @store, edit @finder, exercise, @limits, edit @solution)

  // What could be read has only whole characters, so this is UTF-8.
  heading = line.cut('#').0.trim()
  layout.write(machine, @store, edit @writer, number, heading, @solution, edit out)
}
