// Turns batches of an exercise sheet's lines into worked solutions.
import scan { ParseError }
import ./buffer { Buffer }
import ./compiler { Machine }
import ./endings { Notation }
import ./finder { Finder }
import ./layout { Layout }
import ./reading
import ./rules { Book, Grade }
import ./sheet { Batch, Job }
import ./skimming
import ./solver { Limits, Solution }
import ./terms { Store, Term }
import ./verdicts

// Exercises of one grade have many terms in common. So their terms, steps and text are kept until
// the grade changes or they take this much, which is little enough to stay in the processor's
// cache.
const default_store_bytes = 170_000

// A job is left unfinished once it has printed this much, since a short line can print megabytes.
const default_printed_bytes = 1 << 20

pub data Room { store_bytes: Int = default_store_bytes, printed_bytes: Int = default_printed_bytes }

pub type Worksheet {
  limits: Limits,
  room: Room,
  grade: Grade? = none,
  store: Store = Store(),
  finder: Finder,
  layout: Layout = Layout(),
  pending: List<Term> = [],
  solution: Solution = Solution {},
}
  // The steps that it remembers are never for another grade, or an earlier store's terms.
  claim @finder.grade == @grade and @finder.agrees_with(@store)

pub fn Worksheet.new(limits: Limits, room: Room = Room {}) -> Worksheet {
  Worksheet { limits, room, finder: Finder(limits.max_size) }
}

pub type Piece = text(List<u8>) | mistake(ParseError)

// Pages wait in memory, and pieces of one size can reuse each other's.
const piece_bytes = 2048

// This is what a batch prints, and has its number. `rest` has any of its lines that weren't worked.
pub data Page {
  number: Size,
  pieces: List<Piece> = [],
  text_size: Size = 0,
  has_failure: Bool = false,
  rest: Job? = none,
}

fn Page.take_text(edit self, edit out: Buffer) {
  for piece in out.written().chunks(piece_bytes) { @pieces.push(:text(piece)) }
  @text_size += out.size
  out.size = 0
}

pub fn Worksheet.work(edit self, job: Job) -> List<Page> {
  var room = @room.printed_bytes
  job.batches.map(batch => {
    page = @work_batch(job, batch, room)
    room -= page.text_size
    page
  })
}

fn Worksheet.work_batch(edit self, job: Job, batch: Batch, room: Int) -> Page {
  // An exercise is solved with the book's rules for its own grade, and no others.
  claim before solver.solve(machine) {
    last sheet.SheetPosition.pass returned some(grade) and machine.is_for(job.book, grade)
  }

  var page = Page { number: batch.number }, position = batch.start, at: Size = 0
  while at < batch.text.size and page.text_size + @layout.out.size <= room {
    line = reading.next_line(batch.text, edit at)
    {
      grade = position.pass(line) else continue
      machine = job.machine else panic("a job with exercises has a machine")
      if machine.grade != grade { panic("a job's exercises all have its grade") }

      @work_exercise(job.book, machine, position.exercise_count, line)
      page.has_failure |= @solution.ending.is_failure()
    } catch e {
      page.take_text(edit @layout.out)
      page.pieces.push(:mistake(ParseError { ..e, line: position.line_number }))
    }
  }

  if at < batch.text.size {
    rest = Batch { number: batch.number, start: position, text: batch.text[at..] }
    page.rest = job.with_only(rest)
  }

  page.take_text(edit @layout.out)
  page
}

// Room that's never used costs nothing, while a list that grows leaves its old copies behind.
fn Worksheet.reserve(edit self) {
  term_count = @room.store_bytes / terms.node_bytes + terms.preset_count
  @store.reserve(term_count)
  @finder.reserve(term_count)
  @layout.writer.reserve(term_count, @room.store_bytes)
  @layout.out.bytes.reserve(@room.store_bytes)
}

inline fn Worksheet.work_exercise(
  edit self,
  book: Book,
  machine: Machine,
  number: Size,
  line: [u8],
) {
  // Judging a solution neither hides a loop nor makes one up.
  claim if succeeds {
    solver.stops_at_first_return(@store, @solution.lines, @solution.rules, @solution.ending)
  }

  used = @store.byte_count() - machine.store.byte_count() + @layout.writer.text.size
  if @grade != machine.grade or used > @room.store_bytes {
    if @grade is none { @reserve() }
    @grade = machine.grade
    @store.reset_to(machine.store)
    @finder.forget(machine)
    @layout.writer.forget(@store)
  }

  exercise = skimming.skim(line, edit @store, edit @pending)
    else reading.parse(line.utf8_lossy(), edit @store)
  solver.solve(machine, edit @store, edit @finder, exercise, @limits, edit @solution)
  if @solution.ending is :finished {
    (first, last) = (@solution.lines[0], @solution.lines[@solution.rules.size])
    @solution.ending = verdicts.judge(@store, first, last, @limits.max_size)
  }

  // What could be read has only whole characters, so this is UTF-8.
  heading = line.cut('#').0.trim()
  @layout.write(machine, @store, number, heading, @solution)

  // In an exercise that could be read, a point can only be part of a decimal.
  notation: Notation = if heading.has('.') { :decimals } else { :fractions }
  endings.write(book, machine, @store, @solution, notation, edit @layout)
}
