// Cuts an exercise sheet into batches of whole lines, which can be worked in any order, and
// gathers them by grade. Working one grade for longer is faster, since its exercises are alike.
//
// A line such as `grade 7` sets the grade of the exercises below it, and a heading ends it.
import unicode
import ./compiler { Machine }
import ./reading { Reader, next_line }
import ./rule_text
import ./rules { Book, Grade }

// This is all that the lines so far mean for those below.
pub data SheetPosition { line_number: Size = 0, exercise_count: Size = 0, grade: Grade? }

// Moves past the line, and returns its grade if it's an exercise. One that can't be read still
// takes up its number.
pub inline fn SheetPosition.pass(edit self, line: [u8]) -> Grade? {
  @line_number += 1
  if is_plain_exercise(line) and @grade is some(grade) {
    @exercise_count += 1
    return grade
  }

  @pass_any(line.utf8_lossy())
}

// Says that the line can only be an exercise. Even a mistyped "grade" has a g or an r, and a
// heading's first bytes are all letters or parts of them.
inline fn is_plain_exercise(line: [u8]) -> Bool {
  line.first() is some('$'..='~')
    and line.find_in(g_or_r) is none
    and line.first_items(min_heading_letters).any(byte => byte < 0x80 and not byte.is_letter())
}

const g_or_r = ascii_set("gGrR")

fn SheetPosition.pass_any(edit self, line: Str) -> Grade? {
  var reader = Reader(line)
  if reader.input.skip_to_token() is none { return none }

  if mentions_grade(line.cut('#').0) {
    @grade = none  // If this line is mistyped, the last grade's rules mustn't be used below it.
    if not (reader.input.eat("grade") or reader.input.eat("Grade") or reader.input.eat("GRADE")) {
      fail reader.input.error("to set the grade, write a line such as `grade 7`")
    }

    grade = rule_text.read_grade(edit reader.input)
    _ = reader.input.eat_token(":")
    if reader.input.skip_to_token() is not none {
      fail reader.input.error("a grade goes on a line of its own")
    }

    @grade = grade
    return none
  }

  if is_heading(line) {
    @grade = none  // The exercises below it may be for other pupils.
    fail reader.input.error(
      "this looks like a heading, but a title begins with `#`, and kindergarten is `grade 0`"
    )
  }

  @exercise_count += 1
  @grade else fail reader.input.error("this has no grade, so put a line such as `grade 7` above it")
}

const min_heading_letters = 4

// Letters with a bracket straight after them are a function or a product, as in sqrt(4).
fn is_heading(line: Str) -> Bool {
  // Joining two files can leave a byte-order mark, which is as invisible as a space.
  text = unicode.trim_where(line, c => c.is_space() or c == '\u{feff}')
  (word, rest) = unicode.split_prefix_where(text, is_letter_or_mark)
  word.char_count() >= min_heading_letters and rest.get(0) is not some('(' | '[')
}

// An accent may be stored apart from its letter, and many alphabets write their vowels as marks.
fn is_letter_or_mark(c: Char) -> Bool {
  unicode.is_letter(c) or unicode.category(c) is :nonspacing_mark | :spacing_mark | :enclosing_mark
}

const grade_word = "grade".char_list()

fn mentions_grade(text: Str) -> Bool {
  typed = text.lower_ascii().char_list()
  for at in 0..typed.size {
    if nearly_starts_with(typed[at..], grade_word) { return true }
  }

  false
}

// Allows one character to be missing, extra, wrong or swapped with the next.
fn nearly_starts_with(typed: [Char], word: [Char]) -> Bool {
  var same = 0
  while same < word.size and typed.get(same) == word[same] { same += 1 }

  (rest, wanted) = (typed[same..], word[same..])
  if wanted.size <= 1 { return true }
  if rest.is_empty() { return false }
  rest.starts_with(wanted[1..])
    or rest[1..].starts_with(wanted)
    or rest[1..].starts_with(wanted[1..])
    or (rest.starts_with([wanted[1], wanted[0]]) and rest[2..].starts_with(wanted[2..]))
}

// These are consecutive lines, whose exercises all have one grade. Batches are numbered in order.
pub data Batch { number: Size, start: SheetPosition, text: List<u8> }

// These batches have the same grade. There's no machine if they have no exercises.
pub type Job {
  pub readonly book: Frozen<Book>,
  pub readonly machine: Frozen<Machine>?,
  pub readonly batches: List<Batch> = [],
  size: Size = 0,
}
  claim if @machine is some(machine) { machine.is_for(@book, machine.grade) }

pub fn Job.with_only(self, take batch: Batch) -> Job {
  Job { book: @book, machine: @machine, size: batch.text.size, batches: [batch] }
}

// A batch or a job takes no more lines once it has this much of the sheet.
const batch_bytes = 1024
const job_bytes = 12_000

pub type Sheet {
  book: Frozen<Book>,
  position: SheetPosition,
  batch_count: Size = 0,
  machines: Map<Grade, Frozen<Machine>> = Map(),
}
  claim every grade, machine in @machines { machine.is_for(@book, grade) }

// `grade` is for the exercises above the first `grade` line.
pub fn Sheet.new(take book: Book, grade: Grade?) -> Sheet {
  Sheet { book: Frozen.of(book), position: SheetPosition { grade } }
}

// Makes jobs of the sheet's next lines. Only the very last may lack its line break.
pub fn Sheet.jobs(edit self, lines: [u8]) -> List<Job> {
  text = if @position.line_number == 0 { lines.strip_prefix("\u{feff}") else lines } else { lines }
  var jobs = List<Job>(), at: Size = 0
  while at < text.size {
    (batch, grade) = @next_batch(text, edit at)
    found = jobs.find_last_where(job => job.machine?.grade == grade and job.size < job_bytes)
    if found is none {
      machine = grade.map(each => @machine(each))
      jobs.push(Job { book: @book, machine })
    }

    edit job = jobs[found else (jobs.size - 1)]
    job.size += batch.text.size
    job.batches.push(batch)
  }

  jobs
}

// Returns the batch that begins at `at` and its exercises' grade, and moves `at` past it.
fn Sheet.next_batch(edit self, text: [u8], edit at: Size) -> (Batch, Grade?) {
  (start, first) = (@position, at)
  var grade: Grade? = none
  while at < min(text.size, first + batch_bytes) {
    var position = @position, end = at

    // A mistake is reported when the batch is worked.
    if (position.pass(next_line(text, edit end)) catch _ { none }) is some(own) {
      if grade is some(other) and other != own { break }
      grade = own
    }

    (@position, at) = (position, end)
  }

  @batch_count += 1
  (Batch { number: @batch_count - 1, start, text: text[first..at] }, grade)
}

fn Sheet.machine(edit self, grade: Grade) -> Frozen<Machine> {
  claim result.is_for(@book, grade) and identical(@book, old @book)

  @machines.get_or_insert_by(grade, () => Frozen.of(compiler.compile(@book, grade)))
}
