// Cuts an exercise sheet into batches of whole lines, which can be worked in any order.
//
// A line such as `grade 7` sets the grade of the exercises below it.
import ./compiler { Machine }
import ./reading { Reader }
import ./rule_text
import ./rules { Book, Grade }

// This is all that the lines so far mean for those below.
pub data Position { line_number: Size = 0, exercise_count: Size = 0, grade: Grade? }

// Moves past the line, and returns its grade if it's an exercise. One that can't be read still
// takes up its number.
pub inline fn Position.pass(edit self, line: [u8]) -> Grade? {
  @line_number += 1
  if line.first() is some(first) and exercise_starts.has(first) and @grade is some(grade) {
    @exercise_count += 1
    return grade
  }

  @pass_any(line.utf8_lossy())
}

// A line that begins with one of these can only be an exercise.
const exercise_starts = ascii_set_where(c => c is '$'..='~' and c is not 'g' | 'G')

fn Position.pass_any(edit self, line: Str) -> Grade? {
  var reader = Reader(line)
  if reader.input.skip_to_token() is none { return none }

  if reader.input.eat("grade") or reader.input.eat("Grade") or reader.input.eat("GRADE") {
    @grade = none  // If this line is mistyped, the last grade's rules mustn't be used below it.
    grade = rule_text.read_grade(edit reader.input)
    _ = reader.input.eat_token(":")
    if reader.input.skip_to_token() is not none {
      fail reader.input.error("a grade goes on a line of its own")
    }

    @grade = grade
    return none
  }

  @exercise_count += 1
  @grade else fail reader.input.error("this has no grade, so put a line such as `grade 7` above it")
}

// Returns the line that begins at `at`, without its LF or CR LF, and moves `at` past it.
pub inline fn next_line(text: [u8], edit at: Size) -> [u8] {
  rest = text[at..]
  size = rest.find_or_end('\n')
  at += min(size + 1, rest.size)
  rest[..size - Int(0 < size < rest.size and rest[size - 1] == '\r')]
}

// `machines` has one for each grade that the batch's exercises have.
pub data Batch {
  start: Position,
  text: List<u8>,
  book: Frozen<Book>,
  machines: List<Frozen<Machine>>,
}

pub type Sheet {
  book: Frozen<Book>,
  position: Position,
  machines: Map<Grade, Frozen<Machine>> = Map(),
}

// `grade` is for the exercises above the first `grade` line.
pub fn Sheet.new(take book: Book, grade: Grade?) -> Sheet {
  Sheet { book: Frozen.of(book), position: Position { grade } }
}

// Makes a batch of the sheet's next lines. Only the very last may lack its line break.
pub fn Sheet.batch(edit self, lines: [u8]) -> Batch {
  text = if @position.line_number == 0 { lines.strip_prefix("\u{feff}") else lines } else { lines }
  var batch = Batch { start: @position, text, book: @book, machines: [] }
  var at: Size = 0, last_grade: Grade? = none
  while at < text.size {
    // A mistake is reported when the batch is worked.
    grade = (@position.pass(next_line(text, edit at)) catch _ { none }) else continue
    if replace(edit last_grade, grade) == grade { continue }
    if batch.machines.any(machine => machine.grade == grade) { continue }

    batch.machines.push(
      @machines.get_or_insert_by(grade, () => Frozen.of(compiler.compile(@book, grade)))
    )
  }

  batch
}
