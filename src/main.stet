// The `algebra` command. This is the only module that reads or writes anything.
import cli
import cores
import io
import net { ThisCore }
import scan { ParseError }
import ./compiler
import ./rule_bytes
import ./rule_text
import ./rules { Book, Grade }
import ./sheet { Job, Sheet }
import ./solver { Limits, MaxSize }
import ./starter
import ./worksheet { Page, Worksheet }

// Prints worked solutions to algebra exercises, one rule at a time.
type Command =
  | solve(exercises: cli.File?, SolveOptions)  // work the exercises in a file or standard input
  | rules(RuleOptions)                         // print the rules, as text that you can edit
  | bytecode(grade: Grade, RuleOptions)        // print the matching machine for a grade
  | pack(PackOptions)                          // save the rules as a compact byte file

data SolveOptions {
  rules: cli.File?,  // use these rules in place of the starter set
  grade: Grade?,  // the grade of exercises with no `grade` line above them
  max_steps: MaxSteps = solver.default_max_steps,  // stop a solution after this many steps
  max_size: MaxSize = solver.default_max_size,  // stop before a step with more symbols than this
}

data RuleOptions {
  rules: cli.File?,  // use these rules in place of the starter set
}

data PackOptions {
  rules: cli.File?,  // pack these rules in place of the starter set
  out: cli.File,     // the file to write
}

type MaxSteps = Int where it >= 1

Command is cli.Cli

// Nothing was done, because of a file that can't be used.
data Unusable { message: Text }

fn main() -> u8 {
  command = cli.read<Command>("algebra") catch e { return report_usage(e) }
  run(command) catch e {
    io.print_error(match e {
      Unusable(problem) => "algebra: {problem.message}"
      io.Error(problem) => "algebra: {problem.unquoted()}"
    })

    2
  }
}

fn report_usage(error: cli.Error) -> u8 {
  // The library's own message leaves out the range if the number is too large for an Int.
  if error.reason is :invalid and error.name == "--max-size" {
    return cli.report(cli.invalid("algebra", "--max-size must be 1 to {solver.largest_max_size}"))
  }

  cli.report(error)
}

fn run(command: Command) -> u8 {
  match command {
    :solve(exercises, options) => return solve(exercises, options)
    :rules(options) if options.rules is none => print(starter.text)
    :rules(options) => print(rule_text.write_book(load_rules(options.rules)))
    :bytecode(grade, options) => print(compiler.compile(load_rules(options.rules), grade).listing())
    :pack(options) => pack(options)
  }

  0
}

// Each core has a worksheet of its own.
port Worksheets {
  work(core: Int, job: Job) -> List<Page>
}

locked type CoreWorksheet { worksheet: Worksheet }

CoreWorksheet is Worksheets {
  fn work(edit self, _core: Int, job: Job) -> List<Page> { @worksheet.work(job) }
}

// Other cores are only started once this much of the sheet has been read.
const short_sheet_bytes = 8192

// Returns 1 if any line couldn't be read or any solution was stopped. The rest are still printed.
fn solve(exercises: cli.File?, options: SolveOptions) -> u8 {
  limits = Limits { max_steps: options.max_steps, max_size: options.max_size }
  book = load_rules(options.rules)
  var input = Input {
    reader: io.reader_or_stdin(exercises?.path()),
    sheet: Sheet(book, options.grade),
  }

  source: Text = exercises?.text() else "standard input"
  with Worksheets =
      List.filled_by(cores.count(), _ => CoreWorksheet { worksheet: Worksheet(limits) }) {
    var printer = Printer { source }
    printer.unwritten.reserve(write_bytes)
    while input.reader.position() < short_sheet_bytes {
      job = input.next_job() else return printer.exit_code
      printer.add(work(job))
    }

    (finished, _) =
      cores.fold_stream(input, Input.next_job, :in_order, printer, job => work(job), Printer.add)
    finished.exit_code
  }
}

fn work(job: Job) -> List<Page> { Worksheets.work(ThisCore.me(), job) }

// `jobs` has those that have been read and not started, last first.
type Input { reader: io.Reader, sheet: Sheet, jobs: List<Job> = [] }

// Lines are gathered by grade within this much of the sheet, and their solutions wait for each
// other.
const round_bytes = 65_536

// This never waits for more than one line, so that someone who's typing gets each solution at once.
fn Input.next_job(edit self) -> Job? {
  while @jobs.is_empty() {
    var size = 0
    while @reader.fill(size + 1) > size {
      unsearched = @reader.buffered()[size..].first_items(round_bytes)
      last_break = unsearched.find_last('\n')
      size += (last_break else (unsearched.size - 1)) + 1
      if last_break is not none { break }
    }

    if size == 0 { return none }
    @jobs = @sheet.jobs(@reader.buffered()[..size])
    @jobs.reverse()
    @reader.skip(size)
  }

  @jobs.pop()
}

// Prints pages in the sheet's order. `waiting` has those that came early, by number.
type Printer {
  source: Text,
  waiting: Map<Size, Page> = Map(),
  next_number: Size = 0,
  unwritten: List<u8> = [],
  exit_code: u8 = 0,
}

fn Printer.add(edit self, take pages: List<Page>) {
  for page in take pages { @waiting[page.number] = page }
  while @waiting.swap_remove(@next_number) is some(page) {
    for piece in page.pieces {
      match piece {
        :text(text) => @write(text)
        :mistake(error) => {
          @flush()
          io.print_error("algebra: {locate(@source, error)}")
          @exit_code = 1
        }
      }
    }

    if page.has_failure { @exit_code = 1 }
    if page.rest is some(rest) {
      for more in take work(rest) { @waiting[more.number] = more }
    } else {
      @next_number += 1
    }
  }

  @flush()
}

// A file takes a few large writes much faster than many small ones.
const write_bytes = 1 << 17

fn Printer.write(edit self, text: [u8]) {
  if @unwritten.size + text.size > write_bytes { @flush() }
  @unwritten.extend(text)
}

fn Printer.flush(edit self) {
  if not @unwritten.is_empty() { print(@unwritten) }
  @unwritten.clear()
}

fn pack(options: PackOptions) {
  // A packed file has no comments, so writing it over the text would lose them.
  if options.rules is some(file) and io.is_same_file(file.path(), options.out.path()) {
    fail Unusable {
      message: "{file.text()}: --out would overwrite the rules that are being packed",
    }
  }

  if not may_replace(options.out.path()) {
    fail Unusable {
      message: "{options.out.text()}: --out would overwrite a file that pack didn't write",
    }
  }

  io.save(options.out.path(), rule_bytes.pack(load_rules(options.rules)))
}

// A packed file that's damaged may be replaced too, since packing again is how it's mended.
fn may_replace(path: Path) -> Bool {
  existing = io.stat(path) else return true
  if existing.kind is not :file or existing.size == 0 { return true }

  start = io.open(path).read_exact(0, rule_bytes.magic.size) catch e {
    fail Unusable { message: "{e.unquoted()}, so --out can't be checked" }
  }

  start is some(bytes) and rule_bytes.is_packed(bytes)
}

fn load_rules(named: cli.File?) -> Book {
  file = named else return starter.book()
  contents = io.read(file.path())
  if rule_bytes.is_packed(contents) {
    return rule_bytes.unpack(contents) catch problem {
      fail Unusable { message: "{file.text()}: {problem.message}" }
    }
  }

  text = contents.utf8() else fail Unusable { message: "{file.text()}: this isn't UTF-8 text" }
  rule_text.parse(text.trim_prefix("\u{feff}")) catch e {
    fail Unusable { message: locate(file.text(), e) }
  }
}

fn locate(source: Str, error: ParseError) -> Text {
  "{source}, line {error.line}, column {error.column}: {error.message}"
}

fn print(text: [u8]) { io.with_stdout(add => add(text)) }
