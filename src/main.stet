// The `algebra` command. This is the only module that reads or writes anything.
import cli
import cores
import io
import net { ThisCore }
import scan { ParseError }
import ./compiler
import ./rule_bytes
import ./rule_text
import ./rules { Book, Grade }
import ./sheet { Batch, Sheet }
import ./solver { Limits }
import ./starter
import ./worksheet { Page, Worksheet }

// Prints worked solutions to algebra exercises, one rule at a time.
type Command =
  | solve(exercises: cli.File?, SolveOptions)  // work the exercises in a file or standard input
  | rules(RuleOptions)                         // print the rules, as text that you can edit
  | bytecode(grade: Grade, RuleOptions)        // print the matching machine for a grade
  | pack(PackOptions)                          // save the rules as a compact byte file

data SolveOptions {
  rules: cli.File?,  // use these rules in place of the starter set
  grade: Grade?,  // the grade of exercises with no `grade` line above them
  max_steps: Limit = solver.default_max_steps,  // stop a solution after this many steps
  max_size: Limit = solver.default_max_size,  // stop before a step with more symbols than this
}

data RuleOptions {
  rules: cli.File?,  // use these rules in place of the starter set
}

data PackOptions {
  rules: cli.File?,  // pack these rules in place of the starter set
  out: cli.File,     // the file to write
}

type Limit = Int where it >= 1

Command is cli.Cli

// Nothing was done, because of a file that can't be used.
data Unusable { message: Text }

fn main() -> u8 {
  command = cli.read<Command>("algebra") catch e { return cli.report(e) }
  run(command) catch e {
    io.print_error(match e {
      Unusable(problem) => "algebra: {problem.message}"
      io.Error(problem) => "algebra: {problem.unquoted()}"
    })

    2
  }
}

fn run(command: Command) -> u8 {
  match command {
    :solve(exercises, options) => return solve(exercises, options)
    :rules(options) if options.rules is none => print(starter.text)
    :rules(options) => print(rule_text.write_book(load_rules(options.rules)))
    :bytecode(grade, options) => print(compiler.compile(load_rules(options.rules), grade).listing())
    :pack(options) => pack(options)
  }

  0
}

// Each core has a worksheet of its own.
port Worksheets {
  work(core: Int, batch: Batch) -> Page
}

locked type CoreWorksheet { worksheet: Worksheet }

CoreWorksheet is Worksheets {
  fn work(edit self, _core: Int, batch: Batch) -> Page { @worksheet.work(batch) }
}

// Other cores are only started once this much of the sheet has been read.
const short_sheet_bytes = 8192

// Returns 1 if any line couldn't be read or any solution was stopped. The rest are still printed.
fn solve(exercises: cli.File?, options: SolveOptions) -> u8 {
  limits = Limits { max_steps: options.max_steps, max_size: options.max_size }
  lines = Sheet(load_rules(options.rules), options.grade)
  var input = Input { reader: io.reader_or_stdin(exercises?.path()), sheet: lines }
  source: Text = exercises?.text() else "standard input"
  with Worksheets =
      List.filled_by(cores.count(), _ => CoreWorksheet { worksheet: Worksheet(limits) }) {
    var exit_code: u8 = 0
    while input.reader.position() < short_sheet_bytes {
      batch = input.next_batch() else return exit_code
      print_pages(work(batch), source, edit exit_code)
    }

    (final_code, _) = cores.fold_stream(
      input,
      Input.next_batch,
      :in_order,
      exit_code,
      batch => work(batch),
      (edit code, take page) => print_pages(page, source, edit code),
    )

    final_code
  }
}

fn work(batch: Batch) -> Page { Worksheets.work(ThisCore.me(), batch) }

type Input { reader: io.Reader, sheet: Sheet }

const batch_bytes = 4096

// This never waits for more than one line, so that someone who's typing gets each solution at once.
fn Input.next_batch(edit self) -> Batch? {
  var size = 0
  while @reader.fill(size + 1) > size {
    unsearched = @reader.buffered()[size..].first_items(batch_bytes)
    if unsearched.find_last('\n') is some(at) {
      size += at + 1
      break
    }

    size += unsearched.size
  }

  if size == 0 { return none }
  batch = @sheet.batch(@reader.buffered()[..size])
  @reader.skip(size)
  batch
}

// Prints the page, and then works and prints any of its batch that didn't fit.
fn print_pages(take first: Page, source: Str, edit exit_code: u8) {
  var page = first
  loop {
    var printed_size: Size = 0
    for mistake in page.mistakes {
      print(page.text.written()[printed_size..mistake.printed_size])
      printed_size = mistake.printed_size
      io.print_error("algebra: {locate(source, mistake.error)}")
    }

    print(page.text.written()[printed_size..])
    if page.has_stopped_solution or not page.mistakes.is_empty() { exit_code = 1 }
    page = work(page.rest else return)
  }
}

fn pack(options: PackOptions) {
  // A packed file has no comments, so writing it over the text would lose them.
  if options.rules is some(file) and io.is_same_file(file.path(), options.out.path()) {
    fail Unusable {
      message: "{file.text()}: --out would overwrite the rules that are being packed",
    }
  }

  io.save(options.out.path(), rule_bytes.pack(load_rules(options.rules)))
}

fn load_rules(named: cli.File?) -> Book {
  file = named else return starter.book()
  contents = io.read(file.path())
  if rule_bytes.is_packed(contents) {
    return rule_bytes.unpack(contents) catch problem {
      fail Unusable { message: "{file.text()}: {problem.message}" }
    }
  }

  text = contents.utf8() else fail Unusable { message: "{file.text()}: this isn't UTF-8 text" }
  rule_text.parse(text.trim_prefix("\u{feff}")) catch e {
    fail Unusable { message: locate(file.text(), e) }
  }
}

fn locate(source: Str, error: ParseError) -> Text {
  "{source}, line {error.line}, column {error.column}: {error.message}"
}

fn print(text: [u8]) { io.with_stdout(add => add(text)) }
