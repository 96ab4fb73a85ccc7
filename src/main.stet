// The `algebra` command. This is the only module that reads or writes anything.
import cli
import io
import scan { ParseError }
import ./buffer { Buffer }
import ./compiler
import ./rule_bytes
import ./rule_text
import ./rules { Book, Grade }
import ./solver { Limits }
import ./starter
import ./worksheet { Worksheet }

// Prints worked solutions to algebra exercises, one rule at a time.
type Command =
  | solve(exercises: cli.File?, SolveOptions)  // work the exercises in a file or standard input
  | rules(RuleOptions)                         // print the rules, as text that you can edit
  | bytecode(grade: Grade, RuleOptions)        // print the matching machine for a grade
  | pack(PackOptions)                          // save the rules as a compact byte file

data SolveOptions {
  rules: cli.File?,  // use these rules in place of the starter set
  grade: Grade?,  // the grade of exercises with no `grade` line above them
  max_steps: Limit = solver.default_max_steps,  // stop a solution after this many steps
  max_size: Limit = solver.default_max_size,  // stop before a step with more symbols than this
}

data RuleOptions {
  rules: cli.File?,  // use these rules in place of the starter set
}

data PackOptions {
  rules: cli.File?,  // pack these rules in place of the starter set
  out: cli.File,     // the file to write
}

type Limit = Int where it >= 1

Command is cli.Cli

// Nothing was done, because of a file that can't be used.
data Unusable { message: Text }

fn main() -> u8 {
  command = cli.read<Command>("algebra") catch e { return cli.report(e) }
  run(command) catch e {
    io.print_error(match e {
      Unusable(problem) => "algebra: {problem.message}"
      io.Error(problem) => "algebra: {problem.unquoted()}"
    })

    2
  }
}

fn run(command: Command) -> u8 {
  match command {
    :solve(exercises, options) => return solve(exercises, options)
    :rules(options) if options.rules is none => print(starter.text)
    :rules(options) => print(rule_text.write_book(load_rules(options.rules)))
    :bytecode(grade, options) => print(compiler.compile(load_rules(options.rules), grade).listing())
    :pack(options) => pack(options)
  }

  0
}

// Returns 1 if any line couldn't be read or any solution was stopped. The rest are still printed.
fn solve(exercises: cli.File?, options: SolveOptions) -> u8 {
  limits = Limits { max_steps: options.max_steps, max_size: options.max_size }
  var sheet = Worksheet(load_rules(options.rules), options.grade, limits)
  var exit_code: u8 = 0, line_number = 0, out = Buffer()
  source = exercises?.text() else "standard input"
  io.reader_or_stdin(exercises?.path()).each_line(line => {
    line_number += 1
    out.size = 0
    is_finished = sheet.work_line(line.utf8_lossy(), edit out) catch e {
      io.print_error("algebra: {locate(source, ParseError { ..e, line: line_number })}")
      exit_code = 1
      return
    }

    print(out.written())
    if not is_finished { exit_code = 1 }
  })

  exit_code
}

fn pack(options: PackOptions) {
  // A packed file has no comments, so writing it over the text would lose them.
  if options.rules is some(file) and io.is_same_file(file.path(), options.out.path()) {
    fail Unusable {
      message: "{file.text()}: --out would overwrite the rules that are being packed",
    }
  }

  io.save(options.out.path(), rule_bytes.pack(load_rules(options.rules)))
}

fn load_rules(named: cli.File?) -> Book {
  file = named else return starter.book()
  contents = io.read(file.path())
  if rule_bytes.is_packed(contents) {
    return rule_bytes.unpack(contents) catch problem {
      fail Unusable { message: "{file.text()}: {problem.message}" }
    }
  }

  text = contents.utf8() else fail Unusable { message: "{file.text()}: this isn't UTF-8 text" }
  rule_text.parse(text.trim_prefix("\u{feff}")) catch e {
    fail Unusable { message: locate(file.text(), e) }
  }
}

fn locate(source: Str, error: ParseError) -> Text {
  "{source}, line {error.line}, column {error.column}: {error.message}"
}

fn print(text: [u8]) { io.with_stdout(add => add(text)) }
