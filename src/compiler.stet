// Compiles the rules that one grade may use into a single matching machine.
//
// Each rule's instructions are added to a trie, so the tests that rules begin with are run once
// for all of them. The trie is then laid out depth first, with a `fork` wherever it branches.
import ./bytecode { Instruction, Program }
import ./labels { Labels }
import ./patterns
import ./rules { Book, Grade, Rule }
import ./shortcuts { Shortcuts }
import ./terms { Kind, Store }

// The rules' terms are in their book's store. This one is copied often, so it has just the
// program's.
pub type Machine {
  pub readonly grade: Grade,
  pub readonly rules: List<Rule>,
  pub readonly store: Store,
  pub readonly program: Program,
  pub readonly shortcuts: Shortcuts,
  pub readonly labels: Labels,
}
  // A machine has no rule that's meant only for younger or older pupils.
  claim every rule in @rules {
    rule.grades.lowest <= @grade and @grade <= rule.grades.highest
  }

pub fn compile(book: Book, grade: Grade) -> Machine {
  // Every rule for the grade is kept, in the teacher's order.
  claim result.grade == grade
  claim result.rules
    == book.rules.filter(rule => rule.grades.lowest <= grade <= rule.grades.highest)

  allowed = book.rules.filter(rule => rule.grades.has(grade))
  var store = Store()
  paths = translate_all(book, allowed, edit store)
  quick = Shortcuts(store, paths.map(listed => listed.map(path => path.code)))
  names = Labels(allowed)
  Machine {
    grade,
    rules: allowed,
    store,
    program: build_program(paths),
    shortcuts: quick,
    labels: names,
  }
}

pub fn Machine.listing(self) -> Text { @program.listing(@store, @rules) }

// Rules are added in order, so a node's branches are in order of their earliest rules.
type Branch { instruction: Instruction, earliest_rule: u32, next: List<Branch> = [] }

data Path { rule: u32, code: List<Instruction> }

// For each Kind, lists the rules that can match one.
fn translate_all(book: Book, allowed: [Rule], edit store: Store) -> List<List<Path>> {
  var scratch = copy book.store
  var paths = List.filled(Kind.all.size, List<Path>())
  for position, rule in allowed {
    code = patterns.translate(edit scratch, rule, u32(position))
    path = Path { rule: u32(position), code: code.map(each => each.moved(scratch, edit store)) }
    for kind in patterns.kinds_matched(scratch, rule.pattern) { paths[Int(kind)].push(path) }
  }

  paths
}

fn build_program(paths: [List<Path>]) -> Program {
  var program = Program {}
  for listed in paths {
    var trie = List<Branch>()
    for path in listed { add_path(edit trie, path.code, path.rule) }
    program.entries.push(if trie.is_empty() { none } else { u32(program.code.size) })
    lay_out(trie, edit program.code)
  }

  program
}

fn add_path(edit branches: List<Branch>, code: [Instruction], rule: u32) {
  [instruction, ..] = code else return
  at = branches.find_where(branch => branch.instruction == instruction) else branches.size
  if at == branches.size { branches.push(Branch { instruction, earliest_rule: rule }) }
  add_path(edit branches[at].next, code[1..], rule)
}

fn lay_out(branches: [Branch], edit code: List<Instruction>) {
  for at, branch in branches {
    start = code.size
    later_rule = branches.get(at + 1)?.earliest_rule
    if later_rule is not none { code.push(:fork(0, 0)) }

    code.push(match branch.instruction {
      :pick(list, last_pick, target, _) => :pick(list, last_pick, target, branch.earliest_rule)
      else => branch.instruction
    })

    lay_out(branch.next, edit code)
    if later_rule is some(rule) { code[start] = :fork(u32(code.size), rule) }
  }
}
