// Compiles the rules that one grade may use into a single matching machine.
//
// Each rule's instructions are added to a trie, so the tests that rules begin with are run once
// for all of them. The trie is then laid out depth first, with a `fork` wherever it branches.
import ./bytecode { Instruction, Program }
import ./labels { Labels }
import ./patterns
import ./rules { Book, Grade, Rule }
import ./shortcuts { Shortcuts }
import ./terms { Kind, Store }

// The rules' terms are in their book's store. This one is copied often, so it has just the
// program's.
pub type Machine {
  pub readonly grade: Grade,
  pub readonly rules: List<Rule>,
  pub readonly store: Store,
  pub readonly program: Program,
  pub readonly shortcuts: Shortcuts,
  pub readonly labels: Labels,
}
  // A machine has no rule that's meant only for younger or older pupils.
  claim every rule in @rules {
    rule.grades.lowest <= @grade and @grade <= rule.grades.highest
  }
  claim @labels.are_for(@rules)

// Says whether it has every one of the book's rules for the grade, in the teacher's order.
pub spec fn Machine.is_for(self, book: Book, grade: Grade) -> Bool {
  @grade == grade
    and @rules == book.rules.filter(rule => rule.grades.lowest <= grade <= rule.grades.highest)
}

pub fn compile(book: Book, grade: Grade) -> Machine {
  claim result.is_for(book, grade)

  allowed = book.rules.filter(rule => rule.grades.has(grade))
  var store = Store()
  paths = translate_all(book, allowed, edit store)
  quick = Shortcuts(store, paths.map(listed => listed.map(path => path.code)))
  names = Labels(allowed)
  Machine {
    grade,
    rules: allowed,
    store,
    program: build_program(paths),
    shortcuts: quick,
    labels: names,
  }
}

pub fn Machine.listing(self) -> Text { @program.listing(@store, @rules) }

data Path { rule: u32, code: List<Instruction> }

// For each Kind, lists the rules that can match one.
fn translate_all(book: Book, allowed: [Rule], edit store: Store) -> List<List<Path>> {
  var scratch = copy book.store
  var paths = List.filled(Kind.all.size, List<Path>())
  for position, rule in allowed {
    code = patterns.translate(edit scratch, rule, u32(position))
    path = Path { rule: u32(position), code: code.map(each => each.moved(scratch, edit store)) }
    for kind in patterns.kinds_matched(scratch, rule.pattern) { paths[Int(kind)].push(path) }
  }

  paths
}

fn build_program(paths: [List<Path>]) -> Program {
  var program = Program {}
  for listed in paths {
    var trie = Trie {}
    for path in listed { trie.add(path) }
    program.entries.push(if listed.is_empty() { none } else { u32(program.code.size) })
    trie.lay_out(edit program.code)
  }

  program
}

// Each node is a list of branches, and the first is the root. Rules are added in order, so a node's
// branches are in order of their earliest rules. A rule may have any number of conditions, so
// nothing here recurses.
type Trie { nodes: List<List<Branch>> = [[]] }

data Branch { instruction: Instruction, earliest_rule: u32, next: Size }

fn Trie.add(edit self, path: Path) {
  var node: Size = 0
  for instruction in path.code {
    if @nodes[node].first_where(branch => branch.instruction == instruction) is some(shared) {
      node = shared.next
    } else {
      next = @nodes.size
      @nodes[node].push(Branch { instruction, earliest_rule: path.rule, next })
      @nodes.push([])
      node = next
    }
  }
}

// This is a branch that's still to be laid out, and the address of the fork that will lead to it.
data Postponed { node: Size, position: Size, fork: Size? }

fn Trie.lay_out(self, edit code: List<Instruction>) {
  var postponed: List<Postponed> = [Postponed { node: 0, position: 0, fork: none }]
  while postponed.pop() is some(Postponed { node, position, fork }) {
    branch = @nodes[node].get(position) else continue
    if fork is some(address) { code[address] = :fork(u32(code.size), branch.earliest_rule) }
    if position + 1 < @nodes[node].size {
      postponed.push(Postponed { node, position: position + 1, fork: code.size })
      code.push(:fork(0, 0))
    }

    code.push(match branch.instruction {
      :pick(list, last_pick, target, _) => :pick(list, last_pick, target, branch.earliest_rule)
      else => branch.instruction
    })

    postponed.push(Postponed { node: branch.next, position: 0, fork: none })
  }
}
