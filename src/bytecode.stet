// The matching machine's instructions.
//
// The term that's being matched is in register 0. An instruction tests a register, and may load
// parts of it into others. If the test fails, the machine goes back to its latest choice, which is
// the other way of a `fork`, or the next term of a `pick`. A rule is named by its position.
import ./rule_text
import ./rules { Condition, Property, Rule }
import ./terms { Kind, Store, Term }
import ./writing { to_text }

pub type Register = u8

// The picks from one sum or product form a chain, in which each names the register of the one
// before. Nothing is ever picked into register 0, so that ends the chain.
pub const no_pick: Register = 0

pub type Instruction =
  // Carries on, and later tries `other` too, if `earliest_rule` there could still win.
  | fork(other: u32, earliest_rule: u32)
  | is_kind(Register, Kind)
  | is_number(Register, number: Term)
  | has(Register, Property, is_wanted: Bool)
  // Tests that two terms are equal, in any order.
  | same(Register, Register)
  // Tests a condition that needs arithmetic. Its terms are templates.
  | check(Condition)
  // Tests that a sum or a product has at least, or exactly, this many parts.
  | count(Register, parts: u8, is_exact: Bool)
  // Loads both parts of a power or an equation, into `target` and the register after it.
  | open(Register, target: Register)
  // Tests for a quotient or a fraction, and loads its top and bottom in the same way.
  | split(Register, target: Register)
  // Tests for a minus sign, and loads the term without it.
  | unsign(Register, target: Register)
  // Loads each part of `list` that hasn't been picked, in turn, while `earliest_rule` could win.
  | pick(list: Register, last_pick: Register, target: Register, earliest_rule: u32)
  // Loads the sum or product of all the parts that haven't been picked.
  | rest(list: Register, last_pick: Register, target: Register)
  // Replaces the picked parts of register 0, or all of it if there's no pick. A rule `waits` if it
  // has the condition that nothing else applies.
  | accept(rule: u32, template: Term, last_pick: Register, waits: Bool)

// Returns the same instruction, with its terms copied into another store.
pub fn Instruction.moved(self, from: Store, edit to: Store) -> Instruction {
  match self {
    :is_number(source, number) => :is_number(source, to.copy_in(from, number))
    :check(:has(subject, property, is_wanted)) =>
      :check(:has(to.copy_in(from, subject), property, is_wanted))
    :check(:compares(left, relation, right)) =>
      :check(:compares(to.copy_in(from, left), relation, to.copy_in(from, right)))
    :accept(rule, template, last_pick, waits) =>
      :accept(rule, to.copy_in(from, template), last_pick, waits)
    else => self
  }
}

pub data Program {
  code: List<Instruction> = [],
  // For each Kind, this is where the code for it starts, if any rule can match one.
  entries: List<u32?> = [],
}

pub fn Program.listing(self, store: Store, listed: [Rule]) -> Text {
  var out = ""
  for address, instruction in @code {
    for kind in Kind.all {
      if @entries[Int(kind)] == u32(address) { out.add("{kind.name}:\n") }
    }

    out.add("{"{address}".pad_start(5)}  {describe(instruction, store, listed)}\n")
  }

  out
}

fn describe(instruction: Instruction, store: Store, listed: [Rule]) -> Text {
  match instruction {
    :fork(other, _) => "fork   {other}"
    :is_kind(source, kind) => "test   r{source} is {kind.name}"
    :is_number(source, number) => "test   r{source} is {to_text(store, number)}"
    :has(source, property, true) => "test   r{source} is {property.name}"
    :has(source, property, false) => "test   r{source} is not {property.name}"
    :same(first, second) => "same   r{first}, r{second}"
    :check(condition) => "check  {rule_text.write_condition(store, condition)}"
    :count(list, parts, true) => "count  r{list} = {parts}"
    :count(list, parts, false) => "count  r{list} >= {parts}"
    :open(source, target) => "open   r{source} -> r{target}, r{target + 1}"
    :split(source, target) => "split  r{source} -> r{target}, r{target + 1}"
    :unsign(source, target) => "unsign r{source} -> r{target}"
    :pick(list, _, target, _) => "pick   r{list} -> r{target}"
    :rest(list, _, target) => "rest   r{list} -> r{target}"
    :accept(rule, template, _, waits) => {
      waiting = if waits { " if nothing else applies" } else { "" }
      "accept {listed[rule].name}: {to_text(store, template)}{waiting}"
    }
  }
}
