// Turns each rule's way through the machine into a shortcut, for the rules that pass the screen.
//
// A shortcut has the same registers as the rule's instructions. Its tests of shape are folded into
// the moves that load them, and it goes on to calculate and build the replacement. There's none for
// a pattern that's a sum or a product of over two parts, or has one of over three inside it, so the
// whole machine is run in its place.
import ./bytecode { Instruction, Register, no_pick }
import ./rules { Condition, Relation }
import ./screen { Needs, RuleSet, Screen }
import ./shapes { Shapes }
import ./terms { Kind, Likeness, Store, Term }

// This names one of the small fractions that a shortcut calculates with.
pub type Slot = u8

pub type Operation = plus | minus | times

pub type Move =
  | next_rule
  | give_up
  // Goes on to the rules that didn't fit in this screen.
  | next_screen(Kind, entry: u32)
  // Loads the whole term into register 0. Its first and last parts begin in 1 and 2.
  | whole
  // These pick from the whole term's parts. If a second pick follows, equal parts are tried once.
  | first(target: Register, has_second: Bool, Shapes)
  | second(first: Register, target: Register, Shapes)
  // These only pick a part that may be like another, or like the first.
  | first_repeated(target: Register, Likeness, Shapes)
  | second_alike(first: Register, target: Register, Likeness, Shapes)
  | all_but(Kind, first: Register, target: Register, Shapes)
  // These do the same for an inner sum or product.
  | pick(list: Register, first: Register, target: Register, has_second: Bool, Shapes)
  | rest(list: Register, first: Register, target: Register, Shapes)
  | rest_of_pair(list: Register, first: Register, second: Register, target: Register, Shapes)
  | open(Register, target: Register, first: Shapes, second: Shapes)
  | split(Register, target: Register, top: Shapes, bottom: Shapes)
  | unsign(Register, target: Register, Shapes)
  | is_number(Register, number: Term)
  | count(Register, parts: u8, is_exact: Bool)
  | same(Register, Register)
  // These calculate. The last operand of each is where its result goes.
  | value(Register, Slot)
  | values(Register, Slot, Register, Slot)
  | negative(Slot, Slot)
  | square_root(Slot, Slot)
  | plus(Slot, Slot, Slot)
  | times(Slot, Slot, Slot)
  | over(Slot, Slot, Slot)
  | power(Slot, Slot, Slot)
  | divisor_or_multiple(is_multiple: Bool, Slot, Slot, Slot)
  | compare(Slot, Relation, Slot)
  | is_whole(Slot, is_wanted: Bool)
  // These build terms, and the last operand is again the target.
  | constant(Term, Register)
  | number(Slot, Register)
  | whole_result(Operation, Register, Register, Register)
  | duplicate(Register, Register)
  | negate(Register, Register)
  | join(Kind, Register, Register, Register)
  | build(Kind, first: Register, count: u8, Register)
  // Replaces the whole term, or else the two parts that were picked.
  | accept(Register, waits: Bool, rule: u32)
  | accept_pair(Register, first: Register, second: Register, waits: Bool, rule: u32)

// If the move fails, the pick at the address `retry` goes on from where `retried` was found.
pub data Op { move: Move, retry: u16 = 0, retried: Register = no_pick }

// This is for one Kind of term. `starts` has the address for each of the screen's rules.
pub data Entry { screen: Screen, starts: List<u16> = [] }

fn Entry.add(edit self, needs: Needs, start: u16) {
  @screen.add(RuleSet(1) << @starts.size, needs)
  @starts.push(start)
}

// `entries` has one for each Kind, and then any more that those lead to.
pub type Shortcuts { pub readonly entries: List<Entry>, pub readonly ops: List<Op> }

pub const next_rule_address = 0
const give_up_address = 1

// For each Kind, `paths` has the instructions of each rule that can match one, in order.
pub fn Shortcuts.new(store: Store, paths: [List<List<Instruction>>]) -> Shortcuts {
  var ops: List<Op> = [Op { move: :next_rule }, Op { move: :give_up }]
  var entries = List.filled_by(Kind.all.size, _ => Entry { screen: Screen() })
  for kind in Kind.all {
    // A rule that waits gives way to any that doesn't.
    listed = paths[Int(kind)].sorted_by(code => code.last() is some(:accept(_, _, _, true)))
    var current = Int(kind)
    for at, code in listed {
      if entries[current].starts.size == screen.max_screened_rules - 1 and at + 1 < listed.size {
        // Instructions that ask nothing let every term through, to the next screen.
        link = u16.of(ops.size)
        entries[current].add(screen.needs_of(store, []), link else give_up_address)
        if link is none { break }

        current = entries.size
        ops.push(Op { move: :next_screen(kind, u32(current)) })
        entries.push(Entry { screen: Screen() })
      }

      needs = screen.needs_of(store, code)
      start = add_shortcut(store, kind, code, needs, edit ops) else give_up_address
      entries[current].add(needs, start)
    }
  }

  Shortcuts { entries, ops }
}

pub fn Shortcuts.can_match(self, kind: Kind) -> Bool { not @entries[Int(kind)].starts.is_empty() }

// Returns the shortcut's address, or none if the rule can't have one.
fn add_shortcut(
  store: Store,
  kind: Kind,
  code: [Instruction],
  needs: Needs,
  edit ops: List<Op>,
) -> u16? {
  var draft = ShortcutDraft {
    kind,
    shapes: needs.shapes,
    start: ops.size,
    register_count: count_registers(code),
  }

  {
    if needs.parts.is_empty() { draft.add(:whole) }
    for instruction in code {
      if screen.shape_test(store, instruction) is none {
        draft.add_instruction(store, instruction, code, needs)
      }
    }
  } catch TooLong(_) {
    return none
  }

  ops.append(take draft.ops)
  u16(draft.start)
}

fn count_registers(code: [Instruction]) -> Int {
  counts = code.map(instruction => match instruction {
    :open(_, target) | :split(_, target) => Int(target) + 2
    :unsign(_, target) | :pick(_, _, target, _) | :rest(_, _, target) => Int(target) + 1
    else => 1
  })

  max(3, counts.max() else 0)
}

// The rule has too many parts for a shortcut.
data TooLong {}

// `registers` and `slots` say where each template has already been built or calculated.
type ShortcutDraft {
  kind: Kind,
  shapes: List<Shapes>,
  start: Size,
  ops: List<Op> = [],
  retry: u16 = next_rule_address,
  retried: Register = no_pick,
  register_count: Int,
  registers: Map<Term, Register> = Map(),
  slots: Map<Term, Slot> = Map(),
  slot_count: Int = 0,
}

fn ShortcutDraft.add(edit self, move: Move) {
  if move is :value(second, b)
      and edit @ops.last() is some(last)
      and last.move is :value(first, a) {
    last.move = :values(first, a, second, b)
    return
  }

  address = u16.of(@start + @ops.size) else fail TooLong {}
  @ops.push(
    if move is :all_but(_, first, _, _) {
      // Only another first pick leaves other parts, so there's no use in retrying those inside it.
      Op { move, retry: u16(@start), retried: first }
    } else {
      Op { move, retry: @retry, retried: @retried }
    }
  )

  if move is :first(target, _, _)
      | :second(_, target, _)
      | :first_repeated(target, _, _)
      | :second_alike(_, target, _, _)
      | :pick(_, _, target, _, _) {
    (@retry, @retried) = (address, target)
  }
}

fn ShortcutDraft.add_instruction(
  edit self,
  store: Store,
  instruction: Instruction,
  code: [Instruction],
  needs: Needs,
) {
  allowed = needs.shapes
  move: Move = match instruction {
    :is_number(source, number) => :is_number(source, number)
    :same(first, second) => :same(first, second)
    :count(list, parts, is_exact) if list != 0 and parts <= 3 => :count(list, parts, is_exact)
    :count(_, _, _) => fail TooLong {}
    // A third pick has only one part left to take.
    :pick(list, second, target, _) | :rest(list, second, target)
      if pick_before(code, second) is some(first) =>
        :rest_of_pair(list, first, second, target, allowed[target])
    :open(0, _) | :split(0, _) | :unsign(0, _) => return  // The screen has tested their shapes.
    :open(source, target) => :open(source, target, allowed[target], allowed[target + 1])
    :split(source, target) => :split(source, target, allowed[target], allowed[target + 1])
    :unsign(source, target) => :unsign(source, target, allowed[target])
    :rest(0, first, target) => :all_but(@kind, first, target, allowed[target])
    :rest(list, first, target) => :rest(list, first, target, allowed[target])
    :pick(list, first, target, _) => {
      has_second = first == no_pick
        and code.any(other => other is :pick(_, earlier, _, _) and earlier == target)
      match (list, first, needs.likeness) {
        (0, 0, none) => :first(target, has_second, allowed[target])
        (0, _, none) => :second(first, target, allowed[target])
        (0, 0, some(likeness)) => :first_repeated(target, likeness, allowed[target])
        (0, _, some(likeness)) => :second_alike(first, target, likeness, allowed[target])
        else => :pick(list, first, target, has_second, allowed[target])
      }
    }
    :check(condition) => @check(store, condition)
    :accept(rule, template, last_pick, waits) => {
      built = @build(store, template)
      if last_pick == no_pick {
        :accept(built, waits, rule)
      } else {
        :accept_pair(built, needs.parts[0], last_pick, waits, rule)
      }
    }
    :fork(_, _) | :is_kind(_, _) | :has(_, _, _) =>
      panic("a path's own tests of shape are left out")
  }

  @add(move)
}

// Returns the pick that's made just before this one from the same sum or product, if there is one.
fn pick_before(code: [Instruction], pick: Register) -> Register? {
  for instruction in code {
    if instruction is :pick(_, earlier, target, _) and target == pick and earlier != no_pick {
      return earlier
    }
  }

  none
}

fn ShortcutDraft.check(edit self, store: Store, condition: Condition) -> Move {
  match condition {
    :has(subject, _, is_wanted) => :is_whole(@calculate(store, subject), is_wanted)
    :compares(left, relation, right) => {
      left_slot = @calculate(store, left)
      :compare(left_slot, relation, @calculate(store, right))
    }
    :nothing_else_applies => panic("the finder tests this, since it isn't about one place")
  }
}

// Returns the first of some new registers.
fn ShortcutDraft.new_registers(edit self, count: Int = 1) -> Register {
  @register_count += count
  if @register_count > rules.max_pattern_parts { fail TooLong {} }
  u8(@register_count - count)
}

fn ShortcutDraft.new_slot(edit self) -> Slot {
  @slot_count += 1
  u8.of(@slot_count - 1) else fail TooLong {}
}

// Adds the moves that fill in a template, and returns the register that will hold the result.
fn ShortcutDraft.build(edit self, store: Store, template: Term) -> Register {
  kind = store.kind(template)
  if kind is :register { return store.symbol(template) }
  if @registers.get(template) is some(built) { return built }

  target = @new_registers()
  parts = if kind is :calculation {
    []
  } else {
    // allow(deep-input): a rule's terms are at most `max_nesting` deep
    store.children(template).map(part => @build(store, part))
  }

  move: Move = match parts {
    [] if kind is :number | :alternatives => :constant(template, target)
    [] => @whole_result(store, store.child(template, 0), target)
      else :number(@calculate(store, template), target)
    [only] => :negate(only, target)
    [first, second] => :join(kind, first, second, target)
    else => {
      first = @new_registers(parts.size)
      for at, part in parts { @add(:duplicate(part, u8(first + at))) }
      :build(kind, first, u8(parts.size), target)
    }
  }

  @add(move)
  @registers[template] = target
  target
}

// Adding, subtracting or multiplying two whole numbers is so common that it takes just one move.
fn ShortcutDraft.whole_result(self, store: Store, formula: Term, target: Register) -> Move? {
  [left, right] = store.children(formula) else return none
  (operation, operand): (Operation, Term) = match (store.kind(formula), store.kind(right)) {
    (:sum, :negation) => (:minus, store.child(right, 0))
    (:sum, _) => (:plus, right)
    (:product, _) => (:times, right)
    else => return none
  }

  are_whole = [left, operand].all(term => {
    store.kind(term) is :register and (@shapes[store.symbol(term)] & ~shapes.wholes) == 0
  })

  if are_whole {
    :whole_result(operation, store.symbol(left), store.symbol(operand), target)
  } else {
    none
  }
}

// Adds the moves that work out a template, and returns the slot that will hold the result.
fn ShortcutDraft.calculate(edit self, store: Store, template: Term) -> Slot {
  if @slots.get(template) is some(known) { return known }

  (kind, parts) = (store.kind(template), store.children(template))
  var total = if parts.is_empty() { @new_slot() } else { @calculate(store, parts[0]) }
  if parts.is_empty() {
    source = @build(store, template)
    @add(:value(source, total))
  } else if kind is :negation | :sqrt {
    operand = replace(edit total, @new_slot())
    @add(if kind is :sqrt { :square_root(operand, total) } else { :negative(operand, total) })
  }

  for at in 1..parts.size {
    right = @calculate(store, parts[at])
    left = replace(edit total, @new_slot())
    @add(match kind {
      :sum => :plus(left, right, total)
      :product => :times(left, right, total)
      :quotient => :over(left, right, total)
      :power => :power(left, right, total)
      :gcd | :lcm => :divisor_or_multiple(kind is :lcm, left, right, total)
      else => panic("a calculation has no equation in it")
    })
  }

  @slots[template] = total
  total
}
