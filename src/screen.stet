// Makes the rules' common tests for all of them at once, to find the few that could match a term.
//
// A set of rules is a word with a bit for each. A table gives, for each shape, the rules whose
// first part could match it, and another does so for their second parts.
import ./bytecode { Instruction, Register, no_pick }
import ./rules { Condition }
import ./shapes { Shapes, shape_count }
import ./terms { Kind, Likeness, Store, Term }

pub type RuleSet = u64

pub const max_screened_rules = 64

// This is what a rule's instructions ask of a term, as far as shapes can tell.
pub data Needs {
  // For each register, these are the shapes that could lead to a match.
  shapes: List<Shapes>,
  // These registers hold the term's first two parts, or the first two that are picked from it.
  parts: List<Register> = [],
  // This is what those two have to have in common.
  likeness: Likeness? = none,
}

pub fn needs_of(store: Store, code: [Instruction]) -> Needs {
  var needs = Needs { shapes: List.filled(rules.max_pattern_parts, shapes.anything) }
  for instruction in reverse code {
    (source, allowed) =
      shape_test(store, instruction) else implied_shapes(instruction, needs.shapes) else continue
    needs.shapes[source] &= allowed
  }

  for instruction in code {
    match instruction {
      :pick(0, _, target, _) | :unsign(0, target) => needs.parts.push(target)
      :open(0, target) | :split(0, target) => needs.parts.extend([target, target + 1])
      else => {}
    }
  }

  needs.parts.truncate(2)
  needs.likeness = Likeness.all.first_where(likeness => needs_alike(code, needs, likeness))
  needs
}

// If the instruction does no more than test a register's shape, returns the shapes that pass.
pub fn shape_test(store: Store, instruction: Instruction) -> (Register, Shapes)? {
  match instruction {
    :is_kind(source, kind) => (source, shapes.such_that(shape => shape.kind == kind))
    :is_number(source, number) if store.shape(number) is :zero | :one | :minus_one =>
      (source, shapes.of([store.shape(number)]))
    :has(source, property, is_wanted) => {
      having = match property {
        :number => shapes.numbers
        :whole => shapes.wholes
        :letter => shapes.of([:letter])
        :constant => shapes.constants
      }

      (source, if is_wanted { having } else { shapes.anything & ~having })
    }
    :check(:compares(left, relation, right))
      if store.kind(left) is :register and store.shape(right) is :zero => (
        store.symbol(left),
        shapes.such_that(shape => shape.sign is some(sign) and relation.holds(sign)),
      )
    else => none
  }
}

// Returns the shapes that the instruction's source must have, given what later ones ask.
fn implied_shapes(instruction: Instruction, allowed: [Shapes]) -> (Register, Shapes)? {
  match instruction {
    :is_number(source, _) => (source, shapes.numbers)
    :unsign(source, target) =>
      (source, shapes.such_that(shape => (shapes.without_minus(shape) & allowed[target]) != 0))
    :split(source, target) => (
      source,
      shapes.such_that(shape => shapes.can_split(shape, allowed[target], allowed[target + 1])),
    )
    :pick(list, _, target, _) if is_number(allowed[target]) => (list, ~shapes.without_number)
    :pick(list, _, target, _) if (allowed[target] & shapes.constants) == 0 =>
      (list, ~shapes.constants)
    else => none
  }
}

fn is_number(allowed: Shapes) -> Bool { (allowed & ~shapes.numbers) == 0 }

// Says whether the rule only matches if the first two terms that it picks have this in common.
fn needs_alike(code: [Instruction], needs: Needs, likeness: Likeness) -> Bool {
  [first, second] = needs.parts else return false
  if not code.any(instruction => instruction is :pick(0, _, _, _)) { return false }

  // Each list has registers that are alike.
  var groups: [List<Register>; 2] = [[first], [second]]
  for instruction in code {
    (source, target) = match instruction {
      :unsign(source, target) => (source, target)
      :rest(list, pick, target)
        if likeness is :but_for_numbers
          and code.has(:is_kind(list, :product))
          and code.has(:pick(list, no_pick, pick, 0))
          and is_number(needs.shapes[pick]) => (list, target)
      :same(a, b) if groups[0].has(a) and groups[1].has(b) => return true
      else => continue
    }

    for edit group in groups {
      if group.has(source) { group.push(target) }
    }
  }

  false
}

// Each set has the rules that allow one shape: for the term, and for its first and second part.
data Row { whole: RuleSet = 0, first: RuleSet = 0, second: RuleSet = 0 }

// A screen is for the rules that can match one kind of term.
pub type Screen {
  rows: [Row; shape_count] = [Row {}; shape_count],
  // For each Likeness, these rules need two parts that have it.
  needing: [RuleSet; 2] = [0; 2],
}

pub fn Screen.new() -> Screen { Screen {} }

pub fn Screen.add(edit self, rule: RuleSet, needs: Needs) {
  allowed =
    [0, 1].map(at => needs.parts.get(at).map(part => needs.shapes[part]) else shapes.anything)
  for shape in shapes.Shape.all {
    edit row = @rows[Int(shape)]
    if shapes.has(needs.shapes[0], shape) { row.whole |= rule }
    if shapes.has(allowed[0], shape) { row.first |= rule }
    if shapes.has(allowed[1], shape) { row.second |= rule }
  }

  if needs.likeness is some(likeness) { @needing[Int(likeness)] |= rule }
}

// For each Likeness, `repeated` has a bit for each mark that two of the term's parts have.
pub data Candidates { rules: RuleSet, repeated: [u64; 2] = [0; 2] }

// Returns the rules that could match a term of this shape.
pub inline fn Screen.allowing(self, shape: shapes.Shape) -> RuleSet { @rows[Int(shape)].whole }

spec fn includes(set: u64, subset: u64) -> Bool { (set & subset) == subset }

// These are the rules whose first and second parts could match these two terms.
spec fn Screen.rules_for(self, store: Store, first: Term, second: Term) -> RuleSet {
  @rows[Int(store.shape(first))].first & @rows[Int(store.shape(second))].second
}

// These are the rules that the two terms don't suit, for want of this likeness.
spec fn Screen.needing_likeness(
  self,
  store: Store,
  a: Term,
  b: Term,
  likeness: Likeness,
) -> RuleSet {
  if store.mark(a, likeness) == store.mark(b, likeness) { 0 } else { @needing[Int(likeness)] }
}

// Returns each of the `allowed` rules that matches a term with these parts, and few others.
pub inline fn Screen.candidates(
  self,
  store: Store,
  allowed: RuleSet,
  kind: Kind,
  parts: [Term],
) -> Candidates {
  claim includes(allowed, result.rules)

  // A rule gets through if any two terms of a sum or a product suit it, wherever they are, and
  // whichever comes first.
  claim if kind is :sum | :product {
    every a, first in parts {
      every b, second in parts {
        unlike = @needing_likeness(store, first, second, :but_for_sign)
          | @needing_likeness(store, first, second, :but_for_numbers)
        a == b or includes(result.rules, allowed & @rules_for(store, first, second) & ~unlike)
      }
    }
  }

  var found = Candidates { rules: allowed }
  if kind is not :sum | :product {
    if parts.is_empty() { return found }
    found.rules &= @rows[Int(store.shape(parts[0]))].first
    found.rules &= @rows[Int(store.shape(parts[parts.size - 1]))].second
    return found
  }

  var firsts: RuleSet = 0, seconds: RuleSet = 0, pairs: RuleSet = 0, seen = [u64(0); 2]
  for at, part in parts {
    invariant every done in parts[..at] {
      store.has(done)
        and includes(firsts, @rows[Int(store.shape(done))].first)
        and includes(seconds, @rows[Int(store.shape(done))].second)
        and includes(seen[0], store.mark(done, :but_for_sign))
        and includes(seen[1], store.mark(done, :but_for_numbers))
    }

    invariant every a in 0..at {
      every b in 0..at {
        a == b
          or (includes(pairs, @rules_for(store, parts[a], parts[b]))
            and (store.mark(parts[a], :but_for_sign) != store.mark(parts[b], :but_for_sign)
              or found.repeated[0] != 0)
            and (store.mark(parts[a], :but_for_numbers) != store.mark(parts[b], :but_for_numbers)
              or found.repeated[1] != 0))
      }
    }

    row = @rows[Int(store.shape(part))]
    pairs |= (firsts & row.second) | (seconds & row.first)
    firsts |= row.first
    seconds |= row.second
    for likeness in Likeness.all {
      mark = store.mark(part, likeness)
      found.repeated[Int(likeness)] |= seen[Int(likeness)] & mark
      seen[Int(likeness)] |= mark
    }
  }

  for at, needing in @needing {
    pairs &= ~(if found.repeated[at] == 0 { needing } else { 0 })
  }

  found.rules &= pairs
  found
}
