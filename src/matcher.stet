// Runs the matching bytecode on one term.
//
// Rules share their picks, so a later rule can match before an earlier one does. The machine
// therefore keeps the best match so far, and goes on with just the choices that could beat it.
import ./bytecode { Program, Register, no_pick }
import ./fraction
import ./rules
import ./templates
import ./terms { Kind, Store, Term }

// `term` is none if the rule calculates a number with too many digits. `waits` says that the caller
// still has to test the rule's condition that nothing else applies.
pub data Rewrite { rule: u32, term: Term?, waits: Bool = false }

// A rule that waits gives way to any that doesn't, and otherwise the earlier one wins.
pub spec fn Rewrite.beats(self, other: Rewrite) -> Bool {
  if @waits == other.waits { @rule < other.rule } else { other.waits }
}

// This is where to resume, and for a pick, the first position that's left to try.
data Choice { address: u32, earliest_rule: u32, position: u32 = 0 }

data Pick { position: u32 = 0, previous: Register = no_pick }

// A register is written once on each path through the code, so backtracking restores nothing.
pub type Matcher {
  max_digits: Int,
  registers: [Term; rules.max_pattern_parts] = [Term(0); rules.max_pattern_parts],
  picks: [Pick; rules.max_pattern_parts] = [Pick {}; rules.max_pattern_parts],
  choices: List<Choice> = [],
  scratch: List<Term> = [],
}

pub fn Matcher.new(max_digits: Int) -> Matcher { Matcher { max_digits } }

// Applies the earliest rule that matches the term itself. It doesn't look for places inside it.
pub fn Matcher.rewrite(edit self, program: Program, edit store: Store, term: Term) -> Rewrite? {
  claim store.extends(old store)

  // Of the matches that it reaches, it returns the best, named by the rule whose template it used.
  claim every Matcher.accept returned found {
    if found is some(other) { result is some(winner) and not other.beats(winner) }
  }

  claim if result is not none {
    any Matcher.accept returned found { found == result }
  }

  claim before Matcher.accept(_, _, rule, template, last_pick, waits) {
    program.code.has(:accept(rule, template, last_pick, waits))
  }

  var address = try program.entries[Int(store.kind(term))]
  var best: Rewrite? = none, best_waiting: Rewrite? = none, first_position: u32 = 0
  @registers[0] = term
  loop {
    invariant best?.waits != true and best_waiting?.waits != false

    // Each match so far is no earlier than the best of its kind.
    invariant every Matcher.accept returned found {
      if found is some(other) {
        (if other.waits { best_waiting } else { best }) is some(kept) and kept.rule <= other.rule
      }
    }

    passed = match program.code[address] {
      :fork(other, earliest_rule) => {
        @choices.push(Choice { address: other, earliest_rule })
        true
      }
      :is_kind(source, kind) => store.kind(@registers[source]) == kind
      :is_number(source, number) => @registers[source] == number
      :has(source, property, is_wanted) =>
        templates.has_property(store, @registers[source], property) == is_wanted
      :same(first, second) => store.is_same(@registers[first], @registers[second])
      :check(condition) => templates.holds(store, condition, @registers)
      :count(list, parts, true) => store.child_count(@registers[list]) == parts
      :count(list, parts, false) => store.child_count(@registers[list]) >= parts
      :open(source, target) => {
        parts = store.children(@registers[source])
        @load_pair(target, (parts[0], parts[1]))
      }
      :split(source, target) => @load_pair(target, store.split_quotient(@registers[source]))
      :unsign(source, target) => @load(target, store.without_minus(@registers[source]))
      :pick(list, last_pick, _, _) if first_position == 0 and @is_retry(store, list, last_pick) =>
        false
      :pick(list, last_pick, target, earliest_rule) => {
        parts = store.children(@registers[list])
        var position = first_position
        while @is_picked(last_pick, position) { position += 1 }
        if position + 1 < parts.size {
          @choices.push(Choice { address, earliest_rule, position: position + 1 })
        }

        @picks[target] = Pick { position, previous: last_pick }
        @load(target, parts.get(position))
      }
      :rest(list, last_pick, target) => @load(target, @gather(edit store, list, last_pick))
      :accept(rule, template, last_pick, waits) => {
        edit kept = if waits { best_waiting } else { best }
        if not (kept is some(other) and other.rule <= rule) {
          kept = @accept(edit store, rule, template, last_pick, waits) else kept
        }

        false
      }
    }

    if passed {
      address += 1
      first_position = 0
    } else {
      choice = @backtrack(best?.rule) else return (best else best_waiting)
      address = choice.address
      first_position = choice.position
    }
  }
}

// Returns the latest choice that could lead to a rule before `best_rule`.
inline fn Matcher.backtrack(edit self, best_rule: u32?) -> Choice? {
  // It only drops choices that couldn't.
  claim if result is some(choice) {
    (@choices + [choice]).is_prefix_of(old @choices)
  } else {
    @choices.is_empty()
  }

  claim every at, choice in old @choices {
    at < @choices.size + Int(result is not none)
      or (best_rule is some(to_beat) and choice.earliest_rule >= to_beat)
  }

  loop {
    choice = try @choices.pop()
    to_beat = best_rule else return choice
    if choice.earliest_rule < to_beat { return choice }
  }
}

fn Matcher.load(edit self, target: Register, term: Term?) -> Bool {
  @registers[target] = term else return false
  true
}

fn Matcher.load_pair(edit self, target: Register, pair: (Term, Term)?) -> Bool {
  (first, second) = pair else return false
  @registers[target] = first
  @registers[target + 1] = second
  true
}

fn Matcher.is_picked(self, last_pick: Register, position: Int) -> Bool {
  var pick = last_pick
  while pick != no_pick {
    if @picks[pick].position == position { return true }
    pick = @picks[pick].previous
  }

  false
}

// Says whether the last pick has already tried an equal term, so that going on would find nothing
// new. Otherwise a long pattern would try every arrangement of x + x + ... + x. This takes a pass
// over the list, so it's only asked when another pick is about to begin one.
fn Matcher.is_retry(self, store: Store, list: Register, last_pick: Register) -> Bool {
  if last_pick == no_pick { return false }

  pick = @picks[last_pick]
  for position, part in store.children(@registers[list])[..pick.position] {
    if part == @registers[last_pick] and not @is_picked(pick.previous, position) { return true }
  }

  false
}

fn Matcher.gather(edit self, edit store: Store, list: Register, last_pick: Register) -> Term {
  @scratch.clear()
  for position, part in store.children(@registers[list]) {
    if not @is_picked(last_pick, position) { @scratch.push(part) }
  }

  combine(edit store, store.kind(@registers[list]), @scratch)
}

// Several factors make a new product, which is put in order. A lone term stays as it was written.
fn combine(edit store: Store, kind: Kind, parts: [Term]) -> Term {
  if parts is [only] { only } else { store.build_tidily(kind, parts) }
}

// The replacement takes the place of the leftmost term that it replaces.
fn Matcher.accept(
  edit self,
  edit store: Store,
  rule: u32,
  template: Term,
  last_pick: Register,
  waits: Bool,
) -> Rewrite? {
  claim store.extends(old store)
  claim if result is some(found) { found.rule == rule and found.waits == waits }

  var replacement = templates.fill(
    edit store,
    template,
    @registers,
    @max_digits,
  ) catch fraction.TooLarge(_) {
    return Rewrite { rule, term: none, waits }
  }

  if replacement is none { return none }
  if last_pick == no_pick { return Rewrite { rule, term: replacement, waits } }

  @scratch.clear()
  for position, part in store.children(@registers[0]) {
    if not @is_picked(last_pick, position) {
      @scratch.push(part)
    } else if replacement.take() is some(term) {
      @scratch.push(term)
    }
  }

  Rewrite { rule, term: combine(edit store, store.kind(@registers[0]), @scratch), waits }
}
