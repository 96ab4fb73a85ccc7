// Runs the shortcuts of the rules that pass the screen, earliest first, until one matches.
//
// It gives the matcher's answer, or else gives up, as it does on any number that isn't small.
import ./bytecode { Register }
import ./ratio { Ratio }
import ./rules { max_pattern_parts }
import ./screen { Candidates, RuleSet, Screen }
import ./shapes { Shapes }
import ./shortcuts { Shortcuts, next_rule_address }
import ./terms { Kind, Store, Term }

// `term` replaces the parts at `earlier` and `later`, or the whole term if `later` is 0.
pub data Match { rule: u32, term: Term, earlier: u32 = 0, later: u32 = 0, waits: Bool }

pub inline fn Match.applied_to(self, edit store: Store, whole: Term) -> Term {
  if @later == 0 { @term } else { store.replace_pair(whole, @earlier, @later, @term) }
}

pub type Outcome = no_match | gave_up | matched(Match)

// `positions` says where in its list each register that was picked was found. No part is ever at
// the position of `no_pick`.
pub type Runner {
  max_digits: Int,
  whole: Term? = none,
  registers: [Term; max_pattern_parts] = [Term(0); max_pattern_parts],
  positions: [u32; max_pattern_parts] = [u32.max_value(); max_pattern_parts],
  values: [Ratio; 256] = [Ratio { top: 0, bottom: 1 }; 256],
}

pub fn Runner.new(max_digits: Int) -> Runner { Runner { max_digits } }

// `kind` and `parts` are the term's.
pub inline fn Runner.match_term(
  edit self,
  shortcuts: Shortcuts,
  edit store: Store,
  term: Term,
  kind: Kind,
  parts: [Term],
) -> Outcome {
  claim store.extends(old store)

  entry = shortcuts.entries[Int(kind)]
  candidates = entry.screen.candidates(store, entry.screen.allowing(store.shape(term)), kind, parts)
  if candidates.rules == 0 { return :no_match }

  @whole = term
  @run(shortcuts, entry.starts, candidates, edit store, parts)
}

// Matches a sum or an equation that isn't in the store, or gives up if a rule needs it to be.
pub inline fn Runner.match_parts(
  edit self,
  shortcuts: Shortcuts,
  edit store: Store,
  kind: Kind,
  parts: [Term],
) -> Outcome {
  claim store.extends(old store)

  entry = shortcuts.entries[Int(kind)]
  candidates = entry.screen.candidates(store, allowing_row(entry.screen), kind, parts)
  if candidates.rules == 0 { return :no_match }

  @whole = none
  @run(shortcuts, entry.starts, candidates, edit store, parts)
}

// Returns the rules that could match a sum or an equation, whatever its shape.
inline fn allowing_row(screen: Screen) -> RuleSet {
  screen.allowing(:sum) | screen.allowing(:constant_sum) | screen.allowing(:other)
}

// Returns the rules of a later screen that could match.
fn Runner.rescreen(self, screen: Screen, store: Store, kind: Kind, parts: [Term]) -> RuleSet {
  allowed = @whole.map(term => screen.allowing(store.shape(term))) else allowing_row(screen)
  screen.candidates(store, allowed, kind, parts).rules
}

// A small fraction has at most this many digits.
const max_small_digits = 20

fn Runner.run(
  edit self,
  shortcuts: Shortcuts,
  first_starts: [u16],
  candidates: Candidates,
  edit store: Store,
  parts: [Term],
) -> Outcome {
  claim store.extends(old store)

  if not parts.is_empty() {
    (@registers[1], @registers[2]) = (parts[0], parts[parts.size - 1])
  }

  ops = shortcuts.ops[..]
  var starts = first_starts, untried = candidates.rules
  var address: Size = starts[take_earliest(edit untried)], from: Size = 0
  loop {
    op = ops[address]
    passed = match op.move {
      :next_rule => {
        if untried == 0 { return :no_match }
        (address, from) = (starts[take_earliest(edit untried)], 0)
        continue
      }
      :give_up => return :gave_up
      :next_screen(kind, at) => {
        entry = shortcuts.entries[at]
        untried = @rescreen(entry.screen, store, kind, parts)
        starts = entry.starts
        address = next_rule_address
        continue
      }
      :whole => @set(0, @whole else break)
      :first(target, has_second, allowed) => {
        start = replace(edit from, 0)
        @pick(parts, target, start, (at, part) => {
          shapes.has(allowed, store.shape(part))
            and not (start > 0 and has_second and is_retry(parts, at))
        })
      }
      :second(first, target, allowed) => {
        (start, taken) = (replace(edit from, 0), @positions[first])
        @pick(
          parts,
          target,
          start,
          (at, part) => at != taken and shapes.has(allowed, store.shape(part)),
        )
      }
      :first_repeated(target, likeness, allowed) => {
        (start, repeated) = (replace(edit from, 0), candidates.repeated[Int(likeness)])
        @pick(parts, target, start, (at, part) => {
          (store.mark(part, likeness) & repeated) != 0
            and shapes.has(allowed, store.shape(part))
            and not (start > 0 and is_retry(parts, at))
        })
      }
      :second_alike(first, target, likeness, allowed) => {
        (start, taken) = (replace(edit from, 0), @positions[first])
        mark = store.mark(@registers[first], likeness)
        @pick(parts, target, start, (at, part) => {
          at != taken
            and store.mark(part, likeness) == mark
            and shapes.has(allowed, store.shape(part))
        })
      }
      // Otherwise a product of many sums would be built without each in turn, only to be refused.
      :all_but(_, first, _, allowed)
        if (allowed & ~shapes.constants) == 0
          and has_other_letters(store, parts, @positions[first]) => false
      :all_but(kind, first, target, allowed) => {
        rest = store.build_without(kind, parts, @positions[first])
        @load(store, target, rest, allowed)
      }
      :pick(list, first, target, has_second, allowed) => {
        (start, taken) = (replace(edit from, 0), @positions[first])
        inner = store.children(@registers[list])
        @pick(inner, target, start, (at, part) => {
          shapes.has(allowed, store.shape(part))
            and at != taken
            and not (start > 0 and has_second and is_retry(inner, at))
        })
      }
      :rest(list, partner, target, allowed) => {
        rest = store.without_part(@registers[list], @positions[partner])
        @load(store, target, rest, allowed)
      }
      :rest_of_pair(list, first, second, target, allowed) => {
        (a, b) = (@positions[first], @positions[second])
        rest = store.without_pair(@registers[list], min(a, b), max(a, b))
        @load(store, target, rest, allowed)
      }
      :open(source, target, first, second) => {
        term = @registers[source]
        @load(store, target, store.child(term, 0), first)
          & @load(store, target + 1, store.child(term, 1), second)
      }
      :split(source, target, first, second) => store.split_quotient(@registers[source])
          is some((top, bottom))
        and @load(store, target, top, first) & @load(store, target + 1, bottom, second)
      :unsign(source, target, allowed) => store.without_minus(@registers[source]) is some(term)
        and @load(store, target, term, allowed)
      :is_number(source, number) => @registers[source] == number
      :count(list, count, true) => store.child_count(@registers[list]) == count
      :count(list, count, false) => store.child_count(@registers[list]) >= count
      :same(first, second) => store.is_same(@registers[first], @registers[second])
      :value(source, slot) => @keep(slot, store.small_value(@registers[source]) else break)
      :values(first, a, second, b) => @keep(a, store.small_value(@registers[first]) else break)
        & @keep(b, store.small_value(@registers[second]) else break)
      :whole_result(operation, first, second, target) => {
        a = store.small_value(@registers[first]) else break
        b = store.small_value(@registers[second]) else break
        @set(target, store.whole(match operation {
          :plus => a.top + b.top
          :minus => a.top - b.top
          :times => a.top * b.top
        }))
      }
      :negative(a, slot) => @keep(slot, @values[a].negated())
      :square_root(a, slot) => @values[a].square_root() is some(root) and @keep(slot, root)
      :plus(a, b, slot) => @keep(slot, @values[a].plus(@values[b]) else break)
      :times(a, b, slot) => @keep(slot, @values[a].times(@values[b]) else break)
      :over(a, b, slot) => @values[b].reciprocal() is some(flipped)
        and @keep(slot, @values[a].times(flipped) else break)
      :power(a, b, slot) => {
        if @max_digits < max_small_digits { break }
        @values[b].to_whole() is some(exponent)
          and (if exponent > 0 { @values[a] } else { @values[a].reciprocal() }) is some(base)
          and @keep(slot, base.to_power(exponent.abs()) else break)
      }
      :divisor_or_multiple(is_multiple, a, b, slot) => if @values[a].to_whole() is some(left)
          and @values[b].to_whole() is some(right) {
        if is_multiple {
          (left != 0 or right != 0)
            and @keep(slot, Ratio { top: ratio.lcm(left, right) else break, bottom: 1 })
        } else {
          @keep(slot, Ratio { top: ratio.gcd(left, right), bottom: 1 })
        }
      } else {
        false
      }
      :compare(a, relation, b) => relation.holds(@values[a].compare(@values[b]))
      :is_whole(slot, is_wanted) => (@values[slot].to_whole() is not none) == is_wanted
      :constant(term, target) => @set(target, term)
      :number(slot, target) => @set(target, store.small_number(@values[slot].in_lowest_terms()))
      :duplicate(source, target) => @set(target, @registers[source])
      :negate(source, target) => @set(target, store.tidy(store.negate(@registers[source])))
      :join(kind, first, second, target) =>
        @set(target, store.tidy(store.join(kind, @registers[first], @registers[second])))
      :build(kind, first, count, target) =>
        @set(target, store.build_tidily(kind, @registers[first..Int(first) + count]))
      :accept(built, waits, rule) => return :matched(Match { rule, term: @registers[built], waits })
      :accept_pair(built, first, second, waits, rule) => {
        (a, b) = (@positions[first], @positions[second])
        return :matched(Match {
          rule,
          term: @registers[built],
          earlier: min(a, b),
          later: max(a, b),
          waits,
        })
      }
    }

    if passed {
      address += 1
    } else {
      (address, from) = (op.retry, Int(@positions[op.retried]) + 1)
    }
  }

  :gave_up
}

// Removes just the earliest rule from the set, and returns its number in the screen.
inline fn take_earliest(edit untried: RuleSet) -> Int {
  require untried != 0
  claim 0 <= result < 64 and (old untried ^ untried) == u64(1) << result
  claim (old untried & ((u64(1) << result) - 1)) == 0 and untried < old untried

  earliest = untried.trailing_zeros()
  untried &= untried - 1
  earliest
}

// Loads the first part that's wanted, from the position `start` on.
inline fn Runner.pick(
  edit self,
  parts: [Term],
  target: Register,
  start: Size,
  is_wanted: fn(Size, Term) -> Bool,
) -> Bool {
  claim result == any at in start..parts.size { is_wanted(at, parts[at]) }
  claim if result {
    found = Int(@positions[target])
    start <= found < parts.size
      and @registers[target] == parts[found]
      and is_wanted(found, parts[found])
      and every at in start..found { not is_wanted(at, parts[at]) }
  }

  for at in start..parts.size {
    if is_wanted(at, parts[at]) {
      @positions[target] = u32(at)
      return @set(target, parts[at])
    }
  }

  false
}

// Says whether an equal part has been tried already, so that this one would find nothing new.
inline fn is_retry(parts: [Term], position: Size) -> Bool { parts[..position].has(parts[position]) }

// Says whether any part has a letter, besides the one at `position`.
inline fn has_other_letters(store: Store, parts: [Term], position: Size) -> Bool {
  for at, part in parts {
    if at != position and store.has_letter(part) { return true }
  }

  false
}

inline fn Runner.load(
  edit self,
  store: Store,
  target: Register,
  term: Term,
  allowed: Shapes,
) -> Bool {
  @registers[target] = term
  shapes.has(allowed, store.shape(term))
}

inline fn Runner.set(edit self, target: Register, term: Term) -> Bool {
  @registers[target] = term
  true
}

inline fn Runner.keep(edit self, slot: u8, value: Ratio) -> Bool {
  @values[slot] = value
  true
}
