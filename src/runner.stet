// Runs the shortcuts of the rules that pass the screen, earliest first, until one matches.
//
// It gives the matcher's answer, or else gives up, as it does on any number that isn't small.
import ./bytecode { Register }
import ./ratio { Ratio }
import ./rules { max_pattern_parts }
import ./screen { Candidates }
import ./shapes { Shapes }
import ./shortcuts { Line, Shortcuts }
import ./terms { Store, Term }

pub type Outcome = no_match | gave_up | matched(rule: u32, Term, waits: Bool)

// `positions` says where in its list each register that was picked was found.
pub type Runner {
  max_digits: Int,
  registers: [Term; max_pattern_parts] = [Term(0); max_pattern_parts],
  positions: [u32; max_pattern_parts] = [0; max_pattern_parts],
  values: [Ratio; 256] = [Ratio { top: 0, bottom: 1 }; 256],
}

pub fn Runner.new(max_digits: Int) -> Runner { Runner { max_digits } }

pub inline fn Runner.rewrite(
  edit self,
  shortcuts: Shortcuts,
  edit store: Store,
  term: Term,
) -> Outcome {
  entry = shortcuts.entries[Int(store.kind(term))]
  candidates = entry.screen.candidates(store, term)
  if candidates.rules == 0 { return :no_match }

  @registers[0] = term
  @run(shortcuts.lines, entry.starts, candidates, edit store)
}

// A small fraction has at most this many digits.
const max_small_digits = 20

fn Runner.run(
  edit self,
  lines: [Line],
  starts: [u16],
  candidates: Candidates,
  edit store: Store,
) -> Outcome {
  var address: Size = starts[candidates.rules.trailing_zeros()], from: Size = 0
  var untried = candidates.rules & (candidates.rules - 1)
  loop {
    line = lines[address]
    passed = match line.move {
      :next_rule => {
        if untried == 0 { return :no_match }
        (address, from) = (starts[untried.trailing_zeros()], 0)
        untried &= untried - 1
        continue
      }
      :give_up => return :gave_up
      :pick(list, target, has_partner, allowed) => {
        (start, parts) = (replace(edit from, 0), store.children(@registers[list]))
        @pick(parts, target, start, (at, part) => {
          shapes.has(allowed, store.shape(part))
            and not (start > 0 and has_partner and is_retry(parts, at))
        })
      }
      :pick_repeated(list, target, likeness, allowed) => {
        (start, repeated) = (replace(edit from, 0), candidates.repeated[Int(likeness)])
        parts = store.children(@registers[list])
        @pick(parts, target, start, (at, part) => {
          shapes.has(allowed, store.shape(part)) & ((store.mark(part, likeness) & repeated) != 0)
            and not (start > 0 and is_retry(parts, at))
        })
      }
      :pick_other(list, partner, target, allowed) => {
        (start, taken) = (replace(edit from, 0), @positions[partner])
        @pick(
          store.children(@registers[list]),
          target,
          start,
          (at, part) => shapes.has(allowed, store.shape(part)) & (at != taken),
        )
      }
      :pick_alike(list, partner, target, likeness, allowed) => {
        (start, taken) = (replace(edit from, 0), @positions[partner])
        mark = store.mark(@registers[partner], likeness)
        @pick(store.children(@registers[list]), target, start, (at, part) => {
          shapes.has(allowed, store.shape(part))
            & (store.mark(part, likeness) == mark)
            & (at != taken)
        })
      }
      :rest(list, partner, target, allowed) => {
        rest = store.without_part(@registers[list], @positions[partner])
        @load(store, target, rest, allowed)
      }
      :open(source, target, first, second) => {
        term = @registers[source]
        @load(store, target, store.child(term, 0), first)
          & @load(store, target + 1, store.child(term, 1), second)
      }
      :split(source, target, first, second) => store.split_quotient(@registers[source])
          is some((top, bottom))
        and @load(store, target, top, first) & @load(store, target + 1, bottom, second)
      :unsign(source, target, allowed) => store.without_minus(@registers[source]) is some(term)
        and @load(store, target, term, allowed)
      :is_number(source, number) => @registers[source] == number
      :is_pair(list) => store.child_count(@registers[list]) == 2
      :same(first, second) => store.is_same(@registers[first], @registers[second])
      :value(source, slot) => @keep(slot, store.small_value(@registers[source]) else break)
      :negative(a, slot) => @keep(slot, @values[a].negated())
      :plus(a, b, slot) => @keep(slot, @values[a].plus(@values[b]) else break)
      :times(a, b, slot) => @keep(slot, @values[a].times(@values[b]) else break)
      :over(a, b, slot) => @values[b].reciprocal() is some(flipped)
        and @keep(slot, @values[a].times(flipped) else break)
      :power(a, b, slot) => {
        if @max_digits < max_small_digits { break }
        @values[b].to_whole() is some(exponent)
          and (if exponent > 0 { @values[a] } else { @values[a].reciprocal() }) is some(base)
          and @keep(slot, base.to_power(exponent.abs()) else break)
      }
      :divisor_or_multiple(is_multiple, a, b, slot) => if @values[a].to_whole() is some(left)
          and @values[b].to_whole() is some(right) {
        divisor = ratio.gcd(left, right)
        if not is_multiple {
          @keep(slot, Ratio { top: divisor, bottom: 1 })
        } else {
          divisor != 0
            and @keep(
              slot,
              Ratio.from_parts((Int(i32(left) / i32(divisor)) * right).abs(), 1) else break,
            )
        }
      } else {
        false
      }
      :compare(a, relation, b) => relation.holds(@values[a].compare(@values[b]))
      :is_whole(slot, is_wanted) => (@values[slot].to_whole() is not none) == is_wanted
      :constant(term, target) => @set(target, term)
      :number(slot, target) => @set(target, store.small_number(@values[slot].in_lowest_terms()))
      :duplicate(source, target) => @set(target, @registers[source])
      :negate(source, target) => @set(target, store.tidy(store.negate(@registers[source])))
      :join(kind, first, second, target) =>
        @set(target, store.tidy(store.join(kind, @registers[first], @registers[second])))
      :build(kind, first, count, target) =>
        @set(target, store.build_tidily(kind, @registers[first..Int(first) + count]))
      :accept(built, waits, rule) => return :matched(rule, @registers[built], waits)
      :accept_pair(built, first, second, waits, rule) => {
        (a, b) = (@positions[first], @positions[second])
        term = store.replace_pair(@registers[0], min(a, b), max(a, b), @registers[built])
        return :matched(rule, term, waits)
      }
    }

    if passed { address += 1 } else { (address, from) = (line.retry, @positions[line.retried] + 1) }
  }

  :gave_up
}

// Loads the first part that's wanted, from the position `start` on.
inline fn Runner.pick(
  edit self,
  parts: [Term],
  target: Register,
  start: Size,
  is_wanted: fn(Size, Term) -> Bool,
) -> Bool {
  for at in start..parts.size {
    if is_wanted(at, parts[at]) {
      @positions[target] = u32(at)
      return @set(target, parts[at])
    }
  }

  false
}

// Says whether an equal part has been tried already, so that this one would find nothing new.
inline fn is_retry(parts: [Term], position: Size) -> Bool { parts[..position].has(parts[position]) }

inline fn Runner.load(
  edit self,
  store: Store,
  target: Register,
  term: Term,
  allowed: Shapes,
) -> Bool {
  @registers[target] = term
  shapes.has(allowed, store.shape(term))
}

inline fn Runner.set(edit self, target: Register, term: Term) -> Bool {
  @registers[target] = term
  true
}

inline fn Runner.keep(edit self, slot: u8, value: Ratio) -> Bool {
  @values[slot] = value
  true
}
