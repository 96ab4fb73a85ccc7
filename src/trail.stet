// Remembers the expressions that a solution has passed through, to notice when it comes back.

// Step 0 is the exercise itself. `rules` has each rule that was used since, in order of first use.
pub data Loop { back_to_step: Size, rules: List<u32> }

// An expression is known by a key. Rule `rules[n]` led from `keys[n]` to `keys[n + 1]`.
// A new expression nearly always has the highest key so far, and then there's nothing to look up.
pub type Trail { pub readonly keys: List<u32>, pub readonly rules: List<u32>, highest: u32 }
  claim @keys.size == @rules.size + 1
  claim every key in @keys { key <= @highest }

pub fn Trail.new(first_key: u32) -> Trail {
  claim result.keys == [first_key]

  Trail { keys: [first_key], rules: [], highest: first_key }
}

pub fn Trail.step_count(self) -> Size { @rules.size }

pub fn Trail.record(edit self, rule: u32, key: u32) -> Loop? {
  claim @keys == old @keys + [key] and @rules == old @rules + [rule]

  // Every return is noticed, and nothing else is called a loop.
  claim (result is not none) == (old @keys).has(key)

  // The loop names every rule since that expression was first seen, and blames no other.
  claim if result is some(found) {
    (old @keys).find(key) == found.back_to_step and every named: u32 {
      found.rules.has(named) == @rules[found.back_to_step..].has(named)
    }
  }

  earlier = if key <= @highest { @keys.find(key) } else { none }
  @keys.push(key)
  @rules.push(rule)
  @highest = max(@highest, key)

  back_to_step = try earlier
  Loop { back_to_step, rules: without_repeats(@rules[back_to_step..]) }
}

fn without_repeats(rules: [u32]) -> List<u32> {
  claim every rule: u32 { result.has(rule) == rules.has(rule) }

  Set.of(rules).keys()
}
