// Notices when a solution returns to an earlier line.
//
// A filter of hashes shows that most lines are new. Only when it can't are the lines put in the
// store, so that the trail can compare their keys. Throughout, `rules[n]` leads from `lines[n]` to
// the next.
part proofs/returns

import ./lines { Line }
import ./terms { Store, Term }
import ./trail { Loop, Trail }

pub spec fn has_no_return(store: Store, shown: [Line]) -> Bool {
  opaque
  every later in 0..shown.size {
    every earlier in 0..later { not shown[earlier].is_same(store, shown[later]) }
  }
}

// Says that only the last line repeats another, and that the loop has just the rules since then.
pub spec fn is_first_return(store: Store, shown: [Line], rules: [u32], found: Loop) -> Bool {
  found.back_to_step < rules.size < shown.size
    and has_no_return(store, shown[..shown.size - 1])
    and shown[found.back_to_step].is_same(store, shown[shown.size - 1])
    and every rule: u32 {
      found.rules.has(rule) == rules[found.back_to_step..].has(rule)
    }
}

// This is a Bloom filter.
type Seen { words: [u64; 16] = [0; 16] }

inline fn word_for(hash: u32) -> Int { (hash >> 18) % 16 }

inline fn bits_for(hash: u32) -> u64 {
  (u64(1) << (hash % 64)) | (u64(1) << ((hash >> 6) % 64)) | (u64(1) << ((hash >> 12) % 64))
}

spec fn Seen.has(self, hash: u32) -> Bool {
  opaque
  (@words[word_for(hash)] & bits_for(hash)) == bits_for(hash)
}

// Returns true if the hash may have been added before.
inline fn Seen.add(edit self, hash: u32) -> Bool {
  claim result == (old self).has(hash) and @has(hash)
  claim every other: u32 {
    if (old self).has(other) { @has(other) }
  }

  bits = bits_for(hash)
  edit word = @words[word_for(hash)]
  was_there = (word & bits) == bits
  word |= bits
  was_there
}

// The trail may lag behind the solution. `terms` has the term for each line that it has reached.
pub type Lookout { seen: Seen, trail: Trail? = none, terms: ProofOnly<List<Term>> = proof_only([]) }

// Says that the filter has every line, and that the trail agrees with them as far as it goes.
pub spec fn Lookout.has_seen(self, store: Store, shown: [Line], rules: [u32]) -> Bool {
  are_in_filter(@seen, store, shown)
    and if @trail is some(trail) {
      trail.rules.is_prefix_of(rules) and are_keys_of(trail.keys, @terms, store, shown)
    } else {
      true
    }
}

spec fn are_in_filter(seen: Seen, store: Store, shown: [Line]) -> Bool {
  opaque
  every line in shown { line.is_in(store) and seen.has(line.hash(store)) }
}

spec fn are_keys_of(keys: [u32], their_terms: [Term], store: Store, shown: [Line]) -> Bool {
  opaque
  keys.size == their_terms.size <= shown.size and every at, term in their_terms {
    shown[at].is_term(store, term) and keys[at] == store.key_of(term)
  }
}

// `hash` is the first line's.
pub inline fn Lookout.new(_store: ProofOnly<Store>, _first: ProofOnly<Line>, hash: u32) -> Lookout {
  proved require _first.is_in(_store) and hash == _first.hash(_store)
  claim result.has_seen(_store, [_first], [])

  var seen = Seen {}
  _ = seen.add(hash)
  Lookout { seen }
}

// Call this after each step. `hash` is the new line's, which is the last.
pub inline fn Lookout.check(
  edit self,
  edit store: Store,
  shown: [Line],
  rules: [u32],
  hash: u32,
) -> Loop? {
  spec count = rules.size
  proved require count > 0 and shown.size == count + 1
  proved require @has_seen(store, shown[..count], rules[..count - 1])
  proved require has_no_return(store, shown[..count])
  proved require shown[count].is_in(store) and hash == shown[count].hash(store)
  claim store.extends(old store)
  claim if result is some(found) {
    is_first_return(store, shown, rules, found)
  } else {
    @has_seen(store, shown, rules) and has_no_return(store, shown)
  }

  spec before = @seen
  may_be_repeat = @seen.add(hash)
  proof filter_hides_no_return(before, @seen, store, shown)
  if may_be_repeat { @catch_up(edit store, shown, rules) } else { none }
}

// Brings the trail up to the last line, and says whether that returns to an earlier one.
fn Lookout.catch_up(edit self, edit store: Store, shown: [Line], rules: [u32]) -> Loop? {
  proved require shown.size == rules.size + 1 and @has_seen(store, shown, rules)
  proved require has_no_return(store, shown[..rules.size])
  proved require rules.size > 0 and (@trail?.keys.size else 0) < shown.size
  claim store.extends(old store)
  claim if result is some(found) {
    is_first_return(store, shown, rules, found)
  } else {
    @has_seen(store, shown, rules) and has_no_return(store, shown)
  }

  if @trail is none {
    term = shown[0].to_term(edit store)
    (@trail, @terms) = (Trail(store.unordered_key(term)), proof_only([term]))
  }

  edit trail = @trail else panic("the trail has been started")
  for step in trail.step_count()..rules.size {
    invariant store.extends(old store) and trail.rules == rules[..step]
    invariant has_no_return(store, shown[..rules.size])
    invariant step < rules.size or has_no_return(store, shown)

    spec before = store
    term = shown[step + 1].to_term(edit store)
    proof growing_keeps_filter(@seen, before, store, shown)
    proof growing_adds_no_return(before, store, shown[..rules.size])
    proof keys_tell_returns(trail.keys, @terms, store, shown, term)
    @terms = proof_only(@terms + [term])
    if trail.record(rules[step], store.unordered_key(term)) is some(found) { return found }
  }

  none
}
