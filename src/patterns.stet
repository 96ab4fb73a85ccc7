// Translates one rule into the instructions that match it.
//
// Registers are given out in order, and letters' names are dropped, so rules that begin alike get
// the very same instructions, and the compiler can share them.
import ./bytecode { Instruction, Register, no_pick }
import ./rules { Condition, Rule }
import ./templates
import ./terms { Store, Term }

// The kinds of term that the pattern could match. A pattern such as -a or a/b only takes a number
// apart inside a larger pattern, or else every answer of -3 or 1/2 would be rewritten again.
pub fn kinds_matched(store: Store, pattern: Term) -> List<terms.Kind> {
  if store.kind(pattern) is not :letter { return [store.kind(pattern)] }
  [:number, :letter, :sum, :product, :negation, :quotient, :power]
}

// The instructions don't test the kind of the whole term, which chooses where the machine starts.
pub fn translate(edit store: Store, rule: Rule, position: u32) -> List<Instruction> {
  var translation = Translation {
    pattern_parts: store.subterms(rule.pattern),
    numeric: numeric_letters(store, rule),
    conditions: rule.conditions,
  }

  last_pick = translation.match_term(edit store, rule.pattern, 0)
  template = templates.make(edit store, rule.replacement, translation.places)
  waits = rule.conditions.has(:nothing_else_applies)
  translation.code + [:accept(position, template, last_pick, waits)]
}

// A letter stands for a number if the rule says so, or compares it, or calculates with it.
fn numeric_letters(store: Store, rule: Rule) -> List<Term> {
  var numeric = store.subterms(rule.replacement).filter(part => store.kind(part) is :calculation)
  for condition in rule.conditions {
    allows_other_terms = condition is :has(subject, _, _)
      and store.kind(subject) is :letter
      and condition is not :has(_, :number | :whole, true)
    if not allows_other_terms { numeric.append(condition.terms()) }
  }

  letters_in(store, numeric)
}

fn letters_in(store: Store, parts: [Term]) -> List<Term> {
  parts.flat_map(part => store.subterms(part)).filter(part => store.kind(part) is :letter)
}

type Translation {
  pattern_parts: List<Term>,
  numeric: List<Term>,
  conditions: List<Condition>,
  places: Map<Term, Register> = Map(),
  register_count: Int = 1,
  code: List<Instruction> = [],
}

fn Translation.allocate(edit self, count: Int) -> Register {
  @register_count += count
  u8(@register_count - count)
}

// Returns the last pick if the pattern may leave parts of a sum or a product unmatched.
fn Translation.match_term(
  edit self,
  edit store: Store,
  pattern: Term,
  source: Register,
) -> Register {
  kind = store.kind(pattern)
  if source != 0 and kind is :sum | :product | :power { @code.push(:is_kind(source, kind)) }

  match kind {
    // allow(deep-input): a pattern has at most `max_pattern_parts` parts
    :sum | :product => return @match_in_any_order(edit store, pattern, source)
    :letter => @match_letter(edit store, pattern, source)
    :number => @code.push(:is_number(source, pattern))
    else => {
      parts = copy store.children(pattern)
      target = @allocate(parts.size)
      @code.push(match kind {
        :negation => :unsign(source, target)
        :quotient => :split(source, target)
        else => :open(source, target)
      })

      for at, part in parts { _ = @match_term(edit store, part, u8(target + at)) }
    }
  }

  no_pick
}

fn Translation.match_in_any_order(
  edit self,
  edit store: Store,
  pattern: Term,
  list: Register,
) -> Register {
  parts = copy store.children(pattern)
  is_outermost = list == 0
  collector = @find_collector(store, parts, is_outermost)
  is_exact = collector is none and not is_outermost
  if is_exact or parts.size > 2 { @code.push(:count(list, u8(parts.size), is_exact)) }

  var last_pick = no_pick
  for at, part in parts {
    if at == collector { continue }
    target = @allocate(1)
    @code.push(:pick(list, last_pick, target, 0))  // The compiler fills in the earliest rule.
    last_pick = target
    _ = @match_term(edit store, part, target)
  }

  at = collector else return last_pick
  target = @allocate(1)
  @code.push(:rest(list, last_pick, target))
  @match_letter(edit store, parts[at], target)
  no_pick
}

// Finds the letter that takes all the terms that the other parts leave. It's the last one that's
// used only once. Failing that, it's the last one, unless the terms can stay where they are.
fn Translation.find_collector(self, store: Store, parts: [Term], is_outermost: Bool) -> Int? {
  used_once = parts.find_last_where(
    part => @can_collect(store, part) and @pattern_parts.count(other => other == part) == 1
  )
  if is_outermost { return used_once }
  used_once else parts.find_last_where(part => @can_collect(store, part))
}

fn Translation.can_collect(self, store: Store, part: Term) -> Bool {
  store.kind(part) is :letter
    and not @numeric.has(part)
    and not @conditions.has(:has(part, :letter, true))
}

// Each condition is tested as soon as all its letters are known, which cuts the search short.
fn Translation.match_letter(edit self, edit store: Store, letter: Term, source: Register) {
  if @places.get(letter) is some(first) { return @code.push(:same(first, source)) }

  @places[letter] = source
  if @numeric.has(letter) { @code.push(:has(source, :number, true)) }
  for condition in @conditions {
    needed = letters_in(store, condition.terms())
    is_ready = needed.has(letter) and needed.all(each => @places.has(each))
    if not is_ready or condition == :has(letter, :number, true) { continue }

    if condition is :has(subject, property, is_wanted) and subject == letter {
      @code.push(:has(source, property, is_wanted))
    } else {
      @code.push(:check(templates.make_condition(edit store, condition, @places)))
    }
  }
}
