// Numbers, rules and random expressions for the other tests.
import big { Integer }
import random { Rng }
import ./compiler { Machine }
import ./fraction { Fraction }
import ./rule_text
import ./rules { Book }

pub fn over(top: Int, bottom: Int) -> Fraction {
  Fraction.ratio(Integer.from_int(top), Integer.from_int(bottom)) else panic("a zero denominator")
}

// A body is what comes after a rule's colon. These three make rules for grade 1.
pub fn rule(body: Str, name: Str = "r") -> Text { "{name} (grade 1): {body}" }

pub fn book(bodies: [Text]) -> Book { rule_text.parse(bodies.map(body => rule(body)).join("\n")) }

pub fn machine(bodies: [Text]) -> Machine { compiler.compile(book(bodies), 1) }

pub fn pick(edit rng: Rng, choices: [Str]) -> Text { choices[rng.below(choices.size)] }

pub fn expression(edit rng: Rng, leaves: [Str], depth: Int) -> Text {
  if depth == 0 or rng.chance(0.15) { return pick(edit rng, leaves) }

  var text = "({expression(edit rng, leaves, depth - 1)})"
  match rng.below(10) {
    0 => return "-{text}"
    1 => text += "/({expression(edit rng, leaves, depth - 1)})"
    2 => text += "^({pick(edit rng, leaves)})"
    3..=5 => for _ in 0..1 + rng.below(2) {
      text += " * ({expression(edit rng, leaves, depth - 1)})"
    }
    else => for _ in 0..1 + rng.below(3) {
      text += " {pick(edit rng, ["+", "+", "-"])} ({expression(edit rng, leaves, depth - 1)})"
    }
  }

  text
}

pub fn algebra(edit rng: Rng, depth: Int) -> Text {
  expression(
    edit rng,
    ["x", "x", "x", "y", "2x", "0", "1", "2", "2", "3", "-1", "-2", "1/2"],
    depth,
  )
}

// Lists every way to write the word in small letters and capitals.
pub fn in_any_capitals(word: Str) -> List<Text> {
  var spellings: List<Text> = [""]
  for letter in word.chars {
    spellings =
      spellings.flat_map(start => { ["{start}{letter}", start + "{letter}".upper_ascii()] })
  }

  spellings
}
