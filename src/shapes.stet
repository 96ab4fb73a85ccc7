// A term's shape answers most of the tests that rules make, such as `is whole` or `> 0`.
import ./terms { Kind }

// A multiple is a product with a number among its factors, and a negative one begins with a
// negative number. `sign` is only given for numbers.
pub table Shape              | kind: Kind | has_letter: Bool | sign: Int? {
  zero                       | :number    | false            | 0
  one                        | :number    | false            | 1
  larger_whole               | :number    | false            | 1
  fraction                   | :number    | false            | 1
  minus_one                  | :number    | false            | -1
  lesser_whole               | :number    | false            | -1
  negative_fraction          | :number    | false            | -1
  letter                     | :letter    | true             | none
  constant_sum               | :sum       | false            | none
  sum                        | :sum       | true             | none
  constant_product           | :product   | false            | none
  product                    | :product   | true             | none
  constant_multiple          | :product   | false            | none
  multiple                   | :product   | true             | none
  negative_constant_multiple | :product   | false            | none
  negative_multiple          | :product   | true             | none
  constant_negation          | :negation  | false            | none
  negation                   | :negation  | true             | none
  negated_zero               | :negation  | false            | none
  constant_quotient          | :quotient  | false            | none
  quotient                   | :quotient  | true             | none
  constant_power             | :power     | false            | none
  power                      | :power     | true             | none
  // This is an equation, several, or part of a rule. It's never in a sum, or tested for letters.
  other                      | :equation  | true             | none
}

pub const shape_count = Shape.all.size

// A set of shapes has a bit for each.
pub type Shapes = u32

pub inline fn has(set: Shapes, shape: Shape) -> Bool { ((set >> Int(shape)) & 1) != 0 }

pub fn of(listed: [Shape]) -> Shapes { such_that(shape => listed.has(shape)) }

pub inline fn such_that(test: fn(Shape) -> Bool) -> Shapes {
  var set: Shapes = 0
  for shape in Shape.all { set |= u32(Int(test(shape))) << Int(shape) }
  set
}

pub const anything = such_that(_ => true)
pub const numbers = such_that(shape => shape.kind is :number)
pub const wholes = numbers & ~of([:fraction, :negative_fraction])
pub const constants = such_that(shape => not shape.has_letter)
pub const without_number = of([:constant_product, :product])

// Returns the shapes that a term may have once its minus sign is taken off.
pub table without_minus(shape: Shape) -> Shapes {
  :minus_one                  => of([:one])
  :lesser_whole               => of([:larger_whole])
  :negative_fraction          => of([:fraction])
  :negative_constant_multiple => of([:constant_multiple])
  :negative_multiple          => of([:multiple])
  :negated_zero               => of([:zero])
  :constant_negation          => constants & ~of([:zero, :one, :larger_whole, :fraction])
  :negation                   => anything & ~constants
  else                        => 0
}

// Says whether a term of this shape can be split into a top and a bottom that have these.
pub fn can_split(shape: Shape, tops: Shapes, bottoms: Shapes) -> Bool {
  match shape {
    :fraction => (has(tops, :one) or has(tops, :larger_whole)) and has(bottoms, :larger_whole)
    :negative_fraction =>
      (has(tops, :minus_one) or has(tops, :lesser_whole)) and has(bottoms, :larger_whole)
    :constant_quotient => (tops & constants) != 0 and (bottoms & constants) != 0
    :quotient => ((tops | bottoms) & ~constants) != 0
    else => false
  }
}
