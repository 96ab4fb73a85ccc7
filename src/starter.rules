# The starter rules. Each line is:  name (grades): pattern -> replacement if conditions
# A letter stands for any expression, and whatever is in [ ] is worked out.
# Where several rules apply in one place, the earliest wins.

# Minus signs
two minus signs make a plus (grades 6+): -(-a) -> a
zero has no sign (grades 6+): -0 -> 0
zero has no sign (grade 4): -(-0) -> 0
zero has no sign (grade 4): -0 -> 0 if nothing else applies
change the sign of each term (grades 6+): -(a + b) -> -a - b
write the number first (grades 6+): -ax -> [-a]x

# Adding and subtracting numbers
subtracting 0 changes nothing (grades 0-5): 0 - 0 -> 0
adding 0 changes nothing (grades 0+): a + 0 -> a
subtracting 0 changes nothing (grades 0+): a - 0 -> a
add (grades 0+): a + b -> [a + b] if a is whole, a >= 0, b is whole, b >= 0
subtract (grades 0+): a - b -> [a - b] if a is whole, a >= 0, b is whole, b >= 0, a >= b
add signed numbers (grades 6+): a + b -> [a + b] if a is whole, b is whole
combine the numerators (grades 4+): a/c + b/c -> (a + b)/c if a > 0, c is whole, a + b >= 0
# To subtract a fraction that isn't in lowest terms, as in 5/8 - 2/8, a pattern needs a minus sign.
combine the numerators (grade 4): a/c - b/c -> (a - b)/c if a is whole, b is whole, c is whole, b > 0, a >= b
combine the numerators (grades 6+): a/c + b/c -> (a + b)/c
use a common denominator (grades 5+): a/b + c/d -> ([a/b * lcm(b, d)] + [c/d * lcm(b, d)])/[lcm(b, d)] if a > 0, a/b + c/d >= 0
use a common denominator (grades 6+): a/b + c/d -> ([a/b * lcm(b, d)] + [c/d * lcm(b, d)])/[lcm(b, d)]
use a common denominator (grades 4+): n + a/b -> ([nb] + a)/b if n is whole, n > 0, n + a/b >= 0
use a common denominator (grades 4+): n + a/b -> (a + [nb])/b if n is whole, n < 0, n + a/b >= 0
use a common denominator (grade 4): n - a/b -> ([nb] - a)/b if n is whole, a is whole, b is whole, a > 0, b > 0, n >= a/b
use a common denominator (grades 6+): n + a/b -> ([nb] + a)/b if n is whole, n != 0

# Like terms
opposites cancel (grades 6+): x - x -> 0
collect like terms (grades 6+): ax + bx -> (a + b)x if a is number, b is number
collect like terms (grades 6+): ax + x -> (a + 1)x if a is number
collect like terms (grades 6+): ax - x -> (a - 1)x if a is number
collect like terms (grades 6+): -x - x -> -2x
collect like terms (grades 6+): x + x -> 2x

# Multiplying
multiply (grades 3+): ab -> [ab] if a is whole, b is whole
multiplying by 0 gives 0 (grades 3+): 0a -> 0
multiplying by 1 changes nothing (grades 3+): 1a -> a
# Below grade 6, a subtraction's minus sign mustn't end up in a numerator. So the first rule of each
# name takes the product in 10 - 3 * 5/4 without its sign, and the second cancels two signs.
multiply the numerator (grades 4-5): n * a/b -> (n * a)/b if n is whole, a is whole, b is whole, n >= 0, a >= 0
multiply the numerator (grades 4-5): (-n) * (-a)/b -> (n * a)/b if n is whole, a is whole, b is whole, n > 0, a > 0
multiply the numerator (grades 4+): n * a/b -> (n * a)/b if n is whole, a is whole, b is whole
multiply tops and bottoms (grade 5): a/b * c/d -> (a * c)/(b * d) if b is whole, d is whole, a >= 0, c >= 0
multiply tops and bottoms (grade 5): (-a)/b * (-c)/d -> (a * c)/(b * d) if b is whole, d is whole, a > 0, c > 0
multiply tops and bottoms (grades 5+): a/b * c/d -> (a * c)/(b * d) if b is whole, d is whole
multiplying by -1 gives the opposite (grades 6+): -1a -> -a
two minus signs make a plus (grades 6+): (-a)(-b) -> ab
move the minus sign to the front (grades 6+): a(-b) -> -ab if b is not number
# Taking two sums at a time keeps a product of many sums from doubling at every step.
distribute (grades 6-8): (a + b)(c + d) -> a(c + d) + b(c + d)
distribute (grades 6-8): a(b + c) -> ab + ac
# From grade 9, multiplying letters by letters waits, so that (x - 2)(x + 3) = 0 keeps its factors.
difference of squares (grades 9+): (a + b)(a - b) -> a^2 - b^2 if a is constant, b is constant
difference of squares (grades 9+): (a + b)(a - b) -> a^2 - b^2 if nothing else applies
distribute (grades 9+): (a + b)(c + d) -> a(c + d) + b(c + d) if a is constant, b is constant
distribute (grades 9+): (a + b)(c + d) -> a(c + d) + b(c + d) if nothing else applies
distribute (grades 9+): a(b + c) -> ab + ac if a is constant
distribute (grades 9+): a(b + c) -> ab + ac if b is constant, c is constant
distribute (grades 9+): a(b + c) -> ab + ac if nothing else applies

# Dividing
divide (grades 3+): a/b -> [a/b] if a is whole, b is whole, a/b is whole
# Grade 4 can't add 3/8 + 1/4, so it leaves 2/8 as it is until the numerators have been combined.
simplify the fraction (grade 4): a/b -> [a/b] if a is whole, b is whole, nothing else applies
simplify the fraction (grade 4): a/b -> [a/b] if a is whole, b is whole, b < 0
simplify the fraction (grades 5+): a/b -> [a/b] if a is whole, b is whole
dividing by 1 changes nothing (grades 3+): a/1 -> a
multiply by the reciprocal (grades 5+): x/(a/b) -> x * b/a if a is whole, b is whole
divide the coefficient (grades 6+): ax/b -> (a/b)x if a is number, b is number
multiply by the reciprocal (grades 5+): x/a -> x * [1/a]

# Powers
the power 1 changes nothing (grades 5+): a^1 -> a
work out the power (grades 5+): a^n -> [a^n] if n > 0
a nonzero base to the power 0 is 1 (grades 6+): a^0 -> 1
a negative power is a reciprocal (grades 8+): a^n -> 1/a^[-n] if a is number, n is whole, n < 0
multiply the exponents (grades 8+): (x^m)^n -> x^(m * n) if n is whole
raise each factor (grades 8+): (ab)^n -> a^n b^n if n is whole
raise each factor (grades 8+): (-a)^n -> (-1)^n a^n if n is whole
square the sum (grades 9+): (a + b)^2 -> a^2 + 2ab + b^2 if a is constant, b is constant
square the sum (grades 9+): (a + b)^2 -> a^2 + 2ab + b^2 if nothing else applies
split off one factor (grades 9+): (a + b)^n -> (a + b)(a + b)^[n - 1] if n is whole, n > 2
add the exponents (grades 8+): x^m * x^n -> x^(m + n)
add the exponents (grades 6-8): x^m * x -> x^(m + 1)
write it as a square (grades 6-8): x * x -> x^2
# These wait if x may be a sum, or they'd undo "split off one factor" before it was multiplied out.
add the exponents (grades 9+): x^m * x -> x^(m + 1) if x is constant
add the exponents (grades 9+): x^m * x -> x^(m + 1) if x is letter
add the exponents (grades 9+): x^m * x -> x^(m + 1) if nothing else applies
write it as a square (grades 9+): x * x -> x^2 if x is constant
write it as a square (grades 9+): x * x -> x^2 if x is letter
write it as a square (grades 9+): x * x -> x^2 if nothing else applies

# Dividing by letters
cancel a nonzero factor (grades 8+): x/x -> 1
move the minus sign to the front (grades 7+): (-a)/b -> -a/b if a is not number
move the minus sign to the front (grades 7+): a/(-b) -> -a/b if b is not number
0 divided by anything else is 0 (grades 8+): 0/x -> 0
cancel a nonzero factor (grades 8+): ax/x -> a
cancel a nonzero factor (grades 8+): x/(bx) -> 1/b
cancel a nonzero factor (grades 8+): ax/(bx) -> a/b
subtract the exponents (grades 8+): x^m/x^n -> x^(m - n)
subtract the exponents (grades 8+): x^m/x -> x^(m - 1)
subtract the exponents (grades 8+): x/x^n -> x^(1 - n)
subtract the exponents (grades 8+): ax^m/x^n -> ax^(m - n)
subtract the exponents (grades 8+): ax^m/x -> ax^(m - 1)
subtract the exponents (grades 8+): ax/x^n -> ax^(1 - n)
subtract the exponents (grades 8+): x^m/(bx^n) -> x^(m - n)/b
subtract the exponents (grades 8+): x^m/(bx) -> x^(m - 1)/b
subtract the exponents (grades 8+): x/(bx^n) -> x^(1 - n)/b
subtract the exponents (grades 8+): ax^m/(bx^n) -> (a/b)x^(m - n)
subtract the exponents (grades 8+): ax^m/(bx) -> (a/b)x^(m - 1)
subtract the exponents (grades 8+): ax/(bx^n) -> (a/b)x^(1 - n)

# Quadratic equations with all three terms on the left. These come before the rules that would move
# the number away. Most are listed again for x^2, x and -x, which show no coefficient.
the discriminant is negative (grades 9+): x^2 + bx + c = 0 -> no solution if x is letter, b * b < 4c
the discriminant is negative (grades 9+): x^2 + x + c = 0 -> no solution if x is letter, 1 < 4c
the discriminant is negative (grades 9+): x^2 - x + c = 0 -> no solution if x is letter, 1 < 4c
the discriminant is negative (grades 9+): ax^2 + bx + c = 0 -> no solution if x is letter, b * b < 4ac
the discriminant is negative (grades 9+): ax^2 + x + c = 0 -> no solution if x is letter, 1 < 4ac
the discriminant is negative (grades 9+): ax^2 - x + c = 0 -> no solution if x is letter, 1 < 4ac
# Before it's factored, it gets whole coefficients with no common factor, and a positive first one.
multiply both sides by the denominator (grades 9+): (p/q)x^2 + r = n -> px^2 + qr = [qn] if x is letter
multiply both sides by the denominator (grades 9+): x^2 + (p/q)x + c = 0 -> qx^2 + px + [qc] = 0 if x is letter
multiply both sides by the denominator (grades 9+): ax^2 + (p/q)x + c = 0 -> [qa]x^2 + px + [qc] = 0 if x is letter
multiply both sides by the denominator (grades 9+): x^2 + r + p/q = 0 -> qx^2 + qr + p = 0 if x is letter, q is whole
multiply both sides by the denominator (grades 9+): ax^2 + r + p/q = 0 -> [qa]x^2 + qr + p = 0 if x is letter
take the opposite of both sides (grades 9+): -x^2 + bx + c = 0 -> x^2 + [-b]x + [-c] = 0 if x is letter
take the opposite of both sides (grades 9+): -x^2 + x + c = 0 -> x^2 - x + [-c] = 0 if x is letter
take the opposite of both sides (grades 9+): -x^2 - x + c = 0 -> x^2 + x + [-c] = 0 if x is letter
take the opposite of both sides (grades 9+): ax^2 + bx + c = 0 -> [-a]x^2 + [-b]x + [-c] = 0 if x is letter, a < 0
take the opposite of both sides (grades 9+): ax^2 + x + c = 0 -> [-a]x^2 - x + [-c] = 0 if x is letter, a < 0
take the opposite of both sides (grades 9+): ax^2 - x + c = 0 -> [-a]x^2 + x + [-c] = 0 if x is letter, a < 0
divide both sides (grades 9+): ax^2 + bx + c = 0 -> [a/gcd(a, gcd(b, c))]x^2 + [b/gcd(a, gcd(b, c))]x + [c/gcd(a, gcd(b, c))] = 0 if x is letter, gcd(a, gcd(b, c)) > 1
# The factors come from the quadratic formula, so none of these applies if the roots are irrational.
factor (grades 9+): x^2 + bx + c = 0 -> (x + [(b - sqrt(b * b - 4c))/2])(x + [(b + sqrt(b * b - 4c))/2]) = 0 if x is letter
factor (grades 9+): x^2 + x + c = 0 -> (x + [(1 - sqrt(1 - 4c))/2])(x + [(1 + sqrt(1 - 4c))/2]) = 0 if x is letter
factor (grades 9+): x^2 - x + c = 0 -> (x + [(-1 - sqrt(1 - 4c))/2])(x + [(-1 + sqrt(1 - 4c))/2]) = 0 if x is letter
# With one whole root, its factor begins with a plain x.
factor (grades 9+): ax^2 + bx + c = 0 -> (ax + [(b - sqrt(b * b - 4ac))/2])(x + [(b + sqrt(b * b - 4ac))/(2a)]) = 0 if x is letter, (b + sqrt(b * b - 4ac))/(2a) is whole
factor (grades 9+): ax^2 + bx + c = 0 -> (ax + [(b + sqrt(b * b - 4ac))/2])(x + [(b - sqrt(b * b - 4ac))/(2a)]) = 0 if x is letter, (b - sqrt(b * b - 4ac))/(2a) is whole
factor (grades 9+): ax^2 + x + c = 0 -> (ax + [(1 - sqrt(1 - 4ac))/2])(x + [(1 + sqrt(1 - 4ac))/(2a)]) = 0 if x is letter, (1 + sqrt(1 - 4ac))/(2a) is whole
factor (grades 9+): ax^2 + x + c = 0 -> (ax + [(1 + sqrt(1 - 4ac))/2])(x + [(1 - sqrt(1 - 4ac))/(2a)]) = 0 if x is letter, (1 - sqrt(1 - 4ac))/(2a) is whole
factor (grades 9+): ax^2 - x + c = 0 -> (ax + [(-1 - sqrt(1 - 4ac))/2])(x + [(-1 + sqrt(1 - 4ac))/(2a)]) = 0 if x is letter, (-1 + sqrt(1 - 4ac))/(2a) is whole
factor (grades 9+): ax^2 - x + c = 0 -> (ax + [(-1 + sqrt(1 - 4ac))/2])(x + [(-1 - sqrt(1 - 4ac))/(2a)]) = 0 if x is letter, (-1 - sqrt(1 - 4ac))/(2a) is whole
# Otherwise each factor is 2ax + b, less or plus the discriminant's root, in lowest terms.
factor (grades 9+): ax^2 + bx + c = 0 -> ([2a/gcd(2a, b - sqrt(b * b - 4ac))]x + [(b - sqrt(b * b - 4ac))/gcd(2a, b - sqrt(b * b - 4ac))])([2a/gcd(2a, b + sqrt(b * b - 4ac))]x + [(b + sqrt(b * b - 4ac))/gcd(2a, b + sqrt(b * b - 4ac))]) = 0 if x is letter
factor (grades 9+): ax^2 + x + c = 0 -> ([2a/gcd(2a, 1 - sqrt(1 - 4ac))]x + [(1 - sqrt(1 - 4ac))/gcd(2a, 1 - sqrt(1 - 4ac))])([2a/gcd(2a, 1 + sqrt(1 - 4ac))]x + [(1 + sqrt(1 - 4ac))/gcd(2a, 1 + sqrt(1 - 4ac))]) = 0 if x is letter
factor (grades 9+): ax^2 - x + c = 0 -> ([2a/gcd(2a, -1 - sqrt(1 - 4ac))]x + [(-1 - sqrt(1 - 4ac))/gcd(2a, -1 - sqrt(1 - 4ac))])([2a/gcd(2a, -1 + sqrt(1 - 4ac))]x + [(-1 + sqrt(1 - 4ac))/gcd(2a, -1 + sqrt(1 - 4ac))]) = 0 if x is letter

# Equations with a letter in a denominator. These come before the rules that would move it. They can
# let in a value that makes a denominator 0, and the final check rejects that.
multiply the numerator (grades 9+): k * a/b = c -> (ka)/b = c if b is not constant
multiply the numerator (grades 9+): c = k * a/b -> c = (ka)/b if b is not constant
take the opposite of both sides (grades 9+): -a/b = c -> a/b = -c if b is not constant
cross-multiply (grades 9+): a/b = c/d -> ad = cb if b is not constant
cross-multiply (grades 9+): a/b = -c/d -> ad = -cb if b is not constant
multiply both sides by the denominator (grades 9+): a/b = c -> a = cb if b is not constant
multiply both sides by the denominator (grades 9+): c = a/b -> cb = a if c is not constant, b is not constant
multiply both sides by the denominator (grades 9+): c = -a/b -> cb = -a if c is not constant, b is not constant

# Linear equations in one unknown
swap the sides (grades 6+): a = x -> x = a if a is constant, x is not constant
add to both sides (grades 7+): l = -x + r -> l + x = r if x is not constant
subtract from both sides (grades 7+): l = x + r -> l - x = r if x is not constant
add to both sides (grades 7+): l = -x -> l + x = 0 if x is not constant
subtract from both sides (grades 7+): l = x -> l - x = 0 if x is not constant
add to both sides (grades 6+): x - a = b -> x = b + a if a > 0, b is constant
subtract from both sides (grades 6+): x + a = b -> x = b - a if a > 0, b is constant
divide both sides (grades 6+): ax = b -> x = b/a if a is whole, a != 0, b is constant
multiply both sides by the reciprocal (grades 6+): ax = b -> x = b * [1/a] if b is constant
take the opposite of both sides (grades 6+): -x = b -> x = -b if b is constant
multiply both sides by the denominator (grades 7+): a/x = b -> a = bx if a != 0, b is number

# Products and squares in equations
set each factor to 0 (grades 9+): ab = 0 -> a = 0 or b = 0 if a is not constant, b is not constant
take square roots (grades 9+): x^2 = 0 -> x = 0 if x is not constant
take square roots (grades 9+): x^2 = a -> x = [sqrt(a)] or x = [-sqrt(a)] if x is not constant
a square is never negative (grades 9+): x^2 = a -> no solution if x is not constant, a < 0

# Quadratic equations with two terms on the left
take the opposite of both sides (grades 9+): -x^2 + bx = n -> x^2 + [-b]x = [-n] if x is letter
take the opposite of both sides (grades 9+): -x^2 + x = n -> x^2 - x = [-n] if x is letter
take the opposite of both sides (grades 9+): -x^2 - x = n -> x^2 + x = [-n] if x is letter
multiply both sides by the denominator (grades 9+): x^2 + (p/q)x = 0 -> qx^2 + px = 0 if x is letter, q is whole
multiply both sides by the denominator (grades 9+): ax^2 + (p/q)x = 0 -> [qa]x^2 + px = 0 if x is letter
divide both sides (grades 9+): ax^2 + bx = 0 -> [a/gcd(a, b)]x^2 + [b/gcd(a, b)]x = 0 if x is letter, gcd(a, b) > 1
factor (grades 9+): x^2 + bx = 0 -> x(x + b) = 0 if x is letter, b is whole
factor (grades 9+): x^2 + x = 0 -> x(x + 1) = 0 if x is letter
factor (grades 9+): x^2 - x = 0 -> x(x - 1) = 0 if x is letter
factor (grades 9+): ax^2 + bx = 0 -> x(ax + b) = 0 if x is letter, a is whole, b is whole
factor (grades 9+): ax^2 + x = 0 -> x(ax + 1) = 0 if x is letter, a is whole
factor (grades 9+): ax^2 - x = 0 -> x(ax - 1) = 0 if x is letter, a is whole
# The number stays on the right if the roots are irrational, or it would only be moved back.
move every term to one side (grades 9+): x^2 + bx = n -> x^2 + bx + [-n] = 0 if x is letter, sqrt(b * b + 4n) >= 0
move every term to one side (grades 9+): x^2 + bx = n -> x^2 + bx + [-n] = 0 if x is letter, b * b + 4n < 0
move every term to one side (grades 9+): x^2 + x = n -> x^2 + x + [-n] = 0 if x is letter, sqrt(1 + 4n) >= 0
move every term to one side (grades 9+): x^2 + x = n -> x^2 + x + [-n] = 0 if x is letter, 1 + 4n < 0
move every term to one side (grades 9+): x^2 - x = n -> x^2 - x + [-n] = 0 if x is letter, sqrt(1 + 4n) >= 0
move every term to one side (grades 9+): x^2 - x = n -> x^2 - x + [-n] = 0 if x is letter, 1 + 4n < 0
move every term to one side (grades 9+): ax^2 + bx = n -> ax^2 + bx + [-n] = 0 if x is letter, sqrt(b * b + 4an) >= 0
move every term to one side (grades 9+): ax^2 + bx = n -> ax^2 + bx + [-n] = 0 if x is letter, b * b + 4an < 0
move every term to one side (grades 9+): ax^2 + x = n -> ax^2 + x + [-n] = 0 if x is letter, sqrt(1 + 4an) >= 0
move every term to one side (grades 9+): ax^2 + x = n -> ax^2 + x + [-n] = 0 if x is letter, 1 + 4an < 0
move every term to one side (grades 9+): ax^2 - x = n -> ax^2 - x + [-n] = 0 if x is letter, sqrt(1 + 4an) >= 0
move every term to one side (grades 9+): ax^2 - x = n -> ax^2 - x + [-n] = 0 if x is letter, 1 + 4an < 0
