# One morning's exercises for the whole room.

grade 1
10 - 3 + 2

grade 3
20 - (2 + 3) × 12 ÷ 4

grade 5
1/2 + 1/3
2/3 ÷ 4/9 - 0.25

grade 7
3x + 2y - x + 5 - 2y
5 - 2(x - 3)
2(x + 3) = 5x - 4
x/3 + 1 = x/2

grade 9
(x + 2)(x - 5)
(2x - 3)^2
12x^5 y/(8x^2 y)
2x^2 + 3x = 2
5/(x + 2) = 3/(x - 2)
