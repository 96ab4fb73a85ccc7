test "equal terms are stored once, even after the table grows" {
  var store = Store()
  x = store.letter('x')
  count_before = store.node_count()
  first = List.filled_by(5000, n => store.build(:power, [x, store.whole((n + 1) << 30)]))
  again = List.filled_by(5000, n => store.build(:power, [x, store.whole((n + 1) << 30)]))
  expect first == again
  expect store.node_count() == count_before + 2 * 5000
}

test "order is kept, and is ignored only in sums and products" {
  var store = Store()
  (x, y) = (store.letter('x'), store.letter('y'))
  kind = each(Kind.sum, Kind.product, Kind.quotient, Kind.power)
  (forward, backward) = (store.build(kind, [x, y]), store.build(kind, [y, x]))
  expect store.children(backward) == [y, x]
  expect store.is_same(store.negate(forward), store.negate(backward)) == (kind is :sum | :product)
  expect not store.is_same(store.build(:sum, [x, x, y]), store.build(:sum, [x, y, y]))
}

test "a sum inside a sum is flattened" {
  var store = Store()
  (x, y) = (store.letter('x'), store.letter('y'))
  sum = store.build(:sum, [y, store.build(:sum, [x, y])])
  expect store.children(sum) == [y, x, y]
}

test "a minus sign can be taken off again" {
  var store = Store()
  number = store.whole(each(-3, 0, 3))
  x = store.letter('x')
  term = [number, x, store.build(:product, [number, x])][each(0..3)]
  negated = store.negate(term)
  expect store.has_minus(negated)
  expect store.without_minus(negated) == term
}

test "only a quotient in lowest terms is a number" {
  var store = Store()
  (top, bottom) = each((3, 4), (6, 8), (3, 1), (3, -4), (0, 4), (1, 0))
  quotient = store.build(:quotient, [store.whole(top), store.whole(bottom)])
  expect (store.kind(quotient) is :number) == (top == 3 and bottom == 4)
  expect store.split_quotient(quotient) == (store.whole(top), store.whole(bottom))
  expect store.is_undefined(store.negate(quotient)) == (bottom == 0)
}

test "only a quotient in lowest terms is a number, however large" {
  var store = Store()
  large = 1 << 40
  (top, bottom) = each((3, large), (large, 3), (6, large), (large, 1), (3, -large), (large, 0))
  quotient = store.build(:quotient, [store.whole(top), store.whole(bottom)])
  expect (store.kind(quotient) is :number) == (top * bottom == 3 * large)
  expect store.split_quotient(quotient) == (store.whole(top), store.whole(bottom))
}

test "a number is one term, however it's reached" (top: i32, bottom: u8) {
  var store = Store()
  for whole in [Int(top), Int(top) % 300, Int(top) * 2] {
    value = try Fraction.whole(whole).divided_by(Fraction.whole(Int(bottom) + 1))
    term = store.number(value)
    expect store.value(term) == value and store.size(term) == value.digit_count()
    expect store.whole(whole) == store.number(Fraction.whole(whole))
    expect store.build(:quotient, [store.whole(whole), store.whole(0)]) != term
    if store.split_quotient(term) is some((above, below)) {
      expect store.build(:quotient, [above, below]) == term
    }

    if value.sign() > 0 { expect store.negate(term) == store.number(value.negated()) }
  }
}

test "every order of a product is its own term, and they all have one key" {
  var store = Store()
  orders = List.filled_by(4 * 4 * 4 * 4, n => [n & 3, (n >> 2) & 3, (n >> 4) & 3, n >> 6])
  first = orders.map(order => store.build(:product, order.map(n => store.whole(n))))
  for at, order in orders {
    factors = order.map(n => store.whole(n))
    term = store.build(:product, factors)
    expect term == first[at] and store.children(term) == factors
    for other in 0..at {
      expect store.is_same(term, first[other]) == (order.sorted() == orders[other].sorted())
    }
  }
}
