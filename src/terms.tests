fn Store.whole(edit self, value: Int) -> Term { @number(Fraction.whole(value)) }

test "equal terms are stored once, even after the table grows" {
  var store = Store()
  x = store.letter('x')
  first = List.filled_by(5000, n => store.build(:power, [x, store.whole(n << 30)]))
  again = List.filled_by(5000, n => store.build(:power, [x, store.whole(n << 30)]))
  expect first == again
  expect store.node_count() == 1 + 2 * 5000
}

test "order is kept, and is ignored only in sums and products" {
  var store = Store()
  (x, y) = (store.letter('x'), store.letter('y'))
  kind = each(Kind.sum, Kind.product, Kind.quotient, Kind.power)
  (forward, backward) = (store.build(kind, [x, y]), store.build(kind, [y, x]))
  expect store.children(backward) == [y, x]
  expect store.is_same(store.negate(forward), store.negate(backward)) == (kind is :sum | :product)
  expect not store.is_same(store.build(:sum, [x, x, y]), store.build(:sum, [x, y, y]))
}

test "a sum inside a sum is flattened" {
  var store = Store()
  (x, y) = (store.letter('x'), store.letter('y'))
  sum = store.build(:sum, [y, store.build(:sum, [x, y])])
  expect store.children(sum) == [y, x, y]
}

test "a minus sign can be taken off again" {
  var store = Store()
  number = store.whole(each(-3, 0, 3))
  x = store.letter('x')
  term = [number, x, store.build(:product, [number, x])][each(0..3)]
  negated = store.negate(term)
  expect store.has_minus(negated)
  expect store.without_minus(negated) == term
}

test "only a quotient in lowest terms is a number" {
  var store = Store()
  (top, bottom) = each((3, 4), (6, 8), (3, 1), (3, -4), (0, 4), (1, 0))
  quotient = store.build(:quotient, [store.whole(top), store.whole(bottom)])
  expect (store.kind(quotient) is :number) == (top == 3 and bottom == 4)
  expect store.split_quotient(quotient) == (store.whole(top), store.whole(bottom))
  expect store.is_undefined(store.negate(quotient)) == (bottom == 0)
}
