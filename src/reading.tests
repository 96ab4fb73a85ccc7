import ./writing

fn reread(text: Str) -> Text {
  var store = Store()
  term = parse(text, edit store) catch e { return "{e.column}: {e.message}" }
  writing.to_text(store, term)
}

expect reread("2*x+3=7 # easy") == "2x + 3 = 7"
expect reread("3 × x² − 6 ÷ 2·y") == "3x^2 - (6/2)y"
expect reread("0.25x + 1.5") == "(1/4)x + 3/2"
expect reread("(1 + 2) + (3 + -4)") == "1 + 2 + 3 - 4"
expect reread("2[3 - (x + 1)]") == "2(3 - (x + 1))"
expect reread("2^3^x") == "2^(3^x)"
expect reread("-x^-2y") == "-x^(-2) y"
expect reread("24/4/2") == "(24/4)/2"
expect reread("24 / 4 / 2") == "(24/4)/2"
expect reread("2 * 6 / 4 * 5") == "(2 * 6)/4 * 5"
expect reread("1/2 / -3/4") == "(1/2)/(-3/4)"

expect reread("2 +") == "4: expected a number, a letter or a parenthesis"
expect reread("1 1/2") == "3: expected an operator or the end of the line"
expect reread("x = 1 = 2") == "7: expected an operator or the end of the line"
expect reread("2sqrt(4)") == "2: functions such as sqrt aren't supported"

test "a division that people read in two ways is refused" {
  expect reread(each("1/2x", "1/2 x", "8 ÷ 2(2 + 2)", "6x / 3x")).contains("add parentheses")
}

test "deep nesting is refused" {
  text = each("(", "-", "2^", "2/", "2 / ", "2*-(").repeat(5000) + "1"
  expect reread(text).ends_with("this is nested too deeply")
}

test "any text is read or refused" (text: Text) { _ = reread(text) }
