import codec
import ./compiler
import ./rule_text
import ./starter

const sample = """
  größer (grades 3-5): ax + b^2 = -3/4 -> x = [lcm(a, 98765432109876543210987)] if a <= b, x is not letter
  swap (grade 1): -a/b -> (-a)/b
  last (grade 4): a/b -> [a/b] if nothing else applies, b > 0
  root (grade 4): x^2 = a -> x = [sqrt(a)] or x = [-sqrt(a)]
  never (grade 4): x^2 = a -> no solution if a < 0
  """

fn with_checksum(take body: List<u8>) -> List<u8> {
  body.put_le32(crc.crc32(0, body))
  body
}

test "packed rules unpack as they were" {
  book = rule_text.parse(each("", sample, starter.text))
  expect rule_text.write_book(unpack(pack(book))) == rule_text.write_book(book)
}

test "the layout is the documented one" {
  fields = ["89414c47 01", "0172 02ff", "0202 0161 000101030101", "04 0161", "01 00 0161 01 01"]
  body = try codec.from_hex(fields.join("").replace(" ", ""))
  expect pack(rule_text.parse("r (grades 2+): a - 3 -> -a if a is whole")) == with_checksum(body)
}

test "the condition that nothing else applies is one byte" {
  body = try codec.from_hex("89414c47 01 0172 0404 0161 0161 01 02".replace(" ", ""))
  expect pack(rule_text.parse("r (grade 4): a -> a if nothing else applies")) == with_checksum(body)
}

test "alternatives have a count, and are refused anywhere but as a replacement" {
  (start, equation, no_solution) = ("89414c47 01 0172 0404", "07 0161 0161", "0c 00")
  body = try codec.from_hex("{start} {equation} {no_solution} 00".replace(" ", ""))
  expect pack(rule_text.parse("r (grade 4): a = a -> no solution")) == with_checksum(body)

  misplaced = each(
    "{no_solution} {no_solution} 00",
    "{no_solution} 0161 00",
    "{equation} 07 0161 {no_solution} 00",
    "{equation} {equation} 01 01 0161 00 {no_solution}",
  )
  forged = try codec.from_hex("{start} {misplaced}".replace(" ", ""))
  expect unpack(with_checksum(forged)) fails Problem.damaged
}

test "a file that's cut short or has a changed byte is refused" {
  packed = pack(rule_text.parse(sample))
  for at in 0..packed.size {
    var changed = copy packed
    changed[at] ^= 4
    expect unpack(changed) fails Problem.damaged
    expect unpack(packed[..at]) fails Problem.damaged
  }
}

expect unpack(with_checksum([0x89, 'A', 'L', 'G', 2])) fails Problem.unknown_version

test "a forged file is refused, or else compiles" (changes: List<(u8, u8)>) {
  var body = pack(rule_text.parse(sample))
  body.truncate(body.size - checksum_size)
  for (at, byte) in changes { body[Int(at) % body.size] = byte }
  book = unpack(with_checksum(body)) catch _ { return }
  _ = compiler.compile(book, 4).listing()
}

test "a forged file can't overflow the stack" {
  start: List<u8> = [0x89, 'A', 'L', 'G', version, 1, 'r', 1, 1]
  expect unpack(with_checksum(start + List.filled(100_000, u8(4)))) fails Problem.damaged
}
