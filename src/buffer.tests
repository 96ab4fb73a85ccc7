test "a number is written in decimal" (number: Size) {
  for shown in [number, number % 1100, number % 1_100_000] {
    var out = Buffer()
    out.add("=")
    out.make_room(max_number_size)
    out.size = put_number(edit out.bytes, out.size, shown)
    expect out.written().utf8() == "={shown}"
  }
}

test "only the bytes that are asked for are added" {
  var source = Buffer()
  source.add(List.filled_by(70, at => u8(at)))
  for count in 0..=70 {
    var out = Buffer()
    out.make_room(count)
    out.size = put_run(edit out.bytes, 0, source.bytes, 70 - count, count)
    expect out.written() == source.written()[70 - count..]
  }
}
