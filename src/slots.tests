test "indexes with few hashes are all found, even past the end of the table" {
  var table = Slots(16)
  hashes = List.filled_by(12, index => u32(13 + index % 3))
  for index, hash in hashes {
    (slot, found) = table.probe(hash, other => other == index)
    expect found is none
    table.put(slot, u32(index))
  }

  for index, hash in hashes {
    expect table.probe(hash, other => other == index).1 == u32(index)
  }

  table.clear()
  expect table.probe(13, _ => true).1 is none
}
