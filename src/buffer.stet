// Bytes that are written a whole word or block at a time.
//
// A write may spill past what it adds, and the next one covers that up. Pieces of any short length
// then take the same instructions, with no branch to mispredict.

// A write spills at most this far.
pub const max_spill = 64

// The first `size` bytes have been written.
pub type Buffer { pub bytes: List<u8> = [], pub size: Size = 0 }

pub fn Buffer.new() -> Buffer { Buffer {} }

pub fn Buffer.written(self) -> [u8] { @bytes[..@size] }

// Call this before any of the `put` functions, for all that they'll add.
pub inline fn Buffer.make_room(edit self, count: Int) {
  if @size + count + max_spill > @bytes.size { @grow(count) }
}

fn Buffer.grow(edit self, count: Int) {
  @bytes.grow_to(@size + count + max_spill + min(@size, 4096), 0)
}

pub inline fn Buffer.add(edit self, piece: [u8]) {
  claim @size == old @size + piece.size and @size <= @bytes.size
  claim if old @size <= old @bytes.size { @bytes[..@size] == (old @bytes)[..old @size] + piece }

  @make_room(piece.size)
  @size = put(edit @bytes, @size, piece)
}

// Each of these writes at `at`, and returns where it ended.
pub inline fn put(edit out: [u8], at: Size, piece: [u8]) -> Size {
  out[at..at + piece.size].copy_from(piece)
  at + piece.size
}

pub inline fn put_if(edit out: [u8], at: Size, condition: Bool, byte: u8) -> Size {
  out[at] = byte
  at + Int(condition)
}

const block_size = 32

// Writes the `count` bytes at `start` in another Buffer's bytes.
pub inline fn put_run(edit out: [u8], at: Size, source: [u8], start: Size, count: Size) -> Size {
  if count > block_size { return put(edit out, at, source[start..start + count]) }
  out[at..at + block_size].copy_from(source[start..start + block_size])
  at + count
}

pub const max_number_size = 19

pub inline fn put_number(edit out: [u8], at: Size, number: Size) -> Size {
  // allow(deep-input): each level takes three digits
  if number >= 1000 { return put_long_number(edit out, at, number) }

  zeros = Int(number < 10) + Int(number < 100)
  out.store_le32(at, three_digits[number] >> (8 * zeros))
  at + 3 - zeros
}

fn put_long_number(edit out: [u8], at: Size, number: Size) -> Size {
  end = put_number(edit out, at, number / 1000)
  out.store_le32(end, three_digits[number % 1000])
  end + 3
}

const three_digits: List<u32> = List.filled_by(1000, n => "{n.zero_pad(3)} ".bytes.load_le32(0))
