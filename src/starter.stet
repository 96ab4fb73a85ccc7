// The rules that come with the program.
import ./rule_bytes
import ./rule_text
import ./rules { Book }

pub const text: Str = embed "starter.rules"

// They're read when the program is built, and kept packed, since a constant can't hold a store:
// the prover couldn't show that it keeps that type's claims.
const packed: List<u8> = rule_bytes.pack(read_text())

fn read_text() -> Book {
  rule_text.parse(text) catch _ { panic("the starter rules can be read") }
}

pub fn book() -> Book {
  rule_bytes.unpack(packed) catch _ { panic("the starter rules unpack") }
}
