// The rules that come with the program.
import ./rule_text
import ./rules { Book }

pub const text: Str = embed "starter.rules"

// They're read when the program is built.
const parsed: Book = read_text()

fn read_text() -> Book {
  rule_text.parse(text) catch _ { panic("the starter rules can be read") }
}

pub fn book() -> Book { parsed }
