// The rules that come with the program.
import ./rule_text
import ./rules { Book }

pub const text: Str = embed "starter.rules"

pub fn book() -> Book {
  rule_text.parse(text) catch _ { panic("the starter rules can be read") }
}
