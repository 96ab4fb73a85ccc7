import random
import ./samples
import ./starter

fn Worksheet.printed(edit self, line: Str) -> Text {
  var out = Buffer()
  _ = @work_line(line, edit out)
  out.written().utf8_lossy()
}

test "an exercise is worked the same way, whatever came before it" (seed: u32) {
  var rng = random.new(seed)
  book = starter.book()
  limits = Limits { max_steps: 40, max_size: 80 }
  var sheet = Worksheet(book, none, limits)
  for _ in 0..3 {
    grade = u8(3 + rng.below(7))
    _ = sheet.printed("grade {grade}")
    for _ in 0..6 {
      exercise = samples.algebra(edit rng, 2)
      var fresh = Worksheet(book, grade, limits)
      expect sheet.printed(exercise).cut(':').1 == fresh.printed(exercise).cut(':').1
    }
  }
}
