import random
import ./samples
import ./starter

test "an exercise is worked the same way, whatever came before it" (seed: u32) {
  var rng = random.new(seed)
  book = starter.book()
  limits = Limits { max_steps: 40, max_size: 80 }
  var sheet = Worksheet(book, none, limits)
  for _ in 0..3 {
    grade = u8(3 + rng.below(7))
    _ = sheet.work_line("grade {grade}")
    for _ in 0..6 {
      exercise = samples.algebra(edit rng, 2)
      var fresh = Worksheet(book, grade, limits)
      alone = try fresh.work_line(exercise)
      expect (try sheet.work_line(exercise)).text.cut(':').1 == alone.text.cut(':').1
    }
  }
}
