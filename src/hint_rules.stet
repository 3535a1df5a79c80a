// What counts as a close baptism, as README.md and NOTES.md say it. close_baptisms.stet is proved
// against this, so it must not use that file's helpers or constants.
import ./calendar { Day }
import ./records { Record }

pub spec fn are_close(a: Record, b: Record) -> Bool {
  opaque
  a.kind is :child and b.kind is :child and every day: Day {
    every other_day: Day {
      if a.date.covers(day) and b.date.covers(other_day) {
        1 <= (day.serial() - other_day.serial()).abs() <= 239
      }
    }
  }
}
