// Children's baptisms that are too near each other for one mother's births. That often means two
// fathers, but a child may be baptised late, so it's a caution and no clash.
import ./calendar { Date }
import ./hint_rules
import ./records { Record }

pub const most_days_apart = 239

pub fn are_close(a: Record, b: Record) -> Bool {
  claim result == hint_rules.are_close(a, b)

  a.kind is :child
    and b.kind is :child
    and (is_soon_after(a.date, b.date) or is_soon_after(b.date, a.date))
}

fn is_soon_after(later: Date, earlier: Date) -> Bool {
  earlier.is_before(later)
    and later.last_day().serial() - earlier.first_day().serial() <= most_days_apart
}
