// The forms that chasers add up to, as they stream after a ribbon.
import ./rows { Column }
import ./shouts { Shout }

// A cape forks into `tails`, and each of those turns between widening and narrowing `turns` times
// along its length. `flare` is how many centimeters its edge moves out from one row to the next.
// `eagerness` is how closely a row follows the one ahead, so an eager cape is a short one.
pub table Cape | tails: u32 | turns: u32 | flare: u32 | eagerness: u32 {
  train        | 1          | 0          | 62         | 6
  fan          | 1          | 0          | 130        | 16
  fringe       | 5          | 1          | 100        | 7
  leaf         | 1          | 1          | 170        | 12
  plait        | 1          | 3          | 260        | 6
  swallowtail  | 2          | 2          | 170        | 8
}

// The first and last columns of the tail that a column is in.
pub fn Cape.tail_around(self, column: Column) -> (Column, Column) {
  width = rows.width / @tails
  first = column - column % width
  (first, min(first + width, rows.width) - 1)
}

// The forms come round in an order that keeps the most alike of them apart.
pub fn of(shout: Shout) -> Cape {
  match shout.form() {
    1 => :train
    2 => :fan
    3 => :fringe
    4 => :leaf
    5 => :plait
    else => :swallowtail
  }
}

pub proof fn another_form_is_another_cape(one: Shout, other: Shout) {
  claim (of(one) == of(other)) == (one.form() == other.form())
}
