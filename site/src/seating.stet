// The seating plan, which says who knows whom. The classes sit in a grid of squares. Within a
// class, each year has twice the players of the year above, spread evenly over the same square. So
// wherever someone sits, there's a player of each older year nearby.
import ./roster { Class, PlayerId }

pub const classes_across = 6
pub const classes_down = 4
pub const class_width = 128
pub const width = classes_across * class_width
pub const height = classes_down * class_width

// Year y has the seats from 2^y up to 2^(y+1). A captain counts as being in year 0 too.
pub type Year = u32 where it <= 12

// The years that have every seat filled.
pub type FullYear = u32 where it <= 11

pub data Desk { x: i32, y: i32 }

pub fn year_of(player: PlayerId) -> Year {
  seat = roster.seat_of(player)
  var year: Year = 0
  for older in 1..=12 {
    if seat >= u32(1) << older { year = u32(older) }
  }

  year
}

fn columns_in(year: Year) -> u32 { u32(1) << ((year + 1) / 2) }

fn rows_in(year: Year) -> u32 { u32(1) << (year / 2) }

pub fn desk_of(player: PlayerId) -> Desk {
  (class, year) = (roster.class_of(player), year_of(player))
  (columns, rows) = (columns_in(year), rows_in(year))
  place = roster.seat_of(player) % (columns * rows)
  x = class % classes_across * class_width + middle_of(place % columns, columns)
  y = class / classes_across * class_width + middle_of(place / columns, rows)
  Desk { x: i32(x), y: i32(y) }
}

// The middle of one of `parts` equal strips of a class's square.
fn middle_of(part: u32, parts: u32) -> u32 {
  require part < parts <= 64

  (part * 2 + 1) * (class_width / 2) / parts
}

// The player of this year who sits nearest to a desk, which may be off the edge of the plan.
pub fn nearest_in(year: FullYear, desk: Desk) -> PlayerId {
  (x, y) = (u32(desk.x.clamp(0, width - 1)), u32(desk.y.clamp(0, height - 1)))
  (columns, rows) = (columns_in(year), rows_in(year))
  column = x % class_width * columns / class_width
  row = y % class_width * rows / class_width
  class = y / class_width * classes_across + x / class_width
  roster.player_in(class, columns * rows + row * columns + column)
}

// How far apart the desks of one year are, across and down.
pub fn spacing_in(year: Year) -> (u32, u32) {
  claim 2 <= result.0 <= class_width and 2 <= result.1 <= class_width

  (class_width / columns_in(year), class_width / rows_in(year))
}

// Each block of four classes is a house.
pub const house_count = 6

pub fn house_of(class: Class) -> u32 {
  class / (classes_across * 2) * (classes_across / 2) + class % classes_across / 2
}

// A class's place in its house, counted clockwise from the top left.
pub fn corner_of(class: Class) -> u32 {
  if class / classes_across % 2 == 0 { class % 2 } else { 3 - class % 2 }
}

pub fn next_in_house(class: Class) -> Class {
  claim house_of(result) == house_of(class) and corner_of(result) == (corner_of(class) + 1) % 4

  match corner_of(class) {
    0 => class + 1
    1 => class + classes_across
    2 => class - 1
    else => class - classes_across
  }
}
