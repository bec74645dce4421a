// How a shout travels. Those who know it say it into a grid, whose cells each keep the newest shout
// that's said there, and everyone listens to a few cells nearby. Each court has a grid of its own.
import gpu
import math { tau }
import shading { Vec2, direction, sqrt }
import ./bodies { Body }
import ./courts { Courts }
import ./lines { Court, most_courts }
import ./minds { Mind }
import ./roster { PlayerId }
import ./shouts { Shout }
import ./strolling { quirk }
import ./yard

// A shout is first told to close neighbors. Those who've known it for a while holler it instead,
// which gets it across the gaps between one knot of players and the next.
pub const telling_meters: F32 = 7.5
pub const hollering_meters: F32 = 32
const hollers_after_ms = 1200

const cell_meters = 2
const columns = 166
const rows = 106
const cells_per_layer = columns * rows
const cells_per_court = 2 * cells_per_layer
const cell_count = most_courts * cells_per_court

// The cells hold shouts' codes. Each court has a layer for telling and then one for hollering.
pub type Voices { cells: gpu.Buffer<u32> } where cells.size == cell_count

pub fn Voices.new() -> Voices { Voices { cells: gpu.Buffer.filled(cell_count, u32(0)) } }

type Cell = Int where 0 <= it < cell_count

fn cell_at(at: Vec2, court: Court, is_hollered: Bool) -> Cell {
  place = (at + yard.half_size) / cell_meters
  cell = place.y.to_int_clamped(0, rows - 1) * columns + place.x.to_int_clamped(0, columns - 1)
  Int(court) * cells_per_court + (if is_hollered { cell + cells_per_layer } else { cell })
}

pub fn Voices.gather(edit self, minds: gpu.Buffer<Mind>, bodies: gpu.Buffer<Body>, courts: Courts) {
  require minds.size == bodies.size <= courts.of_players.size

  in_use = courts.lines.court_count() * cells_per_court
  @cells.edit_items((edit cells) => gpu.each_index(in_use, k => { cells[k] = shouts.silence.code }))
  @cells.scatter(
    minds.size,
    (a, b) => max(a, b),
    k => {
      mind = minds.items()[k]
      told = try mind.telling()
      is_hollered = mind.news_age_ms >= hollers_after_ms
      (cell_at(bodies.items()[k].at, courts.of_players.items()[k], is_hollered), told.code)
    },
  )
}

// The newest shout that a player catches at this step, when they turn an ear to one spot nearby and
// one further off.
pub fn Voices.heard_by(self, player: PlayerId, at: Vec2, court: Court, step: u32) -> Shout {
  ear = direction(quirk(player, step *% 2) * tau) * sqrt(quirk(player, step *% 2 +% 1))
  told = @cells.items()[cell_at(at + ear * telling_meters, court, false)]
  hollered = @cells.items()[cell_at(at + ear * hollering_meters, court, true)]
  Shout { code: max(told, hollered) }
}

// The teacher's own voice, which rings out from where they stand and soon dies away.
pub data Call { shout: Shout, at: Vec2, age: F32 = 0 }

pub const call_meters: F32 = 26
const call_seconds: F32 = 0.7

// Anyone who runs past in this time hears it too.
pub const lingers_seconds: F32 = 2.5

pub fn Call.radius(self) -> F32 { min(@age / call_seconds, 1) * call_meters }

pub fn Call.reaches(self, at: Vec2) -> Bool {
  @age < lingers_seconds and (at - @at).length() < @radius()
}
