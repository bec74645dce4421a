// Which court each player is in, and the walls that keep them there.
import gpu
import ./bodies { Body }
import ./lines { Court, Lines, most_courts, most_lines }
import ./roster { player_count }
import ./walls { Wall }

// A player's court is worked out just once for each set of lines, since two shaders might round it
// differently. `walls` has room for the most lines in each court.
pub type Courts {
  pub readonly lines: Lines,
  pub readonly of_players: gpu.Buffer<Court>,
  walls: gpu.Buffer<Wall>,
} where of_players.size == player_count and walls.size == most_courts * most_lines

pub fn Courts.new(lines: Lines, bodies: gpu.Buffer<Body>) -> Courts {
  require bodies.size == player_count

  all_walls = List.filled_by(
    most_courts * most_lines,
    k => Wall.of(lines, Court(k / most_lines), k % most_lines),
  )

  Courts {
    lines,
    of_players: gpu.Buffer.filled_by(player_count, k => lines.court_of(bodies.items()[k].at)),
    walls: gpu.Buffer.of(all_walls),
  }
}

// There's one for each line. Only code on the GPU can ask this.
pub fn Courts.walls_of(self, court: Court) -> [Wall] {
  first = Int(court) * most_lines
  @walls.items()[first..first + @lines.all.size]
}
