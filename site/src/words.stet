// What the page calls things.
import ./census { Picked }
import ./chase { Prospect }
import ./lines { Refusal }
import ./roster { PlayerId }
import ./shouts { Rule }

pub table name(rule: Rule) -> Str {
  :hide     => "Hide"
  :midway   => "Midway"
  :triangle => "Triangle"
  :chase    => "Chase"
  :wander   => "Wander"
}

pub table cry(rule: Rule) -> Str {
  :hide     => "Keep one between you and the other!"
  :midway   => "Stand midway between your two!"
  :triangle => "Make a triangle with your two!"
  :chase    => "Chase a ribbon!"
  :wander   => "Wander about!"
}

pub table reason_for(refusal: Refusal) -> Str {
  :too_many  => "There are three lines already. Rub one out first."
  :misses    => "That line would miss the playground."
  :too_close => "That's too close to a line that's already there."
}

const first_names: List<Text> = """
  Ada Ben Cleo Dev Eli Farah Gus Hana Ivo Jun Kit Lena Milo Nia Omar Pia Quinn Rosa Sami Tess Uma
  Vik Wren Ximena Yuki Zed Amir Bea Cato Dara Esme Finn Gita Hugo Ines Jomo Kaia Luca Mei Noor Otto
  Priya Rafi Suki Theo Vera Wale
  """.words()
  .list()
  .map(word => Text(word))

// Players who are near each other on the roster never share a name.
pub fn name_of(player: PlayerId) -> Text {
  initial = u8.wrap(player / first_names.size % 26) + 'A'
  "{first_names[player % first_names.size]} {Char(initial)}"
}

pub fn number_of(player: PlayerId) -> Text { "no. {(Int(player) + 1).with_commas()}" }

// There are fewer names than players, so a partner may have a namesake on the same card.
fn name_among(player: PlayerId, others: [PlayerId]) -> Text {
  has_namesake = others.any(other => name_of(other) == name_of(player))
  if has_namesake { "{name_of(player)} ({number_of(player)})" } else { name_of(player) }
}

pub fn secret_of(picked: Picked) -> Text {
  first = name_among(picked.first, [picked.player, picked.second])
  second = name_among(picked.second, [picked.player, picked.first])
  match picked.rule {
    :hide => "Hides behind {first}, away from {second}."
    :midway => "Stands midway between {first} and {second}."
    :triangle => "Makes a triangle with {first} and {second}."
    :chase => "Chases a ribbon with {first} and {second}."
    :wander => "Wanders, with an eye on {first} and {second}."
  }
}

pub fn dependents_of(picked: Picked) -> Text {
  (all, direct) =
    (Int(picked.dependents).with_commas(), Int(picked.direct_dependents).with_commas())
  match picked.dependents {
    0 => "Nobody depends on them."
    1 => "One player depends on them."
    else => "{all} players depend on them, {direct} directly."
  }
}

pub table ribbon_news(prospect: Prospect) -> Str {
  :holding  => "They have a ribbon."
  :eligible => ""
  :cut_off  => "There's no ribbon on their side of the chalk."
}

pub fn handovers(count: u32) -> Text {
  "Six ribbons, snatched {Int(count).with_noun("time", "times")}"
}
