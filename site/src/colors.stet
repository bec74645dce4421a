// The chalk box. Each rule has its own range of colors, so a shout can be seen as it spreads.
import shading { Rgb, sin, smoothstep, srgb }
import ./minds { Mind }
import ./pairing
import ./roster { PlayerId }
import ./rows
import ./seating
import ./shouts { Rule }
import ./strolling

table chalks(rule: Rule) -> (u32, u32, u32) {
  :wander   => (0x4f8bf5, 0xa5a3fa, 0xffb8f0)
  :hide     => (0xff4f81, 0xff9248, 0xffe08a)
  :midway   => (0x3d9bff, 0x35e0cf, 0xc8ffd9)
  :triangle => (0x45d68a, 0xc4ee5c, 0xfff0a0)
  :chase    => (0x7d6bff, 0xdd6bff, 0xffa8d2)
}

// `shade` runs from 0.0 to 1.0 through the rule's range.
pub fn chalk(rule: Rule, shade: F32) -> Rgb {
  (deep, middle, pale) = chalks(rule)
  if shade < 0.5 { return srgb(deep).mix(srgb(middle), shade * 2) }
  srgb(middle).mix(srgb(pale), shade * 2 - 1)
}

// Players flash white as they hear a shout.
pub fn of(mind: Mind) -> Rgb {
  color = chalk(mind.shout.rule(), shade_of(mind.partners.player, mind.shout.rule()))
  color + shading.gray(1.5 * shading.exp(F32(mind.news_age_ms) / -130))
}

// Shades follow whatever holds a shape together, so that its parts stand out from each other.
fn shade_of(player: PlayerId, rule: Rule) -> F32 {
  desk = strolling.desk(player)
  youth = F32(player) / roster.player_count
  class_shade = shading.fract(F32(roster.class_of(player)) * 0.618)
  match rule {
    :wander => 0.5 + 0.5 * sin(desk.y * 7 + desk.x * 3)
    :midway => F32(player % pairing.thread_count) / pairing.thread_count
    :hide => class_shade * 0.6 + (1 - youth) * 0.4
    :triangle => 0.5 + 0.5 * sin(desk.y * 6.3 + class_shade * 6)
    :chase => 0.5
      - youth * 0.35
      + 0.4 * sin(
        F32(seating.house_of(roster.class_of(player))) * 2
          + F32(roster.seat_of(player) % rows.width) * 0.05
      )
  }
}

pub const lamplight = srgb(0xffd34d)

// The color of someone who depends on the picked player. Pulses run outward along the links.
pub fn lit(links: u32, time: F32) -> Rgb {
  lamplight.mix(shading.white, smoothstep(0.4, 1, sin(F32(links) * 0.7 - time * 5)) * 0.8)
}
