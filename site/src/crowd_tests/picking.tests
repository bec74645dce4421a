// Picking one of the whole crowd by a tap or a drag, and lighting their dependents.
import shading { Vec2, vec2 }
import extra/gestures { Motion }
import ../lens { Lens }
import ../roster { PlayerId }
import ../shouts { Rule }
import ../spotlight
import ../world { World }
import ../zoom { Zoom }
import ./playing { Doublings, place_of, play }

test "a tap picks the eldest player in reach, or failing that someone who's nearest" {
  var world = World()
  world.pick(place_of(9, world) + vec2(3, 0), 5)
  expect world.spotlight.picked() == some(9)

  corner = vec2(165, 105)
  world.pick(corner, 1)
  distances = world.crowd.bodies.read().map(body => (body.at - corner).length())
  expect distances[world.spotlight.picked() else panic("nobody")] < (distances.min() else 0) + 1

  world.pick_nobody()
  expect world.spotlight.picked() is none
}

// A plain search outward from one player, for the spotlight to be compared with.
fn links_to(picked: Int, world: World) -> List<Int> {
  var watchers = List.filled(100_000, List<Int>())
  for k, mind in world.crowd.minds.items() {
    watchers[mind.partners.first].push(k)
    watchers[mind.partners.second].push(k)
  }

  var links = List.filled(100_000, spotlight.unlinked), queue = Deque<Int>()
  links[picked] = 0
  queue.push_back(picked)
  while queue.pop_front() is some(player) {
    for watcher in watchers[player] {
      if links[watcher] != spotlight.unlinked { continue }
      links[watcher] = links[player] + 1
      queue.push_back(watcher)
    }
  }

  links
}

test "the spotlight lights exactly those who depend on a player, even after everyone chooses again" {
  set_time_limit(5m)
  var world = World()
  world.pick(place_of(300, world), 0.001)
  play(edit world, 1)
  at_first = links_to(300, world)
  expect world.spotlight.links.read().map(links => Int(links)) == at_first

  world.shout(each(Rule.hide, Rule.triangle), Vec2.zero())
  play(edit world, 9)
  expect links_to(300, world) != at_first
  expect world.spotlight.links.read().map(links => Int(links)) == links_to(300, world)
}

// ## Drags

test "a player who's led goes to the hand, and back to the game when they're let go" {
  set_time_limit(5m)
  var world = World()
  world.pick(place_of(300, world), 0.001)
  world.lead_to(vec2(150, -95))
  play(edit world, 4)
  expect (place_of(300, world) - vec2(150, -95)).length() < 0.1
  expect world.crowd.bodies.items().count(body => (body.at - vec2(150, -95)).length() < 5) == 1

  world.lead_to(none)
  play(edit world, 1)
  expect (place_of(300, world) - vec2(150, -95)).length() > 10
}

type Percent = Int where 0 <= it <= 99

// In this window a fingertip reaches 22 pixels. The ring is 35 cm in radius when that's larger.
test "a drag from on or beside the picked player keeps them, and any other picks as a tap does" (
  player: PlayerId,
  doublings: Doublings,
  angle: u8,
  out: Percent,
) {
  set_time_limit(10m)
  var world = World(), zoomed = Zoom(vec2(1600, 900))
  zoomed.follow(Motion { x: 0, y: 0, scale: F64(2.pow(doublings)) }, 1, 1)
  lens = zoomed.lens()
  world.pick(place_of(player, world), 0.0001)
  world.advance(0.1)
  (picked, lit) = (world.spotlight.picked() else panic("nobody"), world.spotlight.links.read())
  at = place_of(picked, world)
  to_edge = shading.direction(F32(angle)) * max(22 / lens.pixels_per_meter(), 0.35)

  beside = at + to_edge * (F32(out) / 100)
  world.press(beside, lens)
  world.take_hold(beside, lens)
  expect world.spotlight.picked() == some(picked)
  expect world.spotlight.links.read() == lit

  elsewhere = at + to_edge * (1.02 + F32(out) / 10)
  var tapped = copy world
  tapped.pick(elsewhere, lens.fingertip_meters())
  world.press(elsewhere, lens)
  world.take_hold(elsewhere, lens)
  expect world.spotlight.picked() == tapped.spotlight.picked()
  expect world.spotlight.picked() == some(picked)
    or world.spotlight.links.read() == tapped.spotlight.links.read()
}

test "a drag that's pressed away from the picked player doesn't keep them, though they run there" {
  set_time_limit(5m)
  var world = World()
  (lens, spot) = (Lens.fitting(vec2(640, 400)), place_of(531, world))
  world.pick(spot, 0.0001)
  world.lead_to(spot + vec2(20, 0))
  play(edit world, 0.5)

  world.press(spot, lens)
  world.lead_to(spot)
  play(edit world, 0.5)
  expect (place_of(531, world) - spot).length() < 2

  var tapped = copy world
  tapped.pick(spot, lens.fingertip_meters())
  world.take_hold(spot, lens)
  expect world.spotlight.picked() == tapped.spotlight.picked()
  expect world.spotlight.picked() != some(531)
}
