// How a shout spreads through the whole crowd, and who hears it.
import shading { Vec2, vec2 }
import ../shouts { Rule }
import ../world { World }
import ./playing { followers, place_of, play }
import ./referee { Referee, latest_shout }

// Where everyone is who has heard a shout.
fn listeners(world: World) -> List<Vec2> {
  world.crowd.minds.items()
    .filter(mind => mind.shout.number() > 0)
    .map(mind => place_of(mind.partners.player, world))
}

fn spread(world: World, from: Vec2) -> F32 {
  listeners(world).map(at => (at - from).length()).max() else 0
}

// The rule is the one that they already obey, so nobody runs off with the news.
test "a shout spreads outward from the teacher, until everyone has heard" {
  set_time_limit(5m)
  var world = World()
  world.shout(:wander, vec2(-60, 0))
  play(edit world, 0.3)
  expect listeners(world).size > 300 and spread(world, vec2(-60, 0)) < 20

  play(edit world, 1.7)
  expect 50 < spread(world, vec2(-60, 0)) < 110

  play(edit world, 7)
  expect listeners(world).size == 100_000
}

// Nobody hollers this early. A voice carries 7.5 meters, and the grid's cells can add almost 3.
test "a player adopts a shout only within earshot of the teacher, or of someone who knew it" {
  set_time_limit(5m)
  var world = World(), passed_on = 0
  world.shout(:triangle, vec2(100, 30))
  for _ in 0..35 {
    (minds, bodies) = (world.crowd.minds.read(), world.crowd.bodies.read())
    tellers = listeners(world)
    world.advance(0.033)
    for k, mind in world.crowd.minds.items() {
      if mind.shout == minds[k].shout or (bodies[k].at - vec2(100, 30)).length() < 26 { continue }
      expect tellers.any(at => (at - bodies[k].at).length() < 10.5)
      passed_on += 1
    }
  }

  expect passed_on > 1000
}

// The referee judges each adoption. The second shout has gaps to cross, and the third overtakes it.
test "a player adopts only a shout that's in earshot, when it's hollered and when several spread" {
  set_time_limit(10m)
  var game = Referee()
  game.shout(:triangle, vec2(100, 30))
  game.watch_until_all_have_heard()
  game.watch(3s)

  game.shout_beside(0, :triangle)
  game.watch(3s)
  game.shout_beside(23, :midway)
  game.watch(1s)
  expect Set.of(game.world.crowd.minds.items().map(mind => mind.shout)).size == 3
  game.watch_until_all_have_heard()
}

test "a newer shout overrides an older one that's still spreading" {
  set_time_limit(5m)
  var world = World()
  world.shout(:midway, vec2(-60, 0))
  play(edit world, 1)
  world.shout(:hide, vec2(60, 0))
  play(edit world, 1)
  expect followers(world, :midway) > 10_000 and followers(world, :hide) > 3000

  play(edit world, 8)
  expect followers(world, :hide) == 100_000
}

// A rule that's shouted again leaves the gaps open, and another draws its followers away from those
// who haven't heard. The youngest player stands in the last row.
test "from each finished shape, a shout of any rule crosses the gaps to everyone" {
  set_time_limit(20m)
  var shaped = Referee()
  shaped.shout(each(Rule.hide, Rule.midway, Rule.triangle, Rule.chase), Vec2.zero())
  shaped.watch_until_all_have_heard()
  shaped.watch(8s)
  for rule in Rule.all {
    var game = copy shaped
    game.shout_beside(99_999, rule)
    game.watch_until_all_have_heard()
    expect followers(game.world, rule) == 100_000
  }
}

// The first two are in the same step, and each of the others overtakes some that are spreading.
test "the last of a flurry of shouts wins, and the players who it's shouted at take it up at once" {
  set_time_limit(10m)
  var game = Referee()
  game.shout_beside(5000, :chase)
  for (player, rule) in [(5001, Rule.hide), (5017, :chase), (5001, :midway), (5008, :wander)] {
    game.shout_beside(player, rule)
    game.watch(200ms)
    expect game.world.crowd.minds.items()[player].shout == latest_shout(game.world)
    game.watch(300ms)
  }

  expect followers(game.world, :hide) > 0 and followers(game.world, :chase) > 0
  game.watch_until_all_have_heard()
  expect followers(game.world, :wander) == 100_000
}

// ## Shouts that few hear, or none

test "a shout goes on spreading after a newer one that nobody hears" {
  set_time_limit(5m)
  var world = World()
  world.shout(:midway, Vec2.zero())
  play(edit world, 0.1)
  world.shout(:hide, vec2(-165, -105))
  play(edit world, 8)
  expect followers(world, :midway) == 100_000
}

// The first shout is just outside the cloud, so the teacher's voice takes a moment to reach anyone.
test "a shout that nobody hears cuts off the teacher's last, if that hasn't reached anyone" {
  set_time_limit(5m)
  is_cut_off = each(false, true)
  var world = World()
  world.shout(:midway, vec2(-150, -60))
  play(edit world, 0.3)
  if is_cut_off { world.shout(:midway, vec2(-187, 69)) }
  play(edit world, 3)
  expect (followers(world, :midway) == 0) == is_cut_off
}

test "a shout that nobody is near enough to hear changes nothing" {
  set_time_limit(5m)
  var world = World()
  world.shout(:midway, vec2(-165, -105))
  play(edit world, 2)
  expect followers(world, :wander) == 100_000
}

test "a player who's led past the teacher hears the shout, but not once it has died away" {
  set_time_limit(5m)
  (delay, expected) = each((1.5, 1), (2.6, 0))
  corner = vec2(-160, -100)
  var world = World()
  world.shout(:midway, corner)
  play(edit world, delay)
  world.pick(corner, 1)
  world.lead_to(corner)
  play(edit world, 0.6)
  led = world.spotlight.picked() else panic("nobody")
  expect (place_of(led, world) - corner).length() < 20
  expect followers(world, :midway) == expected
}
