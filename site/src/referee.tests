// A referee, who watches the whole crowd at every step. The limits are written out here, and not
// taken from the game, so that a slip in the game can't move them too.
import shading { Vec2 }
import ./bodies { Body }
import ./minds { Mind }
import ./shouts { Rule }
import ./world { World }

const step_ms = 32

// The referee's notes are from the end of the last step, so whatever a test does to `world` between
// steps is judged too.
pub type Referee {
  pub world: World,
  pub readonly holders: List<u32>,
  pub readonly handovers: Int = 0,
  now_ms: Int = 0,
  snatched_at_ms: List<Int>,
}

pub fn Referee.new() -> Referee {
  playground = World()
  holders = playground.crowd.chase.read()[0].ribbons.holders.map(holder => u32(holder))
  Referee { world: playground, holders, snatched_at_ms: List.filled(6, 0) }
}

// The teacher shouts from where this player stands.
pub fn Referee.shout_beside(edit self, player: Int, rule: Rule) {
  @world.shout(rule, @world.crowd.bodies.items()[player].at)
}

pub fn Referee.watch(edit self, time: Duration) {
  for _ in 0..time.ms() / step_ms {
    bodies = @world.crowd.bodies.read()
    @world.advance(F64(step_ms) / 1000)
    @now_ms += step_ms
    @judge_ribbons(@world.crowd.minds.read(), bodies)
  }
}

pub fn Referee.watch_until_all_have_heard(edit self) {
  for _ in 0..40 {
    if @world.crowd.minds.items().all(mind => mind.shout == @world.call.shout) { return }
    @watch(500ms)
  }

  panic("after 20 seconds, someone still hasn't heard")
}

// A ribbon goes only to a chaser who's beside it and has none, once it's had three seconds' start.
fn Referee.judge_ribbons(edit self, minds: [Mind], bodies: [Body]) {
  state = @world.crowd.chase.read()[0]
  expect Set.of(state.ribbons.holders).size == 6
  for ribbon, taker in state.ribbons.holders {
    giver = @holders[ribbon]
    if taker == giver { continue }
    expect minds[taker].shout.rule() == :chase and not @holders.has(taker)
    expect (bodies[taker].at - bodies[giver].at).length() < 2.6
    expect @now_ms - @snatched_at_ms[ribbon] > 3000
    @snatched_at_ms[ribbon] = @now_ms
    @handovers += 1
  }

  expect state.handovers == @handovers
  @holders = state.ribbons.holders.map(holder => u32(holder))
}
