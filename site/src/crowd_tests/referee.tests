// A referee, who watches the whole crowd at every step. The limits are written out here, and not
// taken from the game, so that a slip in the game can't move them too.
import shading { Vec2 }
import ../bodies { Body }
import ../capes { Cape }
import ../lace { Lace }
import ../lines { Lines }
import ../minds { Mind }
import ../pairing
import ../shouts { Rule, Shout }
import ../world { World }

const step_ms = 32

// The referee's notes are from the end of the last step, so whatever a test does to `world` between
// steps is judged too. While a step is being judged, `now_ms` is when it began.
pub type Referee {
  pub world: World,
  pub readonly holders: List<u32>,
  pub readonly handovers: Int = 0,
  pub readonly new_shapes: Int = 0,
  now_ms: Int = 0,
  taken_at_ms: List<Int>,
  minds: List<Mind>,
  heard_at_ms: List<Int> = List.filled(100_000, 0),
  changed_rule_at_ms: List<Int> = List.filled(100_000, 0),
  teachers: List<Teacher> = [],
  shapes: Map<u32, Shape?> = Map(),
  shapes_to_leave: Map<u32, Shape> = Map(),
  marks: List<Mark> = [],
}

data Teacher { shout: Shout, at: Vec2, shouted_at_ms: Int }

pub fn Referee.new() -> Referee {
  world = World()
  holders = world.crowd.chase.read()[0].ribbons.holders.map(holder => u32(holder))
  minds = world.crowd.minds.read()
  Referee { world: world, holders, taken_at_ms: List.filled(6, 0), minds }
}

pub fn latest_shout(world: World) -> Shout { world.forms.applied_to(world.latest) }

pub fn Referee.shout(edit self, rule: Rule, at: Vec2) {
  @world.shout(rule, at)
  @teachers.push(Teacher { shout: latest_shout(@world), at, shouted_at_ms: @now_ms })
  @cut_off_old_calls()
  if shape_of_most(@minds_around(at)) is some(shape) {
    @shapes_to_leave[@world.latest.number()] = shape
  }
}

// Of the calls in one court, only the newest goes on.
fn Referee.cut_off_old_calls(edit self) {
  var courts = Set<Int>(), kept = List<Teacher>()
  for teacher in reverse @teachers {
    if courts.add(@court_at(teacher.at)) { kept.insert(0, teacher) }
  }

  @teachers = kept
}

// The teacher shouts from where this player stands.
pub fn Referee.shout_beside(edit self, player: Int, rule: Rule) {
  @shout(rule, @world.crowd.bodies.items()[player].at)
}

pub fn Referee.watch(edit self, time: Duration) {
  for _ in 0..time.ms() / step_ms {
    bodies = @world.crowd.bodies.read()
    @world.advance(F64(step_ms) / 1000)
    minds = @world.crowd.minds.read()
    judge_partners(minds, @minds)
    @judge_hearing(minds, bodies)
    @judge_ribbons(minds, bodies)
    @judge_running(bodies)
    @minds = minds
    @now_ms += step_ms
  }
}

pub fn Referee.watch_until_all_have_heard(edit self) {
  for _ in 0..40 {
    if @world.crowd.minds.items().all(mind => mind.shout == latest_shout(@world)) { return }
    @watch(500ms)
  }

  panic("after 20 seconds, someone still hasn't heard")
}

// ## Lines

// A line through two places, and which side of it each player was on as it was drawn.
data Mark { one: Vec2, other: Vec2, sides: List<Bool> }

// How many meters a place is to one side of the line, or if it's negative to the other.
fn Mark.offset_of(self, at: Vec2) -> F64 {
  (across, down) = (F64(@other.x) - F64(@one.x), F64(@other.y) - F64(@one.y))
  ((F64(at.y) - F64(@one.y)) * across - (F64(at.x) - F64(@one.x)) * down)
    / (across * across + down * down).sqrt()
}

// Whoever is within rounding of the line may be given either side, and is then held to it.
pub fn Referee.draw(edit self, one: Vec2, other: Vec2) {
  var lines = copy @world.courts.lines
  lines.draw(one, other)
  @set_lines(lines)

  var mark = Mark { one, other, sides: [] }
  for body in @world.crowd.bodies.items() {
    offset = mark.offset_of(body.at)
    is_given_side = lines.all[@marks.size].side.depth_of(body.at) >= 0
    mark.sides.push(if offset.abs() < 0.0001 { is_given_side } else { offset > 0 })
  }

  @marks.push(mark)
}

// The oldest line's place is 0.
pub fn Referee.rub_out(edit self, place: Int) {
  var lines = copy @world.courts.lines
  span = lines.all[place].span
  expect lines.rub_out_near(span.from.mix(span.to, 0.37), 0.01)
  @set_lines(lines)
  _ = @marks.remove(place)
  @cut_off_old_calls()
}

// The referee's own number for the court that a player is in.
pub fn Referee.court_of(self, player: Int) -> Int {
  var court = 0
  for mark in @marks {
    court = court * 2 + (if mark.sides[player] { 1 } else { 0 })
  }

  court
}

// The minds of everyone in the court that this place is in.
pub fn Referee.minds_around(self, at: Vec2) -> List<Mind> {
  court = @court_at(at)
  @minds.filter(mind => @court_of(mind.partners.player) == court)
}

pub fn Referee.court_at(self, at: Vec2) -> Int {
  var court = 0
  for mark in @marks {
    court = court * 2 + (if mark.offset_of(at) > 0 { 1 } else { 0 })
  }

  court
}

fn Referee.set_lines(edit self, lines: Lines) {
  crowd = copy @world.crowd
  @world.set_lines(lines)
  expect @world.crowd.bodies.items() == crowd.bodies.items()
  expect @world.crowd.minds.items() == crowd.minds.items()
  expect @world.crowd.chase.items() == crowd.chase.items()
}

// Everyone is on the side of each line where they began, and inside the fence. Nobody has leapt,
// for the fastest, who's being dragged, makes under 3 meters in a step.
fn Referee.judge_running(self, before: [Body]) {
  if @marks.is_empty() { return }
  for k, body in @world.crowd.bodies.items() {
    expect @court_at(body.at) == @court_of(k)
    expect body.at.x.abs() < 165.001 and body.at.y.abs() < 105.001
    expect (body.at - before[k].at).length() < 3
  }
}

// ## Partners

// Each player has two others, and keeps them until they adopt another shout.
fn judge_partners(minds: [Mind], before: [Mind]) {
  expect minds.size == 100_000
  for k, mind in minds {
    pair = mind.partners
    expect pair.player == k and pair.first != k and pair.second != k
    expect pair.first != pair.second
    expect mind.shout != before[k].shout or pair == before[k].partners
  }
}

// ## Hearing

// Someone who knew a shout before this step, and how far they can be heard.
data Speaker { shout: Shout, at: Vec2, meters: F32 }

// Speakers are listed by squares that are as wide as any voice carries, with a border all round.
// Each court has its own.
const squares_across = 12
const squares_down = 9

fn square_of(at: Vec2, court: Int) -> Int {
  (x, y) = ((at.x + 165) / 35, (at.y + 105) / 35)
  (court * squares_down + y.to_int_clamped(0, 6) + 1) * squares_across + x.to_int_clamped(0, 9) + 1
}

// A player tells a shout for 7.5 meters after a breath, and hollers it for 32 after 1.2 seconds.
// The grid's cells can add almost 3 meters, and the game's clock may be a millisecond off.
fn Referee.speakers(self, bodies: [Body]) -> List<List<Speaker>> {
  var squares = List.filled(8 * squares_across * squares_down, List<Speaker>())
  for k, mind in @minds {
    known_ms = @now_ms - @heard_at_ms[k]
    if mind.shout.number() == 0 or known_ms < 119 { continue }
    meters: F32 = if known_ms < 1199 { 10.4 } else { 34.9 }
    at = bodies[k].at
    squares[square_of(at, @court_of(k))].push(Speaker { shout: mind.shout, at, meters })
  }

  squares
}

fn is_spoken(shout: Shout, at: Vec2, court: Int, squares: [List<Speaker>]) -> Bool {
  for down in [0, -1, 1] {
    for across in [0, -1, 1] {
      for one in squares[square_of(at, court) + down * squares_across + across] {
        if one.shout == shout and (one.at - at).length() < one.meters { return true }
      }
    }
  }

  false
}

fn Referee.is_called(self, shout: Shout, at: Vec2, court: Int) -> Bool {
  teacher = @teachers.first_where(one => one.shout == shout) else return false
  @court_at(teacher.at) == court
    and @now_ms - teacher.shouted_at_ms < 2500
    and (teacher.at - at).length() < 26
}

// Whoever adopts a shout had an older one, and was in earshot of the teacher or of someone who was
// passing on that very shout, with no line between them.
fn Referee.judge_hearing(edit self, minds: [Mind], bodies: [Body]) {
  adopters = List.filled_by(100_000, k => k).filter(k => minds[k].shout != @minds[k].shout)
  if adopters.is_empty() { return }

  squares = @speakers(bodies)
  for k in adopters {
    (shout, at) = (minds[k].shout, bodies[k].at)
    expect shout.number() > @minds[k].shout.number()
    expect @is_called(shout, at, @court_of(k)) or is_spoken(shout, at, @court_of(k), squares)
    @heard_at_ms[k] = @now_ms + step_ms
    if shout.rule() != @minds[k].shout.rule() { @changed_rule_at_ms[k] = @now_ms + step_ms }
  }

  for shout in Set.of(adopters.map(k => minds[k].shout)) { @judge_shape(shout) }
}

// ## Shapes

// What's made by those who obey a Hide, a Triangle or a Chase. There's a lace for each class.
pub type Shape = ropes | streams | laces(List<Lace>) | cape(Cape)

pub fn shape_of(shout: Shout) -> Shape? {
  match shout.rule() {
    :hide => {
      pair = pairing.partners_of(99_999, shout)
      if pair.second == pairing.partners_of(pair.first, shout).first {
        Shape.ropes
      } else {
        Shape.streams
      }
    }
    :triangle => Shape.laces(List.filled_by(24, captain => lace.of(u32(captain), shout)))
    :chase => Shape.cape(capes.of(shout))
    :midway | :wander => none
  }
}

// The shape that over half of these players are making, whichever shouts they had it from.
fn shape_of_most(minds: [Mind]) -> Shape? {
  var followers = Map<Shout, Int>(), makers = Map<Shape, Int>()
  for mind in minds { followers.get_or_insert(mind.shout, 0) += 1 }
  for shout, count in followers {
    if shape_of(shout) is some(shape) { makers.get_or_insert(shape, 0) += count }
  }

  makers.keys().first_where(shape => (makers.get(shape) else 0) * 2 > minds.size)
}

// All who adopt a shout make one shape. It isn't the one that most of its court were making when it
// was shouted, and no class keeps its lace.
fn Referee.judge_shape(edit self, shout: Shout) {
  shape = shape_of(shout)
  if @shapes.get(shout.number()) is some(agreed) {
    expect shape == agreed
    return
  }

  @shapes[shout.number()] = shape
  left = @shapes_to_leave.get(shout.number()) else return
  match (left, shape) {
    (:laces(was), some(:laces(now))) => for class in 0..24 { expect now[class] != was[class] }
    (:cape(_), some(:cape(_))) | (:ropes | :streams, some(:ropes | :streams)) =>
      expect shape != left
    else => return
  }

  @new_shapes += 1
}

// ## Ribbons

// A ribbon goes only to a chaser who's beside it, in its court, and has none. Its holder is
// following Chase, and has had three seconds since getting it and since changing to Chase.
fn Referee.judge_ribbons(edit self, minds: [Mind], bodies: [Body]) {
  state = @world.crowd.chase.read()[0]
  expect Set.of(state.ribbons.holders).size == 6
  for ribbon, taker in state.ribbons.holders {
    giver = @holders[ribbon]
    if taker == giver { continue }
    expect minds[taker].shout.rule() == :chase and not @holders.has(taker)
    expect (bodies[taker].at - bodies[giver].at).length() < 2.6
    expect @court_of(taker) == @court_of(giver)
    expect minds[giver].shout.rule() == :chase
    expect @now_ms - max(@taken_at_ms[ribbon], @changed_rule_at_ms[giver]) > 3000
    @taken_at_ms[ribbon] = @now_ms + step_ms
    @handovers += 1
  }

  expect state.handovers == @handovers
  @holders = state.ribbons.holders.map(holder => u32(holder))
}

pub fn Referee.meters_between(self, one: Int, other: Int) -> F32 {
  (@world.crowd.bodies.items()[one].at - @world.crowd.bodies.items()[other].at).length()
}

// A picked player who has no ribbon gets the nearest in their court, give or take a millimeter's
// rounding, and its head start begins again. Nothing else changes. Returns the ribbon that moved.
pub fn Referee.give_ribbon(edit self) -> Int? {
  before = copy @world
  @world.give_ribbon()
  expect @world.crowd.bodies.items() == before.crowd.bodies.items()
  expect @world.crowd.minds.items() == before.crowd.minds.items()
  expect @world.spotlight.picked() == before.spotlight.picked()
  expect @world.spotlight.links.items() == before.spotlight.links.items()

  var expected = before.crowd.chase.read()[0]
  state = @world.crowd.chase.read()[0]
  givers = before.spotlight.picked().map(taker => @givers_to(taker)) else []
  (some(taker), false) = (before.spotlight.picked(), givers.is_empty()) else {
    expect state == expected
    return none
  }

  gift = state.ribbons.holders.find(taker) else panic("they weren't given one")
  meters = @meters_between(taker, @holders[gift])
  expect givers.has(@holders[gift])
  expect givers.all(giver => @meters_between(taker, giver) > meters - 0.001)

  (@holders[gift], @taken_at_ms[gift], expected.held_ms[gift]) = (taker, @now_ms, 0)
  expect state.ribbons.holders.map(holder => u32(holder)) == @holders
  expect state.held_ms == expected.held_ms and state.handovers == @handovers
  gift
}

// The holders whose ribbons this player could be given.
fn Referee.givers_to(self, taker: u32) -> List<u32> {
  if @holders.has(taker) { return [] }
  @holders.filter(holder => @court_of(holder) == @court_of(taker))
}
