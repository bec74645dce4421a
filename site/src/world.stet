// The game as a whole, which the page steps and draws.
import gpu
import shading { Vec2 }
import ./calls { Calls }
import ./courts { Courts }
import ./crowd { Crowd }
import ./forms { Forms }
import ./hearing { Call }
import ./lens { Lens }
import ./lines { Lines }
import ./lookout
import ./ribbons { ribbon_count }
import ./roster { PlayerId }
import ./shouts { Rule, Shout }
import ./spotlight { Someone, Spotlight }

// A longer step than this would make the players overshoot.
const longest_step = 0.034
const most_steps = 3

// `latest` is the teacher's last shout, though its form is in `forms`. `grip` is whom the last
// press was on, and `hand` is where the picked player is being led to.
pub type World {
  pub readonly crowd: Crowd,
  pub readonly courts: Courts,
  pub readonly latest: Shout = shouts.silence,
  pub readonly calls: Calls,
  pub readonly forms: Forms,
  pub readonly spotlight: Spotlight,
  grip: Someone,
  hand: Vec2? = none,
  seconds: F64 = 0.0,
  steps: u32 = 0,
}
  // Everyone always has two different partners, and nobody chooses themselves.
  claim every method {
    if (old @crowd).has_own_minds() { @crowd.has_own_minds() }
  }
  // Nobody ever goes back to an older shout, and only a newer one changes their rule or partners.
  claim every method {
    every k, mind in @crowd.minds.items() {
      before = (old @crowd).minds.items()[k]
      mind.shout.number() > before.shout.number()
        or (mind.shout == before.shout and mind.partners == before.partners)
    }
  }
  // The teacher's shout stands until the next, and so does its form.
  claim every method except [shout] { @latest == old @latest and identical(@forms, old @forms) }
  claim every method except [shout, set_lines] {
    identical(@calls.said, old @calls.said)
      and every court, call in @calls.by_court { call.shout == (old @calls).by_court[court].shout }
  }
  // Only time or a gift changes the crowd. So a shout or a line, by itself, moves no player or
  // ribbon and changes nobody's mind.
  claim every method except [advance, step, give_ribbon] { identical(@crowd, old @crowd) }
  // Nor does a gift move a player, or change a mind.
  claim every method except [advance, step] {
    identical(@crowd.bodies, old @crowd.bodies) and identical(@crowd.minds, old @crowd.minds)
  }
  // Whom a press was on stands until the next, whatever is shouted and however much time passes.
  claim every method except [press] { identical(@grip, old @grip) }
  // Everyone stays in their court until a line is drawn or rubbed out.
  claim every method except [set_lines] { identical(@courts, old @courts) }
  // No ribbon crosses a line, by a snatch or as a gift.
  claim every method {
    courts = (old @courts).of_players.items()
    every ribbon, holder in (old @crowd).chase.items()[0].ribbons.holders {
      courts[@crowd.chase.items()[0].ribbons.holders[ribbon]] == courts[holder]
    }
  }
  // Only a gift moves a ribbon with no handover. The upper limit rules out winding the count back.
  claim every method except [give_ribbon] {
    (before, after) = ((old @crowd).chase.items()[0], @crowd.chase.items()[0])
    after.moves_since(before) <= after.handovers_since(before) <= most_steps * ribbon_count
  }

pub fn World.new() -> World {
  claim result.crowd.has_own_minds()

  players = Crowd()
  World {
    courts: Courts(Lines(), players.bodies),
    crowd: players,
    calls: Calls(),
    forms: Forms(),
    spotlight: Spotlight(),
    grip: gpu.Buffer.filled(1, none),
  }
}

// The time for things that go round and round. It starts again every two hours, before it's too
// large for an F32 to count milliseconds.
pub fn World.time(self) -> F32 { F32(@seconds - (@seconds / 7200).floor() * 7200) }

pub fn World.shout(edit self, rule: Rule, at: Vec2) {
  spec here = (old @courts).lines.court_of(at)
  claim if old @latest.number() < 60_000_000 {
    @latest.number() == old @latest.number() + 1
      and @latest.rule() == rule
      and identical(@calls.by_court[here], Call { shout: @latest, at, age: 0 })
      and @calls.said.items()[here] == @forms.applied_to(@latest)
  } else {
    @latest == old @latest and identical(@calls, old @calls)
  }

  // It doesn't cut off the teacher's call in another court, or change its form.
  claim every court, call in @calls.by_court {
    court == here
      or (identical(call, (old @calls).by_court[court])
        and @calls.said.items()[court] == (old @calls).said.items()[court])
  }

  @latest = @latest.next(rule) else return
  court = @courts.lines.court_of(at)
  @forms.move_on(rule, court, @crowd.minds, @courts)
  @calls.start(Call { shout: @latest, at }, court, @forms)
}

// These become the lines on the ground, and everyone is in the court where they stand.
pub fn World.set_lines(edit self, lines: Lines) {
  @courts = Courts(lines, @crowd.bodies)
  @calls.regroup(lines)
}

pub fn World.pick(edit self, at: Vec2, reach: F32) {
  @spotlight = Spotlight.at(at, reach, @crowd.bodies)
}

// Picks as a tap at this place would, but only from those who are in view, if the place is.
pub fn World.pick_in_view(edit self, at: Vec2, lens: Lens) {
  (fingertip, room) = (lens.fingertip_meters(), lens.meters_inside(at))
  @pick(at, if room > 0 { min(fingertip, room) } else { fingertip })
}

// Notes whether this place is on the picked player's ring or within a fingertip of them, since they
// may have run off by the time that the press becomes a drag.
pub fn World.press(edit self, at: Vec2, lens: Lens) {
  claim identical(@spotlight, old @spotlight) and identical(@hand, old @hand)

  meters = max(lens.fingertip_meters(), lens.ring_pixels() / lens.pixels_per_meter())
  @grip = @spotlight.grip_within(meters, at, @crowd.bodies)
}

// Picks whom a drag from this place will lead. That's the player whom its press was on, and
// otherwise whoever a tap would pick.
pub fn World.take_hold(edit self, at: Vec2, lens: Lens) {
  claim if @grip.items()[0] is some(pressed) { @spotlight.picked() == some(pressed) }

  @spotlight.take_hold(@grip, at, lens.fingertip_meters(), @crowd.bodies)
}

pub fn World.pick_nobody(edit self) { @spotlight = Spotlight() }

// The picked player gets the nearest ribbon in their court, unless they have one.
pub fn World.give_ribbon(edit self) {
  spec before = (old @crowd).chase.items()[0]
  spec courts = (old @courts).of_players.items()
  claim if (old @spotlight).picked() is some(taker) {
    @crowd.chase.items()[0].ribbons.holders.has(taker)
      == any holder in before.ribbons.holders { courts[holder] == courts[taker] }
  }

  // A ribbon moves only to the picked player, who had none, and then its head start begins again.
  claim every ribbon, giver in before.ribbons.holders {
    after = @crowd.chase.items()[0]
    holder = after.ribbons.holders[ribbon]
    if holder == giver {
      after.held_ms[ribbon] == before.held_ms[ribbon]
    } else {
      (old @spotlight).picked() == some(holder)
        and not before.ribbons.holders.has(holder)
        and after.held_ms[ribbon] == 0
    }
  }

  // It isn't counted as a snatch, and the same players stay picked and lit.
  claim @crowd.chase.items()[0].handovers == before.handovers
  claim identical(@spotlight, old @spotlight)

  @crowd.give_ribbon(@spotlight, @courts)
}

pub fn World.lead_to(edit self, hand: Vec2?) { @hand = hand }

fn World.anyone(self) -> PlayerId { roster.dice(@steps, 0) % roster.player_count }

// Where some player or other is standing. Only code on the GPU can ask this.
pub fn World.somewhere_in_crowd(self) -> Vec2 { @crowd.bodies.items()[@anyone()].at }

// Where some player in view is standing, or any player if nobody's in view. The answer is the only
// item of the buffer.
pub fn World.somewhere_in_view(self, lens: Lens) -> gpu.Buffer<Vec2> {
  lookout.find(lens, @anyone(), @crowd.bodies)
}

// This takes at most three steps, so it covers no more than about a tenth of a second.
pub fn World.advance(edit self, seconds: F64) {
  steps = (seconds / longest_step).ceil().to_int_clamped(0, most_steps)
  for _ in 0..steps { @step(min(seconds / F64(steps), longest_step)) }
}

fn World.step(edit self, seconds: F64) {
  spec before = (old @crowd).chase.items()[0]
  claim @crowd.chase.items()[0].handovers_since(before)
    == @crowd.chase.items()[0].moves_since(before)

  // No ribbon is snatched from a holder who isn't following Chase, or during their head start.
  claim every ribbon, holder in before.ribbons.holders {
    (was, now) = ((old @crowd).minds.items()[holder], @crowd.minds.items()[holder])
    if @crowd.chase.items()[0].ribbons.holders[ribbon] != holder {
      was.shout.rule() == :chase
        and now.shout.rule() == :chase
        and was.rule_age_ms > 3000
        and before.held_ms[ribbon] > 3000
        and @crowd.chase.items()[0].held_ms[ribbon] == 0
    }
  }

  ms = u8(
    (((@seconds + seconds) * 1000).floor() - (@seconds * 1000).floor()).to_int_clamped(0, 255)
  )
  @seconds += seconds
  @steps = @steps +% 1
  @calls.wait(F32(seconds))
  @crowd.listen(@calls, @courts, @steps, ms)
  @spotlight.spread(@crowd.minds)
  @crowd.tag(@courts, @steps, ms)
  @crowd.run(@time(), F32(seconds), @courts, @spotlight, @hand)
}
