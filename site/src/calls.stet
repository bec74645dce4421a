// The teacher's latest call in each court. A new one cuts off the last in its own court alone.
import gpu
import shading { Vec2 }
import ./forms { Forms }
import ./hearing { Call }
import ./lines { Court, Lines, most_courts }
import ./shouts { Shout }

const no_call = Call { shout: shouts.silence, at: Vec2.zero(), age: 100 }

// A form is chosen on the GPU, so `said` has each call's shout as the players hear it.
pub type Calls {
  pub readonly by_court: [Call; most_courts] = [no_call; most_courts],
  pub readonly said: gpu.Buffer<Shout>,
} where said.size == most_courts

pub fn Calls.new() -> Calls {
  Calls { said: gpu.Buffer.filled(most_courts, shouts.silence) }
}

pub fn Calls.start(edit self, call: Call, court: Court, forms: Forms) {
  @by_court[court] = call
  @said.each((k, edit shout) => {
    if k == court { shout = forms.applied_to(call.shout) }
  })
}

pub fn Calls.wait(edit self, seconds: F32) {
  for edit call in @by_court { call.age += seconds }
}

// Each call goes on in the court where the teacher now is. Where courts join, the newer cuts off
// the older.
pub fn Calls.regroup(edit self, lines: Lines) {
  claim every call in old @by_court {
    @by_court[lines.court_of(call.at)].shout.number() >= call.shout.number()
  }

  // No call is made up, put in another court or given another form.
  claim every court, call in @by_court {
    if call.shout == shouts.silence {
      @said.items()[court] == shouts.silence
    } else {
      lines.court_of(call.at) == court and any source, before in old @by_court {
        identical(call, before) and @said.items()[court] == (old @said).items()[source]
      }
    }
  }

  var by_court = [no_call; most_courts], sources: [Court?; most_courts] = [none; most_courts]
  for source, call in @by_court {
    invariant every court in 0..most_courts {
      if sources[court] is some(from) {
        identical(by_court[court], @by_court[from])
          and by_court[court].shout != shouts.silence
          and lines.court_of(by_court[court].at) == court
      } else {
        by_court[court].shout == shouts.silence
      }
    }

    home = lines.court_of(call.at)
    if not call.shout.is_newer_than(by_court[home].shout) { continue }
    (by_court[home], sources[home]) = (call, Court(source))
  }

  said = gpu.Buffer.filled_by(most_courts, k => if sources[k] is some(source) {
    @said.items()[source]
  } else {
    shouts.silence
  })

  self = Calls { by_court, said }
}

// What a player in this court hears from the teacher. Only code on the GPU can ask this.
pub fn Calls.heard_at(self, at: Vec2, court: Court) -> Shout {
  if @by_court[court].reaches(at) { @said.items()[court] } else { shouts.silence }
}
