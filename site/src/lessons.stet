// Until the person joins in, the page does the teaching.
import ./game
import ./shouts { Rule }

const rules: [Rule; 5] = [:hide, :triangle, :chase, :midway, :wander]

type Lesson = Int where 0 <= it < rules.size

pub var are_on = true
var next: Lesson = 0

pub fn toggle() { @are_on = not @are_on }

pub fn stop() { @are_on = false }

task give_lessons {
  run while @are_on and game.has_gpu == true

  await sleep(5s)
  loop {
    game.ask(:shout(rules[@next], :in_crowd))
    @next = (@next + 1) % rules.size
    await sleep(24s)
  }
}
