// The loop that's being read out.
import ../drawing/spotlight { on_loop }
import ../rules/arrow { Direction, FactorId }
import ../rules/catalog { Entry }
import ../rules/loops { started_at }
import ../rules/sentences { story }
import ./choice { choice }
import ./document
import ./study

// pieces.css takes the same times to trace an arrow.
const step_time = 2s
const delayed_step_time = 4s

live chosen = choice<List<FactorId>>(factors => document.current.has_factors(factors))
var start: FactorId = 0

pub var change = Direction.up

// The loop is looked up afresh, so it follows edits, and closes if it's no longer listed.
pub live entry: Entry? = study.listed.first_where(listed => @chosen.value == listed.factors)
pub live path = @entry.map(open => started_at(open.path, open.factors.find(@start) else 0)) else []
pub live steps = story(document.current, @path, @change)

// The step that's being played, if any.
pub var playing: Int? = none

pub live current_arrow = if @playing is some(at) { @steps.get(at)?.arrow } else { none }

pub live lit = @entry.map(open => {
  told = min((@playing else @steps.size) + 1, @steps.size)
  on_loop(open.kind, @steps[..told], @change)
})

pub fn toggle(factors: List<FactorId>) {
  if @chosen.value is some(open) and open == factors { close() } else { show(factors) }
}

pub fn show(factors: List<FactorId>) {
  study.show(:loops)
  @chosen.set(factors)
  (@start, @change) = (factors[0], :up)
  if @entry is some(open) { Window.scroll_into_view("loop-{open.tag}") }
}

pub fn close() { @chosen.set(none) }
pub fn start_at(id: FactorId) { @start = id }
pub fn start_with(direction: Direction) { @change = direction }

pub action play() {
  restart if running

  for at, step in copy @steps {
    @playing = at
    await sleep(if step.arrow.is_delayed { delayed_step_time } else { step_time })
  }

  @playing = none
}

pub fn stop() {
  play.stop()
  @playing = none
}

task stop_when_the_story_changes {
  restart on @steps, study.topic

  stop()
}
