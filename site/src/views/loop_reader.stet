// The open loop, read out as sentences.
import icons { Icon }
import ../rules/arrow { Direction }
import ../rules/catalog { Entry }
import ../rules/sentences { loop_conclusion, loop_reason }
import ../state/document
import ../state/reading
import ./story { Story }

pub view LoopReader(entry: Entry) {
  <div class="details">
    <div class="opening">
      <span class="wide-only">"Follow"</span>
      <select
        aria-label="First change"
        value={reading.change}
        on.change={reading.start_with(value)}
      >
        for direction in Direction.all {
          <option value={direction.name}>"a {direction.noun}"</option>
        }
      </select>
      "in"
      <select
        class="start"
        aria-label="Start at"
        value={reading.path[0].from}
        on.change={reading.start_at(value)}
      >
        for id in entry.factors {
          <option value="{id}">{document.current.name_of(id)}</option>
        }
      </select>
      <button on.click={if reading.playing is none { reading.play() } else { reading.stop() }}>
        if reading.playing is none {
          <Icon name={icons.play}/>"Play"
        } else {
          <Icon name={icons.square}/>"Stop"
        }
      </button>
    </div>
    <Story steps={reading.steps} playing={reading.playing}/>
    <p class="conclusion" class.untold={reading.playing is not none}>
      {loop_conclusion(document.current, reading.path, reading.change)}
    </p>
    <p class="reason">{loop_reason(entry.path)}</p>
    <label class="phrase">
      <span>"Loop name"</span>
      <input
        placeholder="What does the team call it?"
        maxlength="60"
        value={entry.name else ""}
        on.change={document.change(it => it.name_loop(entry.factors, value))}
      />
    </label>
  </div>
}
