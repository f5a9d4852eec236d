// Plays the hour back, so that the queues can be seen to build. It changes neither plan.
import icons { Icon }
import ./figures { Minute, whole_hour }
import ./typing

pub var minute: Minute = whole_hour
var is_playing = false

task play {
  run while @is_playing

  while @minute < whole_hour {
    await sleep(150ms)
    @minute = min(@minute + 1, whole_hour)
  }

  @is_playing = false
}

fn toggle() {
  if @minute == whole_hour { @minute = 0 }
  @is_playing = not @is_playing
}

pub view Replay() {
  <div class="replay">
    <button class="small" on.click={toggle()}>
      if @is_playing { <Icon name={icons.pause}/>"Pause" } else { <Icon name={icons.play}/>"Play" }
    </button>
    <input
      type="range"
      aria-label="Minute of the hour"
      min="0"
      max={whole_hour}
      value={edit @minute}
      on.pointerdown={typing.finish_before(event)}
      on.input={@is_playing = false}
    />
    <span>"{@minute} min"</span>
  </div>
}
