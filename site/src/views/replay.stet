// Plays the building of the curve, one maturity at a time.
import icons { Icon }
import ../rules/curve { Curve }
import ../worksheet
import ./bond_grid

var steps_built: Int? = none

// As much of the curve as is to be drawn.
pub live curve = match @steps_built {
  some(steps) => Curve(worksheet.curve.bonds()[..min(steps, worksheet.curve.segments.size)])
  none => worksheet.curve
}

pub live is_playing = @steps_built is not none

// The row of the bond whose step is on show.
pub live row = if @is_playing {
  @curve.segments.last()?.bond.id else 0
} else {
  bond_grid.selected_row
}

action play() {
  restart if running

  var steps = 1
  while steps <= worksheet.curve.segments.size {
    @steps_built = steps
    await sleep(900ms)
    steps += 1
  }

  @steps_built = none
}

pub fn stop() {
  play.stop()
  @steps_built = none
}

pub view ReplayButton() {
  <button
    class="ghost small"
    disabled={worksheet.curve.segments.is_empty()}
    on.click={if @is_playing { stop() } else { play() }}
  >
    if @is_playing {
      <Icon name={icons.square}/>"Stop"
    } else {
      <Icon name={icons.play}/>"Watch it build"
    }
  </button>
}
