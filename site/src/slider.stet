// The slider for the sum. The browser's own jumps to any finger that lands on it, so a finger is
// only followed once it has shown that it isn't there to scroll.
import messages
import ./family
import ./market { Rupiah, max_rupiah }
import ./numbers { rupiah }
import ./sum_change { SumChange }

table Say | text: Literal? {
  label   | `Slide to try another sum`
}

Say is translated

const slider_step = 100_000

// How far a finger goes before its direction counts, in pixels. By then a browser has decided too.
const deciding_distance = 16.0

// A finger that's sliding has what it takes to put the sum back, once it has changed it.
type Finger = landed(x: F64, y: F64) | sliding(SumChange?) | scrolling

pub view Slider(on.slide) {
  var finger: Finger? = none

  // It goes a little past all that the trees could raise from any buyer.
  live most = min((family.survey.most_raised() / slider_step + 10) * slider_step, max_rupiah)

  fn land(event: PointerEvent) {
    @finger = if event.touch or event.pen { :landed(event.client_x, event.client_y) } else { none }

    // A tap would otherwise be played back as a click of the mouse.
    if event.touch { event.prevent_default() }
  }

  fn follow(event: PointerEvent) {
    some(:landed(x, y)) = @finger else return
    (sideways, upright) = ((event.client_x - x).abs(), (event.client_y - y).abs())
    if max(sideways, upright) < deciding_distance { return }
    @finger = if sideways > upright { :sliding(none) } else { :scrolling }
  }

  // The browser has taken the finger for itself, perhaps after the sum began to follow it.
  fn give_up() {
    if @finger is some(:sliding(some(change))) { _ = family.undo_sum(change) }
    if @finger is not none { @finger = :scrolling }
  }

  fn slide(position: Int) {
    sum = Rupiah.of(position) else return
    match @finger {
      none => family.set_need(sum)
      some(:sliding(so_far)) => {
        latest = family.change_sum(sum)
        @finger = :sliding(so_far?.followed_by(latest) else latest)
      }
      else => return
    }

    on.slide()
  }

  // While the page scrolls, a finger sends no pointer events, but its touch still moves the slider.
  <input
    type="range"
    class="screen-only"
    aria-label={say(:label)}
    aria-valuetext={rupiah(family.need)}
    min="0"
    max={@most}
    step={slider_step}
    value={Int(family.need)}
    on.input={slide(value)}
    on.pointerdown={land(event)}
    on.pointermove={follow(event)}
    on.pointercancel={give_up()}
    on.pointerup={@finger = none}
    on.touchstart={if @finger is none { @finger = :scrolling }}
    on.touchend={@finger = none}
    on.touchcancel={@finger = none}
  />
}
