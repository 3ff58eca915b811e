// Whatever is drawn over the park, and can be closed by a click.

// The longest gap in a double click or a double tap.
const double_click_time = 500ms

// A popup may be gone by the second half of a double click. So each press on one leaves an unseen
// shield under the pointer for a moment, which takes that half in place of the park.
pub view Popups(children: view()) {
  var pressed: (F64, F64)? = none

  action shield(x: F64, y: F64) {
    restart if running

    @pressed = (x, y)
    await sleep(double_click_time)
    @pressed = none
  }

  <div
    on.pointerdown={shield(event.client_x, event.client_y)}
    on.pointerup={shield(event.client_x, event.client_y)}
  >
    children()
    if @pressed is some((x, y)) {
      // A press on it mustn't take the focus from where the popup has left it.
      <div class="shield" style.left="{x}px" style.top="{y}px" on.mousedown.prevent={}></div>
    }
  </div>
}
