// Keeps the ground from moving under a stroke.
import browser
import ../state/spade

// The page can't get shorter while the spade is down, or the browser would scroll it back, and move
// the ground. For the same reason, style.css keeps the scroll bar from coming and going.
pub view SteadyPage(children: view(), ...div) {
  var height = 0.0

  fn follow_height(page: HTMLElement) {
    ResizeObserver(_ => @height = page.get_bounding_client_rect().height).observe(page)
  }

  <div
    style.min-height="{if spade.is_down { @height } else { 0.0 }}px"
    on.mount={follow_height(element)}
    ...
  >
    children()
  </div>
}
