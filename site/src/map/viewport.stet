// The frame round the map, which pans and zooms. It corrects extra/zoomable in two ways: quick
// presses don't zoom, and a zoomed map follows the keyboard.
import page
import extra/zoomable { Zoom, Zoomable }

var zoom = Zoom.new()

pub view Viewport(children: view()) {
  <div
    class="board"
    on.pointerdown={hold(event)}
    on.pointerup={let_go(event)}
    on.pointercancel={@press = none}
  >
    <Zoomable label="The two towns" fills={true} most={3.0} zoom={edit @zoom}>
      <svg id="map" viewBox="-455 -12 900 700" role="presentation" on.focusin={follow_focus()}>
        children()
      </svg>
    </Zoomable>
  </div>
}

// A zoomed map centers on the plot that has the keyboard's focus. It stays still for a click.
pub fn follow_focus() {
  if @zoom.scale == 1.0 { return }
  focused = page.rect(".target:focus-visible") else return
  whole = page.rect("#map") else panic("a plot is on the map")
  @zoom = Zoom.new(
    scale: @zoom.scale,
    x: (focused.x + focused.width / 2.0 - whole.x) / whole.width,
    y: (focused.y + focused.height / 2.0 - whole.y) / whole.height,
  )
}

// Letting go of a second quick press would zoom in, but here presses are meant for building, so
// the zoom is put back. That press may give no click, if the first has changed what's under it.
var press: Press? = none

// Where a pointer went down, and how the map was zoomed then.
data Press { x: F64, y: F64, zoom: Zoom }

// A pointer that goes further than this many pixels is dragging the map.
const most_slip = 12.0

fn Press.is_dragged(self, to: PointerEvent) -> Bool { (to.x - @x).hypot(to.y - @y) > most_slip }

// A second finger makes it a pinch.
fn hold(event: PointerEvent) {
  @press = if @press is none { Press { x: event.x, y: event.y, zoom: @zoom } } else { none }
}

fn let_go(event: PointerEvent) {
  if @press.take() is some(press) and not press.is_dragged(event) { @zoom = press.zoom }
}
