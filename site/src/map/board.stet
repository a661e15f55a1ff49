// The map, with the layers that the player works on.
import page
import extra/zoomable { Zoom, Zoomable }
import ../marking
import ../play
import ../timelapse
import ./aiming { Aiming }
import ./hints { Hints }
import ./picture { Picture }
import ./plots { Plots }
import ./traffic { RouteLine }

// A pointer that goes further than this many pixels is dragging the map.
const most_slip = 12.0

// Where a pointer went down, and how the map was zoomed then.
data Press { x: F64, y: F64, zoom: Zoom }

fn Press.is_dragged(self, to: PointerEvent) -> Bool { (to.x - @x).hypot(to.y - @y) > most_slip }

pub view Board() {
  var zoom = Zoom.new()

  // Letting go of a second quick press would zoom in, but here presses are meant for building, so
  // the zoom is put back. That press may give no click, if the first has changed what's under it.
  var press: Press? = none

  // A second finger makes it a pinch.
  fn hold(event: PointerEvent) {
    @press = if @press is none { Press { x: event.x, y: event.y, zoom: @zoom } } else { none }
  }

  fn let_go(event: PointerEvent) {
    if @press.take() is some(press) and not press.is_dragged(event) { @zoom = press.zoom }
  }

  // A zoomed map follows the keyboard's focus. It stays still for a click.
  fn follow_focus() {
    if @zoom.scale == 1.0 { return }
    focused = page.rect(".target:focus-visible") else return
    whole = page.rect("#map") else panic("a plot is on the map")
    @zoom = Zoom.new(
      scale: @zoom.scale,
      x: (focused.x + focused.width / 2.0 - whole.x) / whole.width,
      y: (focused.y + focused.height / 2.0 - whole.y) / whole.height,
    )
  }

  <div
    class="board"
    on.pointerdown={hold(event)}
    on.pointerup={let_go(event)}
    on.pointercancel={@press = none}
  >
    <Zoomable label="The two towns" fills={true} most={3.0} zoom={edit @zoom}>
      <svg id="map" viewBox="-455 -12 900 700" role="presentation" on.focusin={follow_focus()}>
        <Picture shown={timelapse.shown} marked={marking.marked}/>
        <Hints found={play.hints}/>
        if play.inspected is some(standing) and not timelapse.is_running {
          <RouteLine standing={standing}/>
        }
        <Plots on.recall={follow_focus()}/>
        if play.aim is some(half) { <Aiming chosen={half}/> }
      </svg>
    </Zoomable>
  </div>
}
