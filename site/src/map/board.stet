// The map, with the layers that the player works on.
import extra/zoomable { Zoom, Zoomable }
import ../play
import ../timelapse
import ./aiming { Aiming }
import ./hints { Hints }
import ./picture { Picture }
import ./plots { Plots }
import ./traffic { RouteLine }

pub view Board() {
  var zoom = Zoom.new()

  // Two quick clicks would zoom in, but here they're meant for building, so the zoom is put back.
  var zoom_at_press = Zoom.new()

  <div class="board">
    <Zoomable label="The two towns" fills={true} most={3.0} zoom={edit @zoom}>
      <svg
        viewBox="-455 -12 900 700"
        role="presentation"
        on.pointerdown={@zoom_at_press = @zoom}
        on.click={if event.click_count > 1 { @zoom = @zoom_at_press }}
      >
        <Picture shown={timelapse.shown}/>
        <Hints found={play.hints}/>
        if play.inspected is some(standing) and not timelapse.is_running {
          <RouteLine standing={standing}/>
        }
        <Plots/>
        if play.aim is some(half) { <Aiming chosen={half}/> }
      </svg>
    </Zoomable>
  </div>
}
