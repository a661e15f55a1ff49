// The map, with the layers that the player works on.
import ../play
import ../timelapse
import ./aiming { Aiming }
import ./hints { Hints }
import ./picture { Picture }
import ./plots { Plots }
import ./traffic { RouteLine }

pub view Board() {
  <div class="board">
    <svg viewBox="-455 -12 900 700" role="group" aria-label="The two towns">
      <Picture shown={timelapse.shown}/>
      <Hints found={play.hints}/>
      if play.inspected is some(standing) and not timelapse.is_running {
        <RouteLine standing={standing}/>
      }
      <Plots/>
      if play.aim is some(half) { <Aiming chosen={half}/> }
    </svg>
  </div>
}
