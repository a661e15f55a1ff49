// The map, with the layers that the player works on.
import ../marking
import ../play
import ../timelapse
import ./aiming { Aiming }
import ./hints { Hints }
import ./picture { Picture }
import ./plots { Plots }
import ./traffic { RouteLine }
import ./viewport { Viewport }

pub view Board() {
  <Viewport>
    <Picture shown={timelapse.shown} marked={marking.marked}/>
    <Hints found={play.hints}/>
    if play.inspected is some(standing) and not timelapse.is_running {
      <RouteLine standing={standing}/>
    }
    <Plots/>
    if play.aim is some(half) { <Aiming chosen={half}/> }
  </Viewport>
}
