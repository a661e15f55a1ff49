// The map, with the layers that the player works on.
import ../play
import ./aiming { Aiming }
import ./hints { Hints }
import ./picture { Picture }
import ./plots { Plots }

pub view Board() {
  <div class="board">
    <svg viewBox="-455 -12 900 700" role="group" aria-label="The two towns">
      <Picture shown={play.current}/>
      <Hints found={play.hints}/>
      <Plots/>
      if play.aim is some(half) { <Aiming chosen={half}/> }
    </svg>
  </div>
}
