// Aiming a half bridge: a buoy for each way that it could head, and a preview of the chosen one.
import ../keys
import ../play
import ../rules/joint { Half }
import ../words
import ./badges { OutcomeBadge }
import ./bridges { root_of, tip_of }
import ./shapes

pub view Aiming(chosen: Half) {
  outcome = play.current.river.preview(chosen)

  <g class="aiming">
    <path class="quay" d={shapes.outline(chosen.quay)}/>
    for half in play.aims key half.heading {
      <path class="sightline" d={shapes.line([root_of(half), tip_of(half)])}/>
    }
    <g class="planned">
      <bridges.Deck half={chosen} share={1.0}/>
      if outcome is :joins(bridge) { <bridges.Joining bridge={bridge}/> }
    </g>
    if outcome is :misses(other) {
      <path class="miss" d={shapes.line([tip_of(chosen), tip_of(other)])}/>
    }
    <Caption text={words.verdict(outcome)}/>
  </g>
  for half in play.aims key half.heading { <Buoy half={half} is_chosen={half == chosen}/> }
}

// Only a press chooses a buoy, since a pointer may be crossing the river on its way to Build.
view Buoy(half: Half, is_chosen: Bool) {
  outcome = play.current.river.preview(half)

  <g
    class="buoy"
    role="button"
    aria-label="Aim {words.bearing(half.heading)}"
    tabindex="-1"
    on.keydown={keys.on_plot(event, half.quay)}
    on.click={if is_chosen { play.build_half() } else { play.take_aim(half) }}
  >
    <g transform={shapes.moved_to(tip_of(half))}>
      <rect class="handle" x="-42" y="-12" width="84" height="24"/>
      if not (is_chosen and outcome is :joins(_)) { <OutcomeBadge outcome={outcome}/> }
    </g>
  </g>
}

// The caption goes above the buoys, or below them where that would be off the map.
view Caption(text: Str) {
  (first, last) = (play.aims.first() else return, play.aims.last() else return)

  <g
    class="caption"
    transform="translate(0 {if first.tip > 85 { first.tip - 66 } else { last.tip + 54 }})"
  >
    <rect x="-88" y="-22" width="176" height="44" rx="9"/>
    <text class="verdict" y="-3">{text}</text>
    <text y="13">"Click its tip to build"</text>
  </g>
}
