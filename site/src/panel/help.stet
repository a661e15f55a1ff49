// How to play.
import widgets/dialog
import widgets/shortcuts
import ../keys
import ../map/houses { Building }
import ../rules/commissions
import ../rules/game
import ../rules/geometry { meters }
import ../rules/grid { Bank }
import ../rules/river
import ../rules/trade

pub view Help(on.close) {
  <dialog.Dialog class="help" aria-label="The rules" on.close={on.close()}>
    <h2 tabindex="-1" autofocus>"Two towns, {game.moves_per_bank} moves each"</h2>
    <ol>
      <li>
        <strong>"Grow streets from the wells. "</strong>
        "One that comes to a quay starts half a bridge, which you can swing a little either way. "
        "Click or tap another buoy to choose its aim and see the preview, and the chosen one to build it. "
        "Pointing never changes the aim."
      </li>
      <li>
        <strong>"Meet in midstream. "</strong>
        "Halves whose tips are within {meters(river.facing_distance)} are measured for their gap, their angle, and the rise from one to the other. "
        "They get the first joint that fits: a kink, a stair or a pavilion. "
        "If none does, both become fishing piers."
      </li>
      <li>
        <strong>"Build houses beside the streets. "</strong>
        "A house scores {trade.points_per_joint} for each kind of joint that it can walk to, even by way of the far bank. "
        "With no route across, it scores nothing."
      </li>
      <li>
        <strong>"Let them trade. "</strong>
        "As the moves go by, a house borrows the far bank's awning, wing and roof, for 1 more point each. "
        "The nearer it is to a bridge, the sooner."
      </li>
      <li>
        <strong>"Clear a house that's in the way. "</strong>
        "With Clear, click a house that has a red dot. "
        "It takes one of that town's moves, and the house's points and features go with it. "
        "The starting houses stay, and so does one that's needed to keep a commission met."
      </li>
      <li>
        <strong>"Meet the commissions. "</strong>
        "If you start a game with them, the councils set three tasks, which differ from river to river. "
        "Each pays {commissions.reward} points once, half to each town, after the move and the trade that meet it. "
        "Point at one, or tap it, to see what counts so far. "
        "A half that's still waiting only counts as a pier once the last move is made."
      </li>
    </ol>
    <Mixtures/>
    <p>"On the map, the arrow keys move and swing, and Enter builds or clears."</p>
    <shortcuts.Sheet commands={keys.commands}/>
    <footer><button class="primary" on.click={on.close()}>"Back to the river"</button></footer>
  </dialog.Dialog>
}

// The two styles, growing more alike toward the middle.
view Mixtures() {
  <svg
    viewBox="-270 -36 540 68"
    role="img"
    aria-label="Houses of both towns, at each stage of mixing"
  >
    for bank in Bank.all {
      for borrowed in 0..=trade.feature_count {
        side = if bank == :west { -1 } else { 1 }
        <g transform="translate({side * (240 - 66 * borrowed)} 0)">
          <Building bank={bank} borrowed={borrowed}/>
        </g>
      }
    }
  </svg>
}
