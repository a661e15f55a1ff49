// Choosing a river, who's playing, and whether there are commissions.
import browser
import icons { Icon }
import widgets/dialog
import ../play
import ../rules/commissions
import ../rules/game { Company }
import ../rules/land { RiverNumber }

fn any_river() -> RiverNumber { 1 + Random.below(land.river_count) }

pub view NewGame(on.close) {
  var number: RiverNumber? = any_river()
  var company = play.current.company
  var has_commissions = true

  fn start() {
    play.start(@number else return, @company, @has_commissions)
    on.close()
  }

  // A phone that's turned leaves less room, and the browser doesn't scroll to the focus again.
  task keep_focus_in_view {
    loop {
      await Window.wait_for(["resize"])
      if document.active_element is some(focused) { focused.scroll_into_view(block: :nearest) }
    }
  }

  <dialog.Dialog class="new-game" aria-label="Start a new game" on.close={on.close()}>
    <h2>"A new river"</h2>
    if play.current.is_over() {
      <p class="alert warning">
        "This will replace your finished game. To keep it, copy its link first."
      </p>
    } else if not play.current.moves.is_empty() {
      <p class="alert warning">"This will replace the game that you're playing."</p>
    }
    <form on.submit={start()}>
      <div class="segmented" role="group" aria-label="Players">
        <button
          type="button"
          autofocus
          aria-pressed={@company == :alone}
          on.click={@company = :alone}
        >
          "Alone"
        </button>
        <button type="button" aria-pressed={@company == :friend} on.click={@company = :friend}>
          "With a friend"
        </button>
      </div>
      <p>{described(@company)}</p>
      <div class="row">
        <label>"River number" <input inputmode="numeric" value={edit @number}/></label>
        <button type="button" on.click={@number = any_river()}>
          <Icon name={icons.dices}/>"Another"
        </button>
      </div>
      <small>
        "There are {land.river_count} rivers, and you're on number {play.current.land.number}."
      </small>
      <label><input type="checkbox" checked={edit @has_commissions}/>"With commissions"</label>
      if @has_commissions and @number is some(number) {
        <dl class="offered">
          for commission in commissions.of_river(number) {
            <dt>{commission.title}</dt>
            <dd>{commission.description()}</dd>
          }
        </dl>
      }
      <footer>
        <button type="button" on.click={on.close()}>"Keep this game"</button>
        <button class="primary" disabled={@number is none}>"Start"</button>
      </footer>
    </form>
  </dialog.Dialog>
}

fn described(company: Company) -> Text {
  match company {
    :alone => "Build on either bank, in any order."
    :friend => "Take a town each, and make {game.moves_per_turn} moves a turn. Neither of you can score without the other."
  }
}
