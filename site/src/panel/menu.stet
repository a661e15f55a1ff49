// The buttons that are about the game as a whole.
import icons { Icon }
import ../sharing
import ./help { Help }
import ./new_game { NewGame }

pub view Menu() {
  var is_starting = false
  var shows_help = false

  <footer class="menu">
    <button class="ghost small" on.click={@is_starting = true}>
      <Icon name={icons.map}/>"New game"
    </button>
    <button class="ghost small" on.click={sharing.copy_link()}>
      <Icon name={icons.link}/>"Copy link"
    </button>
    <button class="ghost small" on.click={@shows_help = true}>
      <Icon name={icons.book_open}/>"How to play"
    </button>
  </footer>
  if @shows_help { <Help on.close={@shows_help = false}/> }
  if @is_starting { <NewGame on.close={@is_starting = false}/> }
}
