// Two Grids, One River: a game of two towns whose streets won't line up.
import widgets/dialog
import widgets/toasts
import ./keys
import ./map/board { Board }
import ./panel/commissions { Commissions }
import ./panel/joints { Joints }
import ./panel/menu { Menu }
import ./panel/notebook { Notebook }
import ./panel/scores { Scores }
import ./panel/tools { Tools }
import ./play
import ./save { Notice }
import ./sharing

with sharing.LinkClipboard = sharing.BrowserClipboard {}

task open_shared_game { sharing.open_link() }

view Page() {
  <main
    class="light"
    class.commissioned={play.current.has_commissions}
    on.keydown={keys.on_page(event)}
  >
    <header>
      <h1>"Two Grids, " <em>"One River"</em></h1>
      if play.saved.shows(:replaced) {
        <div class="alert warning" role="alert">
          <p>{Notice.replaced.text}</p>
          <button class="ghost small" on.click={play.saved.dismiss_replaced()}>"Dismiss"</button>
        </div>
      }
    </header>
    <Scores/>
    <Tools/>
    <div class="scene">
      if play.current.has_commissions { <Commissions/> }
      <Board/>
    </div>
    <Notebook/>
    <Joints/>
    <Menu/>
    <dialog.ConfirmDialog/>
    <toasts.ToastList/>
  </main>
}
