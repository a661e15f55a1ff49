// Two Grids, One River: a game of two towns whose streets won't line up.
import ./map/picture { Picture }
import ./rules/game { Game }

view Page() {
  <main class="light">
    <svg viewBox="-455 0 900 690" role="img" aria-label="The two towns">
      <Picture shown={Game(1, :alone)}/>
    </svg>
  </main>
}
