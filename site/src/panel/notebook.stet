// The surveyor's notebook, which says what has just happened and what to do next.
import ../play
import ../rules/commissions
import ../save { Notice }
import ../timelapse
import ../words
import ./advice { Advice }
import ./ending { Ending }
import ./inspection { Inspection }
import ./preview { Preview }

pub view Notebook() {
  <section class="notebook" aria-label="Surveyor's notebook">
    <div role="status">
      if play.saved.shows(:unopened) { <p class="alert warning">{Notice.unopened.text}</p> }
      // A finger has to tap a house to look at it, which is no mistake unless it's clearing.
      if play.refused is some(refusal) and (play.inspected is none or play.tool == :clear) {
        <p class="excuse">{words.excuse(refusal)}</p>
      }
      if play.aim is some(half) {
        <Preview half={half}/>
      } else if play.current.is_over() {
        <Ending/>
      } else {
        <Advice/>
      }
    </div>
    if play.aim is none and not timelapse.is_running and play.cursor is some(plot) {
      <Inspection plot={plot}/>
    }
    <div aria-live="polite">
      for commission in play.would_meet {
        <p class="meets">"Meets {commission.title}: {commissions.reward} points"</p>
      }
    </div>
  </section>
}
