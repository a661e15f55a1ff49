// The notebook's last page.
import icons { Icon }
import ../play
import ../rules/grid { Bank }
import ../rules/ranks
import ../timelapse
import ../words

pub view Ending() {
  (score, water) = (play.current.score(), play.current.river)
  has_commissions = play.current.has_commissions

  <div class="ending">
    <small>"River {play.current.land.number} is finished. The towns are now…"</small>
    <h2>{ranks.earned(score, has_commissions).title}</h2>
    <ul>
      <li>
        "{water.bridges.size.with_noun("bridge", "bridges")} and {water.piers.size.with_noun("fishing pier", "fishing piers")}"
      </li>
      <li>
        "{play.standings.count(it => it.points() > 0)} of {play.standings.size} houses with a route across"
      </li>
      <li>"{play.current.houses.count(house => house.borrowed() > 0)} in a mixture of styles"</li>
    </ul>
    if has_commissions {
      <p class="commissions-met">{words.met(play.current.met())}</p>
    }
    if play.current.company == :friend { <p class="honors">{honors()}</p> }
    if ranks.next_above(score, has_commissions) is some(rank) {
      <p class="next-rank">
        "Score {rank.least_score(has_commissions)} to make them “{rank.title}”."
      </p>
    }
    <button on.click={if timelapse.is_running { timelapse.stop() } else { timelapse.start() }}>
      <Icon name={if timelapse.is_running { icons.skip_forward } else { icons.play }}/>
      if timelapse.is_running { "Skip to the end" } else { "Watch them grow" }
    </button>
  </div>
}

fn honors() -> Text {
  lead = play.current.score_of(:west) - play.current.score_of(:east)
  if lead == 0 {
    return "The towns are level, which pleases neither surveyor."
  }

  leader = if lead > 0 { Bank.west } else { Bank.east }
  "{leader.town} takes the honors by {lead.abs().with_noun("point", "points")}."
}
