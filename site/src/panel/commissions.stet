// The three commissions, and how far each has got.
import ../rules/commissions { Commission }
import ../rules/progress
import ../timelapse

pub view Commissions() {
  <ul class="commissions" aria-label="Commissions">
    for commission in timelapse.shown.commissions() { <Entry commission={commission}/> }
  </ul>
}

view Entry(commission: Commission) {
  live found = progress.toward(commission, timelapse.shown)

  <li class="commission" class.met={@found.is_met()}>
    <strong class="title">{commission.title}</strong>
    <span class="count">
      if @found.is_met() { "Met" } else { "{@found.count()} of {commission.goal}" }
    </span>
    <small class="description">{commission.description()}</small>
  </li>
}
