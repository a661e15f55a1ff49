// The three commissions, and how far each has got.
import ../marking
import ../rules/commissions { Commission }
import ../rules/progress
import ../timelapse

pub view Commissions() {
  <ul class="commissions" aria-label="Commissions">
    for commission in timelapse.shown.commissions() { <Entry commission={commission}/> }
  </ul>
}

view Entry(commission: Commission) {
  live found = progress.toward(commission, timelapse.shown)

  // Some browsers don't focus a button that's tapped, so the click does.
  id: HtmlName = "commission-{commission.name}"

  <li>
    <button
      id={id}
      class="plain commission"
      class.met={@found.is_met()}
      class.marked={marking.marked == commission}
      data-commission={commission.name}
      on.pointerenter={if not event.touch { marking.point_at(commission) }}
      on.pointerleave={marking.point_at(none)}
      on.focus={marking.focus_on(commission)}
      on.blur={marking.drop_focus()}
      on.click={Window.focus(id)}
    >
      <strong class="title">{commission.title}</strong>
      <span class="count">
        if @found.is_met() { "Met" } else { "{@found.count()} of {commission.goal}" }
      </span>
      <small class="description">{commission.description()}</small>
    </button>
  </li>
}
