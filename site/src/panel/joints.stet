// The three joints: their limits, how many have been built, and which limits an aim would break.
import ../map/badges { JointBadge }
import ../play
import ../rules/geometry { meters }
import ../rules/joint { Joint, Misfit, measure }

live misfit: Misfit? = aimed_misfit()

fn aimed_misfit() -> Misfit? {
  half = try play.aim
  match play.current.river.preview(half) {
    :joins(bridge) => bridge.misfit()
    :misses(other) => measure(half, other)
    else => none
  }
}

pub view Joints() {
  <ul class="joints" aria-label="The joints and their limits">
    for kind in Joint.all { <Entry kind={kind}/> }
  </ul>
}

view Entry(kind: Joint) {
  built = play.current.river.bridges.count(bridge => bridge.joint == kind)

  <li class="entry" class.called-for={@misfit is some(misfit) and joint.joint_for(misfit) == kind}>
    <svg viewBox="-12 -12 24 24" aria-hidden="true"><JointBadge joint={kind}/></svg>
    <h3>{kind.title}</h3>
    <small class="tally" class.built={built > 0}>
      if built > 0 { "{built} built" } else { "none built" }
    </small>
    <Limits kind={kind}/>
  </li>
}

view Limits(kind: Joint) {
  <small class="limits">
    <span class.broken={@misfit is some(misfit) and not kind.mends_gap(misfit)}>
      "gap ≤ {meters(kind.max_gap)}"
    </span>
    <span class.broken={@misfit is some(misfit) and not kind.mends_angle(misfit)}>
      "angle ≤ {kind.max_angle}°"
    </span>
    <span class.broken={@misfit is some(misfit) and not kind.mends_rise(misfit)}>
      if kind.min_rise is some(least) { "rise {F64(least) / 10.0}–" } else { "rise ≤ " }
      {meters(kind.max_rise)}
    </span>
  </small>
}
