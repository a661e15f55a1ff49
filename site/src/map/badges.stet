// The round signs that stand for each joint, on the map and beside it.
import ../rules/joint { Joint }
import ../rules/river { Outcome }

table glyph(joint: Joint) -> Str {
  :kink     => "M-6 3h4l4-6h4"
  :stair    => "M-6 5V1h4v-3.5h4V-6h3"
  :pavilion => "M-6-1 0-6 6-1ZM-3.5-1v6M3.5-1v6"
}

pub view JointBadge(joint: Joint) {
  <g class="sign {joint.name}"><circle r="10.5"/><path d={glyph(joint)}/></g>
}

pub view OutcomeBadge(outcome: Outcome) {
  match outcome {
    :joins(bridge) => <JointBadge joint={bridge.joint}/>
    :waits => <g class="sign waits"><circle r="10.5"/><path d="M-3 6V-6l8 3-8 3.5"/></g>
    else => <g class="sign misses"><circle r="10.5"/><path d="M-4-4l8 8M4-4l-8 8"/></g>
  }
}
