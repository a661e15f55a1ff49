// Chalk arrows, which show how a street could arrive to meet a waiting half.
import ../rules/geometry { Point, center }
import ../rules/prospects { Prospect }
import ../words
import ./badges { JointBadge }
import ./shapes

pub view Hints(found: [Prospect]) {
  for prospect in found key "{prospect.from.name()}{prospect.quay.name()}" {
    (from, quay) = (center(prospect.from), center(prospect.quay))
    <g
      role="img"
      aria-label="{prospect.from.name()} to {prospect.quay.name()} for {words.joints(prospect.joints, "or")}"
      class="hint"
      data-plot={prospect.quay.name()}
    >
      <path
        class="arrow"
        d="M8 0H62M54-6l8 6-8 6"
        transform="{shapes.moved_to(from)} rotate({(quay - from).degrees()})"
      />
      for i, joint in prospect.joints key joint.name {
        beside = Point { x: 16.0 * F64(i) - 8.0 * F64(prospect.joints.size - 1) }
        <g transform="{shapes.moved_to(from.toward(quay, 0.48) + beside)} scale(0.85)">
          <JointBadge joint={joint}/>
        </g>
      }
    </g>
  }
}
