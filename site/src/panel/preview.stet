// The notebook's page for a half bridge that's being aimed.
import icons { Icon }
import ../play
import ../rules/geometry { meters }
import ../rules/joint { Half, Misfit, measure }
import ../words

pub view Preview(half: Half) {
  outcome = play.current.river.preview(half)

  <h2>{words.verdict(outcome)}</h2>
  <Controls/>
  <p class="bearing">
    "It heads {words.bearing(half.heading)}, {meters(half.height)} above the water."
  </p>
  match outcome {
    :joins(bridge) => <Measurements misfit={bridge.misfit()}/>
    :misses(other) => {
      <Measurements misfit={measure(half, other)}/>
      <p>"No joint can mend that. Both halves will become fishing piers."</p>
    }
    _ if play.hints.is_empty() => <p>
      "As things stand, nothing can meet it, so it would end as a fishing pier."
    </p>
    else => <p>"The arrows show how {half.bank().opposite().town} could meet it."</p>
  }
}

// These go above the text that changes, so that they stay under the pointer as the half swings.
view Controls() {
  <div class="controls">
    <button
      class="icon"
      aria-label="Swing upstream"
      aria-disabled={play.aim_after(-1) is none}
      on.click={play.swing(-1)}
    >
      <Icon name={icons.arrow_up}/>
    </button>
    <button
      class="icon"
      aria-label="Swing downstream"
      aria-disabled={play.aim_after(1) is none}
      on.click={play.swing(1)}
    >
      <Icon name={icons.arrow_down}/>
    </button>
    <button class="primary" on.click={play.build_half()}>"Build"</button>
    <button class="ghost" on.click={play.stop_aiming()}>"Cancel"</button>
  </div>
}

pub view Measurements(misfit: Misfit) {
  <dl class="measurements">
    <div><dt>"Gap"</dt><dd>{meters(misfit.gap)}</dd></div>
    <div><dt>"Angle"</dt><dd>"{misfit.angle}°"</dd></div>
    <div><dt>"Rise"</dt><dd>{meters(misfit.rise)}</dd></div>
  </dl>
}
