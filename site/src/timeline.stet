// A lane for each cue, in which the player sets when it moves.
import widgets/range_slider { Range, Slider }
import ./plan { Plan, Ramp }
import ./separation { Cue, Destination, Percent, describe }

// `time` is how far a preview has got, in milliseconds.
pub view Timeline(plan: Plan, destination: Destination, time: Int, on.arrange: Plan) {
  for cue in Cue.all {
    <Lane
      cue={cue}
      plan={plan}
      goal={describe(cue, 100, destination)}
      time={time}
      on.arrange={on.arrange(value)}
    />
  }
}

view Lane(cue: Cue, plan: Plan, goal: Str, time: Int, on.arrange: Plan) {
  live ramp = plan.ramp(cue)
  live is_last_in_use = plan.with_ramp(cue, Ramp { ..@ramp, is_used: false }) is none
  live playhead = min(100.0, F64(time) * 100.0 / F64(plan.time_at(100)))

  // The slider needs a var to edit, which these two tasks keep the same as the ramp.
  var span = Range { low: @ramp.from, high: @ramp.to }

  task follow_ramp {
    restart on @ramp

    @span = Range { low: @ramp.from, high: @ramp.to }
  }

  task follow_slider {
    restart on @span

    arrange(Ramp { ..@ramp, from: @span.low, to: @span.high })
  }

  fn arrange(changed: Ramp) {
    if changed != @ramp { on.arrange(plan.with_ramp(cue, changed) else return) }
  }

  fn second_at(share: Percent) -> Int { (plan.time_at(share) + 500) / 1000 }

  <div class="lane">
    <label>
      <input
        type="checkbox"
        checked={@ramp.is_used}
        disabled={@is_last_in_use}
        on.change={arrange(Ramp { ..@ramp, is_used: checked })}
      />
      {cue.label}
    </label>
    if @ramp.is_used {
      <span class="reading">"{second_at(@ramp.from)}–{second_at(@ramp.to)} s, to {goal}"</span>
      <svg viewBox="0 0 100 10" preserveAspectRatio="none" aria-hidden="true">
        <polygon points="{@ramp.from},10 {@ramp.to},0 100,0 100,10"/>
        if time > 0 { <line x1={@playhead} x2={@playhead} y1="0" y2="10"/> }
      </svg>
      <Slider
        class="span"
        aria-label="When the {cue.name} moves"
        low_label="{cue.label} starts"
        high_label="{cue.label} finishes"
        step={5}
        value={edit @span}
      />
    } else {
      <span class="reading muted">"stays the same"</span>
    }
  </div>
}
