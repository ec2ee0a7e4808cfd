// A picture of one night, from bedtime to getting up.
import ../rules/clock { ClockChange }
import ../rules/night { Night }
import ../rules/phases { Band, Phase, bands, minutes_of }
import ../rules/rest { Rest }
import ../rules/span { Span }
import ../words { duration, times }
import ./picker { Picker }
import ./scale { Scale }

// With `can_pick`, a drag along it sends `on.pick`.
pub view Timeline(
  night: Night,
  rest: Rest,
  can_pick: Bool = false,
  draft: Span? = none,
  on.pick: Span,
) {
  live scale = Scale(night.sleep().hours, night.incidents())
  live drawn = bands(night)

  <figure class="timeline">
    <Markers night={night} scale={@scale}/>
    if can_pick {
      <Picker scale={@scale} clocks={night.clocks} draft={draft} on.pick={on.pick(value)}>
        <Bands night={night} drawn={@drawn} longest={rest.longest} scale={@scale}/>
      </Picker>
    } else {
      <Bands night={night} drawn={@drawn} longest={rest.longest} scale={@scale}/>
    }
    <Axis scale={@scale} clocks={night.clocks}/>
    <figcaption class="legend">
      for phase in Phase.all {
        <span>
          <i class="phase-{phase.name}"></i>
          "{phase.label} "
          <b>{duration(minutes_of(phase, @drawn))}</b>
        </span>
      }
    </figcaption>
  </figure>
}

pub view Axis(scale: Scale, clocks: ClockChange) {
  <div class="axis" aria-hidden="true">
    for minute in scale.hour_marks() {
      <span style.left="{scale.left(minute)}%">"{clocks.time_at(minute)}"</span>
    }
  </div>
}

view Bands(night: Night, drawn: List<Band>, longest: Int, scale: Scale) {
  <ol class="bands" aria-label="The night, in order">
    for i, band in drawn key i {
      <BandView
        night={night}
        band={band}
        scale={scale}
        is_longest={band.phase == :rest and band.span.length() == longest}
      />
    }
  </ol>
}

view BandView(night: Night, band: Band, scale: Scale, is_longest: Bool) {
  live description = "{band.phase.label}, {times(band.span, night.clocks)}"

  <li
    class="phase-{band.phase.name}"
    class.longest={is_longest}
    style.left="{scale.left(band.span.from)}%"
    style.width="{scale.width(band.span.length())}%"
    tabindex="0"
    aria-label={@description}
    data-tip={@description}
  >
    if band.phase == :rest {
      <span>
        <b>{duration(band.span.length())}</b> if is_longest { <small>"longest rest"</small> }
      </span>
    }
  </li>
}

// Each marker has the number that its interruption has in the list.
view Markers(night: Night, scale: Scale) {
  live ordered = night.in_order()
  live lanes = scale.lanes(@ordered.map(it => it.span(night.clocks)))

  <div class="markers" aria-hidden="true" style.height="{(@lanes.max() else 0) * 26 + 26}px">
    for i, interruption in @ordered {
      <span
        style.left="{scale.left(interruption.span(night.clocks).from)}%"
        style.width="{scale.width(interruption.minutes)}%"
        style.bottom="{(@lanes.get(i) else 0) * 26}px"
        data-tip={interruption.cause}
      >
        "{i + 1}"
      </span>
    }
  </div>
}
