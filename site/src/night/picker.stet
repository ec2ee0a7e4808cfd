// Lets someone drag along the timeline to say when they were woken.
import ../rules/clock { ClockChange }
import ../rules/span { Minute, Span }
import ../words { times }
import ./scale { Scale }

const snap = 5

data Drag { anchor: Minute, now: Minute }

// A press with no drag marks the smallest step.
fn Drag.span(self, scale: Scale) -> Span {
  from = min(min(@anchor, @now), scale.shown.to - snap)
  Span { from, to: max(max(@anchor, @now), from + snap) }
}

fn minute_under(event: PointerEvent, scale: Scale) -> Minute {
  steps = scale.shown.length() / snap
  scale.shown.from + (event.x / event.width * F64(steps)).round().to_int_clamped(0, steps) * snap
}

// `draft` is what the form holds, which is outlined until it's logged.
pub view Picker(scale: Scale, clocks: ClockChange, draft: Span?, children: view(), on.pick: Span) {
  var drag: Drag? = none
  live outlined = if @drag is some(held) { some(held.span(scale)) } else { draft }

  fn press(event: PointerEvent) {
    if event.button != 0 { return }
    minute = minute_under(event, scale)
    @drag = Drag { anchor: minute, now: minute }
  }

  fn release() {
    held = @drag.take() else return
    on.pick(held.span(scale))
  }

  <div
    class="picker"
    on.pointerdown={press(event)}
    on.pointermove={if edit @drag is some(held) { held.now = minute_under(event, scale) }}
    on.pointerup={release()}
    on.pointercancel={@drag = none}
  >
    children()
    if @outlined is some(span) and scale.shown.has(span.from) {
      <div
        class="draft"
        style.left="{scale.left(span.from)}%"
        style.width="{scale.width(min(span.to, scale.shown.to) - span.from)}%"
      >
        <span>{times(span, clocks)}</span>
      </div>
    }
  </div>
}
