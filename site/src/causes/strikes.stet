// When in the night each problem strikes. A habit shows up as a bright patch.
import ../night/scale { Scale }
import ../night/timeline { Axis }
import ../rules/clock { ClockChange }
import ../rules/name { Name }
import ../rules/night { Night }
import ../rules/span { Span }

pub view Strikes(names: List<Name>, nights: List<Night>) {
  live rows = names.map(name => (name, spans_of(name, nights)))
  live hours = nights.last()?.policy.sleep(ClockChange {}).hours

  if @hours is some(sleeping) {
    scale = Scale(sleeping, @rows.flat_map(((_, spans)) => spans))
    <figure class="strikes">
      for (name, spans) in @rows key name {
        <b>{name}</b>
        <div class="lane" role="img" aria-label="When {name} strikes">
          for i, span in spans key i {
            <i
              style.left="{scale.left(span.from)}%"
              style.width="{scale.width(span.length())}%"
            ></i>
          }
        </div>
      }
      <div class="hours"><Axis scale={scale} clocks={ClockChange {}}/></div>
      <figcaption class="legend">
        "When each one strikes. Every interruption is a mark, so a habit shows up as a bright patch."
      </figcaption>
    </figure>
  }
}

// The nights share one axis, so each interruption is placed by what the clock showed.
fn spans_of(name: Name, nights: [Night]) -> List<Span> {
  nights.flat_map(
    night => night.interruptions.filter(it => it.cause == name).map(it => it.span(ClockChange {}))
  )
}
