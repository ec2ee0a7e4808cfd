// A row for each person, with a bar for each night that they covered.
import locale
import ../rules/name { Name }
import ../rules/night { Grade, Night }
import ../words { duration, short_date }

// A bar is at its full height when this much rest was lost.
const tallest_loss = 240

pub view Strips(people: List<Name>, nights: List<Night>) {
  live width = 100.0 / F64(max(nights.size, 1))

  <figure class="strips">
    for person in people {
      <b>{person}</b>
      <div class="strip" role="group" aria-label="{person}'s nights">
        for place, night in nights if night.covered_by == person {
          <Bar night={night} style.left="{F64(place) * @width}%" style.width="{@width}%"/>
        }
      </div>
    }
    <div class="months" aria-hidden="true">
      for place, night in nights if is_labeled(night, place, nights.size) {
        <span style.left="{F64(place) * @width}%">
          {locale.date(
            night.date,
            if nights.size > 400 { :month_and_year } else { :month_and_day },
          )}
        </span>
      }
    </div>
    <figcaption class="legend">
      for grade in Grade.all {
        <span><i class="grade-{grade.name}"></i>{grade.label}</span>
      }
      <span>
        "Each bar is a night. A taller one lost more rest, up to {duration(tallest_loss)}."
      </span>
    </figcaption>
  </figure>
}

// The calendar offers the same links to the keyboard, without hundreds of stops in a row.
view Bar(night: Night, ...a) {
  live outcome = night.assess()
  live description =
    "{short_date(night.date)}: {@outcome.grade.name}, {duration(@outcome.rest.lost)} lost"

  <a
    href="/?night={night.date}"
    tabindex="-1"
    aria-label={@description}
    data-tip={@description}
    ...
  >
    <i
      class="grade-{@outcome.grade.name}"
      style.height="{10 + min(@outcome.rest.lost, tallest_loss) * 90 / tallest_loss}%"
    ></i>
  </a>
}

// Labels come about six to a chart, on Mondays if it's short and otherwise as a month begins.
fn is_labeled(night: Night, place: Int, count: Int) -> Bool {
  if place * 10 > count * 9 { return false }
  if count <= 45 { return night.date.weekday() == 1 }
  months = night.date.year * 12 + night.date.month - 1
  night.date.day == 1 and months % count.ceil_div(200) == 0
}
