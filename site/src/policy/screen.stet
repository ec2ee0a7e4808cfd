// The screen where a team sets its own terms, and sees at once what they'd mean.
import locale
import time { Date }
import widgets/toasts
import ../discards { Discards }
import ../layout { Layout }
import ../local_time
import ../night/timeline { Timeline }
import ../night/verdict { Verdict }
import ../questions
import ../rules/diary { earliest_date }
import ../rules/policy { Policy, Weekday, standard }
import ../rules/sample { example_night }
import ../store
import ../words { date_list }
import ./typed { Field, Problem, Typed }

view PolicyScreen() at "/policy" in Layout {
  live policies = store.diary.policies.by_date
  live latest = @policies.last()?.value else standard
  live begins = @policies.last()?.from else earliest_date
  live days = @latest.working_days.map(day => day.label)

  <title>"Policy · Broken Nights Log"</title>
  <header>
    <hgroup>
      <h1>"Policy"</h1>
      <p>
        if @policies.last() is some(terms) {
          if terms.from <= earliest_date {
            "Your team's terms, for every night."
          } else {
            "Your team's terms from {locale.date(terms.from)}. Earlier nights keep the terms that they had."
          }
        } else {
          "These are only suggestions, so put in your team's own terms."
        }
      </p>
    </hgroup>
  </header>
  <PolicyForm
    key="{@policies.size} {@begins} {Typed.of(@latest).texts.join(" ")} {@days.join(" ")}"
    saved={@latest}
    begins={@begins}
    is_first={@policies.is_empty()}
  />
}

// A team's first terms are usually meant for every night, and later ones for the nights to come.
view PolicyForm(saved: Policy, begins: Date, is_first: Bool) {
  var typed = Typed.of(saved)
  var is_for_all = is_first
  var from: Date? = max(begins, local_time.today)
  var problem: Problem? = none
  live readable: Policy? = @typed.read() catch _ { none }
  live first_night: Date? = if @is_for_all { earliest_date } else { @from }

  // A mistake is only marked here, since a message that came on leaving a field would move the
  // button from under the click.
  fn save() {
    policy = @typed.read() catch found {
      @problem = found
      Window.focus("policy-{found.field?.name else "monday"}")
      return
    }

    first = @first_night else return
    await ask_and_save(first, policy)
  }

  <form
    autocomplete="off"
    on.submit={await save()}
    on.input={@problem = none}
    on.change={if @readable is some(policy) { @typed = Typed.of(policy) }}
  >
    <div class="panels terms">
      <Group
        title="Sleep"
        fields={[:bedtime, :get_up, :settling, :shortest_sleep]}
        typed={edit @typed}
        problem={@problem}
      />
      <Group
        title="Starting late"
        fields={[:usual_start, :latest_start, :needed_rest]}
        typed={edit @typed}
        problem={@problem}
      />
      <Group
        title="Time off"
        fields={[:time_off_percent, :least_time_off, :step, :lapses_after, :most_saved]}
        typed={edit @typed}
        problem={@problem}
      />
      <Group title="The working week" fields={[:day_length]} typed={edit @typed} problem={@problem}>
        <DayChoices typed={edit @typed} problem={@problem}/>
      </Group>
    </div>
    <footer class="scope">
      <label>
        <input type="checkbox" checked={edit @is_for_all}/>
        "Apply it to every night, even those that have passed"
      </label>
      if not @is_for_all {
        <input
          type="date"
          aria-label="First night under this policy"
          required
          min="{earliest_date}"
          value={edit @from}
        />
      }
      <button class="primary">
        if @is_for_all { "Save for every night" } else { "Save from this night on" }
      </button>
    </footer>
  </form>
  if @first_night is some(first) {
    <Discards what="the terms" dates={store.diary.policies.discarded_by(first)}/>
  }
  if @readable is some(policy) {
    <Preview policy={policy}/>
  } else {
    <p class="sky dark waiting">"The example comes back once the terms make sense."</p>
  }
}

fn ask_and_save(from: Date, policy: Policy) {
  later = store.diary.policies.discarded_by(from)
  if not later.is_empty() {
    question = "Discard the terms from {date_list(later)}?"
    detail = "The terms that you're saving would take their place."
    match await questions.confirm(question, "Discard and save", detail: detail) {
      :yes => {}
      :no => return
      :too_late => return report_other_terms()
    }
  }

  store.set_policy(from, policy, later) catch :later_terms { return report_other_terms() }
  store.announce("The policy is saved.")
}

fn report_other_terms() {
  toasts.show("Another tab has just changed the terms, so these weren't saved.", kind: :error)
}

view Group(
  title: Str,
  fields: List<Field>,
  edit typed: Typed,
  problem: Problem?,
  children: view() = view() {},
) {
  <section class="card stack">
    <h2>{title}</h2>
    children()
    for field in fields {
      <div class="field">
        <label for="policy-{field.name}">{field.label}</label>
        <input
          id="policy-{field.name}"
          aria-invalid={problem?.field == field}
          aria-describedby="hint-{field.name}"
          value={edit @typed.texts[Int(field)]}
        />
        if problem is some(found) and found.field == field {
          <small id="hint-{field.name}" class="danger" role="alert">{found.message}</small>
        } else {
          <small id="hint-{field.name}" class="muted">{field.hint}</small>
        }
      </div>
    }
  </section>
}

view DayChoices(edit typed: Typed, problem: Problem?) {
  <fieldset class="week" aria-describedby="hint-week">
    <legend>"Working days"</legend>
    <div class="days">
      for day in Weekday.all {
        <label>
          <input
            id="policy-{day.name}"
            type="checkbox"
            checked={@typed.working_days.has(day)}
            on.change={@typed.set_working(day, checked)}
          />
          {day.label}
        </label>
      }
    </div>
    if problem is some(found) and found.field is none {
      <small id="hint-week" class="danger" role="alert">{found.message}</small>
    } else {
      <small id="hint-week" class="muted">
        "On any other morning, a late start becomes time off."
      </small>
    }
  </fieldset>
}

view Preview(policy: Policy) {
  live night = example_night(policy)
  live outcome = @night.assess()

  <div class="sky dark">
    <p class="eyebrow">"An example night, under the terms above"</p>
    <Verdict night={@night} outcome={@outcome}/>
    <Timeline night={@night} rest={@outcome.rest}/>
  </div>
}
