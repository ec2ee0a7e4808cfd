// The screen for the rota.
import avatar { Avatar }
import locale
import time { Date }
import widgets/dialog
import widgets/toasts
import ../discards { Discards }
import ../layout { Layout }
import ../local_time { shifted }
import ../rename { RenameButton }
import ../rules/history { Dated }
import ../rules/name { Name }
import ../rules/renaming { rota_mates }
import ../rules/rota { Rota }
import ../store
import ../words { date_range }
import ./backup { BackupCard }
import ./first_night { FirstNightButton }
import ./rota_form { RotaForm }

view TeamScreen() at "/team" in Layout {
  <title>"Team · Broken Nights Log"</title>
  <header>
    <hgroup>
      <h1>"Team"</h1>
      <p>"Clock changes follow the time zone {store.diary.zone}."</p>
    </hgroup>
  </header>
  <div class="panels">
    if store.diary.rotas.by_date.last() is some(latest) {
      <RotaCard next={latest.value.from_next_handover(latest.from, local_time.today)}/>
    }
    <OthersCard/>
    <BackupCard/>
  </div>
}

view RotaCard(next: Dated<Rota>) {
  var is_editing = false
  live rota = next.value

  <section class="card stack">
    <h2>"Turns from {locale.date(next.from)}"</h2>
    <ul class="list turns">
      for place, person in @rota.order key place {
        first = shifted(next.from, place * @rota.nights_each)
        <li>
          <Avatar name={person} aria-hidden="true"/>
          <div>
            <b>{person}</b> <small>
              {date_range(first.through(shifted(first, @rota.nights_each - 1)))}
            </small>
          </div>
          <RenamePerson key={person} person={person}/>
        </li>
      }
    </ul>
    <p class="muted footnote">
      "This is the rota before swaps, which are on the " <a href="/calendar">"calendar"</a> "."
    </p>
    <div class="row">
      <button on.click={@is_editing = true}>"Change the rota"</button>
      <FirstNightButton/>
    </div>
  </section>
  if @is_editing { <RotaDialog next={next} on.close={@is_editing = false}/> }
}

view OthersCard() {
  live on_rota = store.diary.rotas.by_date.last()?.value.order else []
  live others = store.people.filter(person => not @on_rota.has(person))

  if not @others.is_empty() {
    <section class="card stack">
      <h2>"Others in the diary"</h2>
      <ul class="list others">
        for person in @others {
          <li>
            <Avatar name={person} aria-hidden="true"/>
            <div><b>{person}</b></div>
            <RenamePerson person={person}/>
          </li>
        }
      </ul>
      <p class="muted footnote">
        "They're in swaps, earlier rotas or records of time off. If one person has two names, rename one to the other."
      </p>
    </section>
  }
}

view RenamePerson(person: Name) {
  // The dialog refuses it first, unless another tab has only just changed the rota.
  fn rename(to: Name) {
    store.rename_person(person, to) catch :rota_mates {
      toasts.show("A rota now has both {person} and {to}, so they can't be merged.", kind: :error)
    }
  }

  <RenameButton
    name={person}
    all={store.people}
    rota_mates={rota_mates(store.diary, person)}
    on.rename={rename(value)}
  />
}

view RotaDialog(next: Dated<Rota>, on.close) {
  fn save(rota: Dated<Rota>) {
    store.set_rota(rota.from, rota.value)
    store.announce("The new rota begins on {locale.date(rota.from)}.")
    on.close()
  }

  <dialog.AlertDialog aria-label="Change the rota" on.close={on.close()}>
    <h2>"Change the rota"</h2>
    <p class="muted">
      "Earlier nights and agreed swaps stay as they are, and so does the history of anyone who leaves."
    </p>
    <RotaForm
      key="change"
      initial_order={next.value.order}
      initial_nights={next.value.nights_each}
      initial_from={next.from}
      known={store.people}
      on.done={save(value)}
    >
      view caution(from) {
        <PastNights from={from}/>
        <Discards what="the rota" dates={store.diary.rotas.discarded_by(from)}/>
      }
      <button type="button" on.click={on.close()}>"Cancel"</button>
      <button class="primary">"Save the rota"</button>
    </RotaForm>
  </dialog.AlertDialog>
}

view PastNights(from: Date) {
  live count = time.days_between(from, local_time.today)

  if @count > 0 {
    <p class="alert warning">
      "This may change who is counted for {@count.with_noun("night that has", "nights that have")} passed."
    </p>
  }
}
