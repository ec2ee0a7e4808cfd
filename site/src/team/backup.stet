// The diary as a file, to keep as a backup or to pass round the team.
import browser
import icons { Icon }
import json
import uploads
import ../local_time
import ../questions
import ../rules/diary { Diary }
import ../rules/diary_file { read_diary_file }
import ../store
import ./opened_file { OpenedDialog }

pub view BackupCard() {
  var opened: Diary? = none
  var problem: Text? = none

  action open(file: File) {
    restart if running

    text = await Files.read_text(file)
    @opened = read_diary_file(text else "")
    @problem = if @opened is none {
      "That file isn't a diary from this page, so nothing has changed."
    } else {
      none
    }
  }

  <section class="card stack">
    <h2>"Backups and sharing"</h2>
    <p>
      "The diary is kept only in this browser. Download it as a backup, or to give a teammate the "
      "same rota and policy. When they send theirs back, open it here to add their nights."
    </p>
    <div class="row">
      <button on.click={download()}><Icon name={icons.download}/>"Download the diary"</button>
      <uploads.FileButton
        accept=".json,application/json"
        multiple={false}
        on.files={for file in value { open(file) }}
      >
        <Icon name={icons.folder_open}/>"Open a diary file"
      </uploads.FileButton>
    </div>
    if @problem is some(message) { <p class="danger" role="alert">{message}</p> }
    if not store.diary.is_sample {
      <div class="row">
        <button class="danger" on.click={await erase()}>"Erase this diary"</button>
      </div>
    }
  </section>
  if @opened is some(theirs) {
    <OpenedDialog theirs={theirs} on.close={@opened = none}/>
  }
}

fn download() {
  Files.download(File([json.encode(store.diary)], "broken-nights-{local_time.today}.json"))
}

fn erase() {
  detail = "Every night, swap and policy in this browser goes, and only a downloaded file can bring them back."
  answer = await questions.confirm("Erase this diary?", "Erase it", detail: detail)

  // Only a real diary can be erased, so a yes that's too late just resets the sample.
  if answer != :no { store.erase() }
}
