// The frame around every screen.
import browser
import icons { Icon }
import router
import widgets/dialog
import widgets/toasts
import widgets/tooltips
import ./store
import ./team/setup { SampleNotice }

pub view Layout(children: view()) {
  <div class="shell">
    <header>
      <a class="brand" href="/"><Icon name={icons.moon_star}/>"Broken Nights Log"</a>
      <nav>
        <a href="/" aria-current={current("")}><Icon name={icons.bed}/>"Night"</a>
        <a href="/calendar" aria-current={current("calendar")}>
          <Icon name={icons.calendar_days}/>"Calendar"
        </a>
        <a href="/burden" aria-current={current("burden")}><Icon name={icons.scale}/>"Burden"</a>
        <a href="/causes" aria-current={current("causes")}><Icon name={icons.siren}/>"Causes"</a>
        <a href="/time-off" aria-current={current("time-off")}>
          <Icon name={icons.tree_palm}/>"Time off"
        </a>
        <a href="/policy" aria-current={current("policy")}>
          <Icon name={icons.scroll_text}/>"Policy"
        </a>
        <a href="/team" aria-current={current("team")}><Icon name={icons.users}/>"Team"</a>
      </nav>
    </header>
    // The screen starts over when a real diary takes the sample's place, even from another tab, so
    // that a dialog that was opened on one can't save to the other.
    <main class="flow" key={store.diary.is_sample}>
      if not store.is_saved() { <UnsavedNotice/> }
      if store.is_unreadable { <UnreadableNotice/> }
      if store.diary.is_sample { <SampleNotice/> }
      children()
    </main>
    <dialog.ConfirmDialog/>
    <toasts.ToastList/>
    <tooltips.Tooltips/>
  </div>
}

view UnsavedNotice() {
  <div class="alert danger unsaved" role="alert">
    <p>
      <b>"Your changes couldn't be saved on this device."</b>
      " They go with the next save that works, and are lost if you reload or close this tab first."
    </p>
  </div>
}

view UnreadableNotice() {
  <p class="alert danger" role="alert">
    "The diary that's saved in this browser can't be read, so this is the sample. Before you change anything: "
    <button
      class="link"
      on.click={Files.download(File([store.saved_text()], "broken-nights-unreadable.json"))}
    >
      "Download what was saved"
    </button>
  </p>
}

fn current(section: Str) -> Literal? {
  if (router.segments().first() else "") == section { "page" } else { none }
}
