// The frame around every screen.
import icons { Icon }
import router
import widgets/toasts
import widgets/tooltips

pub view Layout(children: view()) {
  live section = router.segments().first() else ""

  <div class="shell">
    <header>
      <a class="brand" href="/"><Icon name={icons.moon_star}/>"Broken Nights Log"</a>
      <nav>
        <a href="/" aria-current={if @section == "" { "page" }}>
          <Icon name={icons.bed}/>"Night"
        </a>
      </nav>
    </header>
    <main class="flow">children()</main>
    <toasts.ToastList/>
    <tooltips.Tooltips/>
  </div>
}
