// The frame around every screen.
import icons { Icon }
import router
import widgets/dialog
import widgets/toasts
import widgets/tooltips
import ./finder { Finder }
import ./keeping { Banner, WorkshopMenu }

pub view Layout(children: view()) {
  live section = router.segments().first() else ""

  <div class="shell">
    <header>
      <a class="brand" href="/" aria-label="Build Register">
        <img src="/icon.svg" alt="" width="26" height="26"/>
        <span class="wide-only">"Build Register"</span>
      </a>
      <nav>
        <a href="/" aria-current={if @section == "" { "page" }}>
          <Icon name={icons.radar}/>"Detector"
        </a>
        <a href="/bench" aria-current={if @section == "bench" { "page" }}>
          <Icon name={icons.grid_2x2}/>"Bench"
        </a>
        <a href="/parts" aria-current={if @section == "parts" { "page" }}>
          <Icon name={icons.boxes}/>"Parts"
        </a>
        <a href="/criteria" aria-current={if @section == "criteria" { "page" }}>
          <Icon name={icons.ruler}/>"Criteria"
        </a>
        <a href="/log" aria-current={if @section == "log" { "page" }}>
          <Icon name={icons.scroll_text}/>"Log"
        </a>
      </nav>
      <div class="row tools">
        <Finder/>
        <WorkshopMenu/>
      </div>
    </header>
    <main class="flow">
      <Banner/>
      children()
    </main>
    <dialog.ConfirmDialog/>
    <toasts.ToastList/>
    <tooltips.Tooltips/>
  </div>
}
