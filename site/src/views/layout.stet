// The frame around every screen.
import icons { Icon }
import router
import widgets/tooltips

pub view Layout(children: view()) {
  live section = router.segments().first() else ""

  <div class="shell">
    <header>
      <a class="brand" href="/">
        <img src="/icon.svg" alt="" width="26" height="26"/>"Build Register"
      </a>
      <nav>
        <a href="/" aria-current={if @section == "" { "page" }}>
          <Icon name={icons.radar}/>"Detector"
        </a>
      </nav>
    </header>
    <main class="flow">children()</main>
    <tooltips.Tooltips/>
  </div>
}
