// The bar and the notices that are round every screen.
import icons { Icon }
import router
import widgets/dialog
import widgets/toasts
import widgets/tooltips

pub view Frame(children: view()) {
  live section = router.segments().first() else "cars"

  <div class="shell">
    <header>
      <a class="brand" href="/">
        <img src="/wheel.svg" alt="" width="26" height="26"/>"Wheel Wear Book"
      </a>
      <nav>
        <a href="/" aria-current={if @section == "cars" { "page" }}>
          <Icon name={icons.train_front}/>"Fleet"
        </a>
      </nav>
    </header>
    <main class="flow">children()</main>
    <tooltips.Tooltips/>
    <toasts.ToastList/>
    <dialog.ConfirmDialog/>
  </div>
}
