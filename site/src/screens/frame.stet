// The bar and the notices that are round every screen.
import icons { Icon }
import router
import widgets/dialog
import widgets/toasts
import widgets/tooltips
import ../saving

pub view Frame(children: view()) {
  live section = router.segments().first() else "cars"
  live leaving = router.hold_before_leaving(saving.has_failed, "Leave without your latest changes?")

  // Changes that couldn't be saved are lost with the page, but not by a move between its screens.
  task allow_other_screens {
    run while @leaving.is_held

    @leaving.go_on()
  }

  <div class="shell">
    <header>
      <a class="brand" href="/">
        <img src="/wheel.svg" alt="" width="26" height="26"/>"Wheel Wear Book"
      </a>
      <nav>
        <a href="/" aria-current={if @section == "cars" { "page" }}>
          <Icon name={icons.train_front}/>"Fleet"
        </a>
        <a href="/spares" aria-current={if @section == "spares" { "page" }}>
          <Icon name={icons.warehouse}/>"Spares"
        </a>
        <a href="/limits" aria-current={if @section == "limits" { "page" }}>
          <Icon name={icons.sliders_horizontal}/>"Limits"
        </a>
        <a href="/files" aria-current={if @section == "files" { "page" }}>
          <Icon name={icons.hard_drive}/>"Files"
        </a>
      </nav>
      <div class="row screen-only">
        <button
          class="ghost icon"
          aria-label="Undo"
          data-tip="Undo"
          disabled={not saving.can_undo}
          on.click={saving.undo()}
        >
          <Icon name={icons.undo_2}/>
        </button>
        <button
          class="ghost icon"
          aria-label="Redo"
          data-tip="Redo"
          disabled={not saving.can_redo}
          on.click={saving.redo()}
        >
          <Icon name={icons.redo_2}/>
        </button>
      </div>
    </header>
    <main class="flow">
      if saving.is_unreadable {
        <p class="alert danger" role="alert">
          "The book that's saved in this browser couldn't be read, so the examples are showing. In Files, you can download it or restore a backup."
        </p>
      }
      if saving.has_failed {
        <p class="alert danger" role="alert">
          "This browser couldn't save your latest changes. Download a backup from Files before you close the page."
        </p>
      }
      children()
    </main>
    <tooltips.Tooltips/>
    <toasts.ToastList/>
    <dialog.ConfirmDialog/>
  </div>
}
