// Moves the book in and out of this browser.
import browser
import icons { Icon }
import json
import uploads { DropZone, FileButton }
import widgets/dialog
import widgets/toasts
import ../depot
import ../rules/book { BadName, Book }
import ../rules/spreadsheet
import ../saving
import ./confirmation { confirm_saved }
import ./frame { Frame }

pub view FilesScreen() at "/files" in Frame {
  live unread = saving.unread_books()

  <title>"Files · Wheel Wear Book"</title>
  <header>
    <hgroup>
      <h1>"Files"</h1>
      <p>"The book is kept in this browser and nowhere else, so download a backup now and then."</p>
    </hgroup>
  </header>
  <div class="columns">
    <Backup can_discard={not @unread.texts.is_empty()}/>
    <Spreadsheet/>
  </div>
  if not @unread.texts.is_empty() {
    <Unread texts={@unread.texts}/>
  }
}

view Unread(texts: List<Text>) {
  fn download() {
    for at, text in texts {
      Files.download(File([text], "wheel-book-unread-{at + 1}.json"))
    }
  }

  action discard() {
    skip if running

    seen = copy texts
    if await dialog.confirm(
      "Discard what couldn't be read?",
      "Undo can't bring it back, so download it first if you may want to mend it.",
      accept: "Discard",
      is_destructive: true,
    ) {
      saving.discard_unread(seen)
    }
  }

  <section class="card stack">
    <h2>"A book that couldn't be read"</h2>
    <p>
      "This browser has kept its text. Once that's mended, it can be restored as a backup. The text takes up room until it's discarded, and a large one can stop anything else from being saved."
    </p>
    <div class="row">
      <button on.click={download()}>
        <Icon name={icons.download}/>"Download what couldn't be read"
      </button>
      <button on.click={discard()}>
        <Icon name={icons.trash_2}/>"Discard what couldn't be read"
      </button>
    </div>
  </section>
}

view Backup(can_discard: Bool) {
  var problem: Text? = none
  var is_unsaved = false

  task forget_once_saved {
    run while @is_unsaved and saving.is_saved

    @is_unsaved = false
  }

  action restore(file: File) {
    skip if running

    @problem = none
    restored = json.try_decode<Book>(await Files.read_text(file) else "") else {
      @problem = "That file isn't a backup of a wheel wear book, or it's been damaged."
      return
    }

    restored.check_names() catch bad {
      @problem = "That backup has {describe(bad)}. Nothing was changed."
      return
    }

    detail = "The backup has {restored.cars.size.with_noun("car", "cars")} and {restored.spares.size.with_noun("spare", "spares")}. It takes the place of every car, spare and limit here."
    if await dialog.confirm(
      "Restore this backup?",
      detail,
      accept: "Restore",
      is_destructive: true,
    ) {
      @is_unsaved = not depot.restore(restored)
      if not @is_unsaved { toasts.show("The backup is restored.", kind: :success) }
    }
  }

  <DropZone class="card stack backup" on.files={if value.first() is some(file) { restore(file) }}>
    <h2>"Backup"</h2>
    <p>
      "One file holds every car, every entry, the spares and the limits. Use it to move the book to another device too."
    </p>
    <div class="row">
      <button
        on.click={Files.download(File([json.encode(depot.book)], "wheel-book-{depot.date}.json"))}
      >
        <Icon name={icons.download}/>"Download a backup"
      </button>
      <FileButton
        accept=".json"
        multiple={false}
        on.files={if value.first() is some(file) { restore(file) }}
      >
        <Icon name={icons.upload}/>"Restore a backup"
      </FileButton>
    </div>
    if @problem is some(message) { <p class="alert danger" role="alert">{message}</p> }
    if @is_unsaved {
      <p class="alert danger" role="alert">
        "The backup wasn't saved, and will be gone after a reload."
        if can_discard { " To make way for it, discard what couldn't be read, below." }
      </p>
    }
  </DropZone>
}

fn describe(bad: BadName) -> Text {
  match (bad.of, bad.refusal) {
    (:car, :blank) => "a car whose name is blank"
    (:car, :taken) => "more than one car named “{bad.name}”"
    (:spare, :blank) => "a spare whose serial is blank"
    (:spare, :taken) => "more than one spare with the serial “{bad.name}”"
  }
}

view Spreadsheet() {
  var problem: Text? = none

  action add_rows(file: File) {
    skip if running

    @problem = none
    text = await Files.read_text(file) else {
      @problem = "That file couldn't be read. Save it as “CSV UTF-8”, and try again."
      return
    }

    before = depot.book.entry_count()
    depot.add_spreadsheet(text) catch fault {
      @problem = "Line {fault.line}: {fault.reason}. Nothing was added."
      return
    }

    confirm_saved(
      "Added {(depot.book.entry_count() - before).with_noun("new entry", "new entries")}.",
      kind: :info,
    )
  }

  <DropZone
    class="card stack spreadsheet"
    on.files={if value.first() is some(file) { add_rows(file) }}
  >
    <h2>"Spreadsheet"</h2>
    <p>
      "A CSV file has a row for each wheel of each entry. Adding one brings in the cars and entries that the book lacks. It has no spares."
    </p>
    <pre>
      "{spreadsheet.column_names.join(",")}\nCoach 12,2026-03-09,inspection,1L,884.2,26.4\nCoach 12,2026-03-20,lathe,1L,870.0,32.0"
    </pre>
    <div class="row">
      <button
        on.click={Files.download(
          File([spreadsheet.write(depot.book)], "wheel-book-{depot.date}.csv")
        )}
      >
        <Icon name={icons.download}/>"Download as CSV"
      </button>
      <FileButton
        accept=".csv"
        multiple={false}
        on.files={if value.first() is some(file) { add_rows(file) }}
      >
        <Icon name={icons.upload}/>"Add from CSV"
      </FileButton>
    </div>
    if @problem is some(message) { <p class="alert danger" role="alert">{message}</p> }
  </DropZone>
}
