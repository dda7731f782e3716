// Backups, starting over, and the notices about what this browser has saved.
import browser
import icons { Icon }
import locale
import router
import uploads
import widgets/dialog
import widgets/menus
import widgets/toasts
import ../rules/logbook { Logbook }
import ../rules/restoring { Undoing }
import ../rules/wording
import ../settings
import ../workshop { Saved }

pub view WorkshopMenu() {
  <menus.Popover class="ghost" aria-label="Workshop" popup_label="Workshop settings">
    view label() {
      <Icon name={icons.user_cog}/>
      <span class="wide-only name">
        if settings.technician.is_blank() { "Workshop" } else { {settings.technician} }
      </span>
    }
    <div class="stack">
      <label>
        "Your name, for the log"
        <input value={settings.technician} on.input={settings.set_technician(value)}/>
      </label>
      <small class="muted">"The register is kept only in this browser."</small>
      <div class="buttons">
        <button on.click={download()}>
          <Icon name={icons.download}/>"Download a backup"
        </button>
        <uploads.FileButton
          accept=".json"
          multiple={false}
          on.files={for file in value { restore(file) }}
        >
          <Icon name={icons.upload}/>"Restore a backup"
        </uploads.FileButton>
        <button class="ghost" on.click={swap_for(workshop.the_example(), "the example")}>
          "Load the example"
        </button>
        <button class="ghost" on.click={start_afresh()}>"Start an empty register"</button>
      </div>
    </div>
  </menus.Popover>
}

pub view Banner() {
  if workshop.has_save_failed {
    <p class="banner trouble" role="alert">
      "This browser couldn't save your latest changes, and they'll go when the tab closes."
      <button class="link" on.click={download()}>"Download them"</button>
    </p>
  } else if workshop.is_unreadable {
    <p class="banner trouble" role="alert">
      "The saved register can't be read, so this is the example."
      <button class="link" on.click={download()}>"Download what was saved"</button>
    </p>
  } else if workshop.is_example {
    <p class="banner">
      "This is an example workshop, so try anything."
      <button class="link" on.click={start_afresh()}>"Start your own register"</button>
    </p>
  }
}

fn download() {
  name = if workshop.is_unreadable { "unreadable-register" } else { "build-register" }
  today = locale.local_date(Clock.now()).map(date => "-{date}") else ""
  Files.download(File([workshop.backup()], "{name}{today}.json"))
}

fn start_afresh() { swap_for(Saved { book: Logbook() }, "an empty one") }

action restore(file: File) {
  skip if running

  if await Files.read_text(file) is some(text) and workshop.read_backup(text) is some(saved) {
    count = saved.book.register.parts.size.with_noun("part", "parts")
    swap_for(saved, "a backup of {count}", workshop.undone_by(saved))
  } else {
    toasts.show(
      "That file isn't a sound backup of a register, so nothing was changed.",
      kind: :error,
    )
  }
}

action swap_for(saved: Saved, description: Text, undoing: Undoing? = none) {
  skip if running

  var detail = "All of its parts, tests and history will be erased from this browser. Download a backup first if you need them."
  if undoing is some(it) { detail += warnings(it) }
  if await dialog.confirm(
    "Replace this register with {description}?",
    detail,
    accept: "Replace it",
    is_destructive: true,
  ) {
    workshop.replace_with(saved, undoing) catch _ {
      toasts.show(
        "Another tab has changed the register, so nothing was restored. Try again.",
        kind: :error,
      )
      return
    }

    if undoing is not none and workshop.has_save_failed {
      toasts.show("The backup is showing, but it wasn't saved in this browser.", kind: :error)
    }

    menus.close_popover()
    router.push("/")
  }
}

// The parts come last, since there may be hundreds.
fn warnings(undoing: Undoing) -> Text {
  var text = ""
  if undoing.has_other_criteria {
    text += " The backup's criteria differ from this register's, and will replace them."
  }

  if undoing.missing_entries > 0 {
    count = undoing.missing_entries.with_noun("log entry", "log entries")
    text += " The backup lacks {count} that this register has."
  }

  if not undoing.freed.is_empty() {
    count = undoing.freed.size.with_noun("part that's", "parts that are")
    text += " {count} glued in, lost or scrapped here would be back in stock: {wording.list(undoing.freed)}."
  }

  text
}
