// Saves the whole library to a file, or replaces it.
import browser
import icons { Icon }
import json
import router
import uploads
import widgets/dialog
import widgets/toasts
import ../opening
import ../rules/backup { Backup }
import ../rules/library { Library }
import ../rules/sample
import ../running
import ../store

pub view DataDialog(on.close) {
  var is_refused = false

  action open_file(file: File) {
    skip if running

    backup = Backup.read((await Files.read_text(file)) else "")
    @is_refused = backup is none
    if backup is some(contents) { replace_with(contents, "this file") }
  }

  action replace_with(contents: Backup, name: Text) {
    skip if running

    if await ask_and_replace(contents, name) { await on.close() }
  }

  <dialog.Dialog aria-label="Your data" on.close={on.close()}>
    <div class="stack">
      <h2>"Your data"</h2>
      <p class="muted">
        "The library and its results are only in this browser. Download them as a backup, or to hand to a colleague."
      </p>
      <div class="row">
        <button class="primary" on.click={download()}>
          <Icon name={icons.download}/>"Download"
        </button>
        <uploads.FileButton
          accept=".json"
          multiple={false}
          on.files={for file in value { open_file(file) }}
        >
          <Icon name={icons.folder_open}/>"Open a file"
        </uploads.FileButton>
      </div>
      if @is_refused {
        <p class="alert danger" role="alert">
          "That isn't a Stillgreen library, so nothing was changed."
        </p>
      }
      <h3>"Start over"</h3>
      <div class="row">
        <button
          on.click={replace_with(Backup { library: Library(), runs: [] }, "an empty library")}
        >
          "Start empty"
        </button>
        <button on.click={replace_with(sample.bookshop(Clock.now()), "the sample")}>
          "Load the sample"
        </button>
        <button class="ghost end" on.click={on.close()}>"Close"</button>
      </div>
    </div>
  </dialog.Dialog>
}

fn download() {
  contents = Backup {
    library: store.library,
    runs: store.runs,
    releases: store.releases,
    reports: store.reports,
  }

  Files.download(File([json.encode(contents)], "stillgreen.json"))
}

fn contents_in_words() -> Text {
  cases = store.library.cases.size.with_noun("case", "cases")
  results = store.runs.size.with_noun("result", "results")
  if store.releases.is_empty() { return "{cases} and {results}" }
  releases = store.releases.size.with_noun("release", "releases")
  "{cases}, {results}, {releases} and {store.reports.size.with_noun("report", "reports")}"
}

fn ask_and_replace(contents: Backup, name: Str) -> Bool {
  is_sure = await dialog.confirm(
    "Replace everything with {name}?",
    detail: "This erases the library that's here, with its {contents_in_words()}. It can't be undone.",
    accept: "Replace",
    is_destructive: true,
  )
  if not is_sure { return false }
  replaced = copy store.library
  if not opening.replace_everything(contents) {
    toasts.show("This browser has no room for {name}, so nothing was changed.", kind: :error)
    return false
  }

  running.forget_round(replaced)
  router.push("/")
  true
}
