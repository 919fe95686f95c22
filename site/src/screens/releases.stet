// The releases, newest first, with their reports.
import icons { Icon }
import locale
import widgets/dialog
import widgets/toasts
import ../parts/frame { Frame }
import ../parts/release_dialog { ReleaseDialog }
import ../parts/report_words
import ../parts/sign_off_dialog { SignOffDialog }
import ../releasing
import ../rules/releases { Obstacle, Release }
import ../store

view Releases() at "/releases" in Frame {
  var is_starting = false

  // The dialogs aren't in the card, which goes if another tab replaces everything.
  var editing: Release? = none
  var signing: Release? = none

  <title>"Releases · Stillgreen"</title>
  <header>
    <hgroup>
      <h1>"Releases"</h1>
      <p>"Each one asks for fresh passes of the requirements that you tick."</p>
    </hgroup>
    <button class="primary" on.click={@is_starting = true}>
      <Icon name={icons.plus}/>"Start a release"
    </button>
  </header>
  if @is_starting { <ReleaseDialog on.close={@is_starting = false}/> }
  if @editing is some(edited) {
    <ReleaseDialog key={edited.id} release={edited} on.close={@editing = none}/>
  }
  if @signing is some(signed) {
    <SignOffDialog key={signed.id} release={signed} on.close={@signing = none}/>
  }
  if store.releases.is_empty() {
    <p class="empty">"There are no releases yet. Start one when there's a new version to test."</p>
  }
  for release in store.releases {
    <ReleaseCard release={release} on.open={@editing = release} on.sign={@signing = release}/>
  }
}

// This isn't in the card either, so that a yes is answered even if the card has gone.
action ask_to_take_back(release: Release) {
  skip if running

  _ = releasing.as_taken_back(release) catch obstacle { return explain(obstacle) }
  asked_in = copy store.library.identity
  afterward = if store.releases.get(1) is some(previous) {
    "{previous.name} will be the current release again."
  } else {
    "There will be no release."
  }

  if await dialog.confirm(
    "Take back {release.name}?",
    detail: "{afterward} Your edits to the library stay. Taking back has no Undo.",
    accept: "Take back",
    is_destructive: true,
  ) {
    releasing.take_back(asked_in, release) catch obstacle { explain(obstacle) }
  }
}

fn explain(obstacle: Obstacle) { toasts.show(obstacle.message, kind: :error, duration: 10s) }

view ReleaseCard(release: Release, on.open, on.sign) {
  live is_current = store.current_release?.id == release.id
  live ticked = store.library.requirements.keys().filter(id => release.is_ticked(id))

  <article class="panel release">
    <div class="row">
      <h2>{release.name}</h2>
      if @is_current {
        <span class="badge">"Current"</span>
        <button class="small end" on.click={on.open()}><Icon name={icons.pencil}/>"Edit"</button>
        <button class="small" on.click={on.sign()}>
          <Icon name={icons.signature}/>"Sign off…"
        </button>
        <button class="small" on.click={ask_to_take_back(release)}>
          <Icon name={icons.undo_2}/>"Take back…"
        </button>
      }
    </div>
    // An older release can't be described by today's requirements.
    if @is_current {
      <p class="muted ticked">
        if @ticked.size == store.library.requirements.size {
          "Every requirement is ticked to retest."
        } else if @ticked.is_empty() {
          "No requirement is ticked to retest."
        } else {
          "Ticked to retest: {@ticked.map(id => id.code()).join(", ")}."
        }
      </p>
    }
    if not store.reports.any(report => report.release == release.id) {
      <p class="muted">"Not signed off."</p>
    }
    for report in store.reports if report.release == release.id key report.id {
      <a class="row quiet-link signed-report" href="/releases/reports/{report.id}">
        <Icon name={icons.file_text}/>
        <b>"Report: {report_words.proven(report)}"</b>
        <small class="muted end">"{report.signer}, {locale.date_time(report.at)}"</small>
      </a>
    }
  </article>
}
