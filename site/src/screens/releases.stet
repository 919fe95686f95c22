// The releases, newest first.
import icons { Icon }
import ../parts/frame { Frame }
import ../parts/release_dialog { ReleaseDialog }
import ../rules/releases { Release }
import ../store

view Releases() at "/releases" in Frame {
  var is_starting = false

  // The dialog isn't in the card, which goes if another tab replaces everything.
  var editing: Release? = none

  <title>"Releases · Stillgreen"</title>
  <header>
    <hgroup>
      <h1>"Releases"</h1>
      <p>"Each one asks for fresh passes of the requirements that you tick."</p>
    </hgroup>
    <button class="primary" on.click={@is_starting = true}>
      <Icon name={icons.plus}/>"Start a release"
    </button>
  </header>
  if @is_starting { <ReleaseDialog on.close={@is_starting = false}/> }
  if @editing is some(edited) {
    <ReleaseDialog key={edited.id} release={edited} on.close={@editing = none}/>
  }
  if store.releases.is_empty() {
    <p class="empty">"There are no releases yet. Start one when there's a new version to test."</p>
  }
  for release in store.releases {
    <ReleaseCard release={release} on.open={@editing = release}/>
  }
}

view ReleaseCard(release: Release, on.open) {
  live is_current = store.current_release?.id == release.id
  live ticked = store.library.requirements.keys().filter(id => release.is_ticked(id))

  <article class="panel release">
    <div class="row">
      <h2>{release.name}</h2>
      if @is_current {
        <span class="badge">"Current"</span>
        <button class="small end" on.click={on.open()}><Icon name={icons.pencil}/>"Edit"</button>
      }
    </div>
    // An older release can't be described by today's requirements.
    if @is_current {
      <p class="muted ticked">
        if @ticked.size == store.library.requirements.size {
          "Every requirement is ticked to retest."
        } else if @ticked.is_empty() {
          "No requirement is ticked to retest."
        } else {
          "Ticked to retest: {@ticked.map(id => id.code()).join(", ")}."
        }
      </p>
    }
  </article>
}
