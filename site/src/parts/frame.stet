// The navigation round every screen.
import icons { Icon }
import router
import widgets/dialog
import widgets/toasts
import widgets/tooltips
import ../health
import ../opening
import ../running
import ./data_dialog { DataDialog }
import ./unreadable { UnreadableLibraries }

pub view Frame(children: view()) {
  var shows_data = false

  <div class="shell side">
    <header>
      <a class="brand" href="/"><Icon name={icons.badge_check}/>"Stillgreen"</a>
      <nav>
        <NavLink section=""><Icon name={icons.shield_check}/>"Requirements"</NavLink>
        <NavLink section="cases"><Icon name={icons.list_checks}/>"Cases"</NavLink>
        <NavLink section="groups"><Icon name={icons.blocks}/>"Shared steps"</NavLink>
        <NavLink section="run">
          <Icon name={icons.play}/>"Run"
          if not running.waiting.is_empty() {
            <span class="badge wide-only">"{running.waiting.size} left"</span>
          }
        </NavLink>
        <NavLink section="results"><Icon name={icons.scroll_text}/>"Results"</NavLink>
        <NavLink section="releases"><Icon name={icons.tag}/>"Releases"</NavLink>
      </nav>
      <div>
        <button class="ghost" on.click={@shows_data = true}>
          <Icon name={icons.hard_drive}/>"Your data"
        </button>
      </div>
    </header>
    <main class="flow">
      <UnreadableLibraries/>
      for gap in health.gaps { <p class="alert danger" role="alert">{gap.warning}</p> }
      if health.is_unsaved {
        <p class="alert danger" role="alert">
          "This browser wouldn't save your latest changes. Download them from Your data before you close the tab."
          if health.has_unsaved_report { " A signed report is among them." }
        </p>
      }
      if opening.is_loading {
        <p class="muted" role="status">"Opening the library…"</p>
      } else {
        children()
      }
    </main>
    // Until all has been read, a download would be incomplete, and the question would miscount.
    if @shows_data and not opening.is_loading { <DataDialog on.close={@shows_data = false}/> }
    <dialog.ConfirmDialog/>
    <toasts.ToastList/>
    <tooltips.Tooltips/>
  </div>
}

view NavLink(section: Str, children: view()) {
  live is_current = (router.segments().first() else "") == section

  <a
    href={if section.is_empty() { "/" } else { "/{section}" }}
    aria-current={if @is_current { "page" }}
  >
    children()
  </a>
}

pub view Missing(what: Str) {
  <title>"Not found"</title>
  <div class="empty">
    <h1>"There's no such {what}"</h1>
    <p>"It may have been deleted."</p>
    <a class="button" href="/">"Go to the requirements"</a>
  </div>
}
