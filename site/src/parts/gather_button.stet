import icons { Icon }
import ../rules/variations { Variation, needing_a_run }
import ../running

// Gathers those of `among` that need running. It's only drawn if there are any. `purpose` tells
// several of these apart for a screen reader.
pub view GatherButton(among: [Variation], purpose: Str = "", ...button) {
  live due = needing_a_run(among)

  if not @due.is_empty() {
    <button type="button" on.click={running.gather(@due)} ...>
      <Icon name={icons.list_restart}/>"Gather {@due.size} to run"
      if not purpose.is_empty() { <span class="sr-only">" {purpose}"</span> }
    </button>
  }
}
