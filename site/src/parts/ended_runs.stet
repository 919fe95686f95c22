// Says which of this tab's runs ended without a result, and shows their notes to be copied.
import ../running

pub view EndedRuns() {
  if running.ended.is_empty() { return }
  <div class="alert warning stack ended" role="alert">
    for at, ended in running.ended key at {
      attempt = ended.attempt
      <div>
        <p>"{ended.cause.words}, so the run of “{attempt.title}” wasn't recorded."</p>
        <small>"{attempt.variation.code()} {attempt.label}"</small>
        if not attempt.note.is_blank() { <blockquote>{attempt.note}</blockquote> }
      </div>
    }
    <div><button class="small" on.click={running.dismiss_ended()}>"Dismiss"</button></div>
  </div>
}
