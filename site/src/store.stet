// What the page keeps in the browser. Every change goes through this file.
import storage
import ./rules/backup { Backup }
import ./rules/library { Library }
import ./rules/runs { Run, oldest_first }
import ./rules/sample
import ./rules/variations { survey }

live saved_library = storage.slot("library", Library(), area: :unsent)

// Runs pile up without limit, and two tabs may record at once, so each is a record of its own.
live saved_runs = storage.records<Run>("runs")

pub live is_loading = @saved_runs.is_loading
pub live library = @saved_library.value
pub live runs = oldest_first(@saved_runs.all.values())
pub live variations = survey(@library, @runs)

task offer_sample_at_first_visit {
  run while not @is_loading

  is_first_visit = @saved_library.found is none and not @saved_library.is_unreadable
  if is_first_visit and @runs.is_empty() { replace_everything(sample.bookshop(Clock.now())) }
}

fn replace_everything(contents: Backup) {
  @saved_library.set(contents.library)
  for id in @saved_runs.all.keys() { @saved_runs.remove(id) }
  for run in contents.runs { @saved_runs.set(run.id, run) }
}
