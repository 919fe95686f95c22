// The recorded results. No other file can reach them (package.stet), and the claims in app.stet say
// when the functions that change them may be called.
import storage
import ./rules/runs { Run }

// Runs pile up without limit, and two tabs may record at once, so each is a record of its own.
live saved = storage.records<Run>("runs")

pub live runs = @saved.all.values()
pub live is_loading = @saved.is_loading
pub live is_empty = @saved.all.is_empty() and @saved.unreadable.is_empty()
pub live is_damaged = @saved.is_unavailable or not @saved.unreadable.is_empty()
pub live has_failed = @saved.has_failed

pub fn find(id: Str) -> Run? {
  claim never uses Storage.set_file

  @saved.all.get(id)
}

pub fn add(run: Run) { save_new(run) }

pub fn load(all: [Run]) {
  for run in all { save_new(run) }
}

pub fn erase_all() {
  for id in @saved.all.keys() + @saved.unreadable { @saved.remove(id) }
}

fn save_new(run: Run) {
  if @saved.all.has(run.id) { panic("a result is never saved over another") }
  @saved.set(run.id, run)
}
