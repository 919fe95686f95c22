// Starts a release, changes it or takes it back.
import ./edits
import ./ledger
import ./rules/ids { ReleaseId, RequirementId }
import ./rules/releases { Objection, Obstacle, Release }
import ./shelf
import ./store

pub fn start(name: Str, unticked: [RequirementId]) fails Objection {
  started =
    releases.start(store.releases_with_taken_back, store.library, name, unticked, Clock.now())
  ledger.save_release(store.library.with_untick_origins(started))
  edits.end_undo()
}

pub fn change(id: ReleaseId, name: Str, unticked: [RequirementId]) fails Objection {
  changed = releases.change(store.releases, id, name, unticked)
  ledger.save_release(store.library.with_untick_origins(changed))
  edits.end_undo()
}

// This changes nothing, so it can be tried before asking.
pub fn as_taken_back(asked: Release) -> Release fails Obstacle {
  releases.take_back(asked, store.releases, store.tested_release_ids, store.signed_release_ids)
}

// `identity` is that of the library in which the question was asked.
pub fn take_back(identity: Str, asked: Release) fails Obstacle {
  shelf.read_again()
  if store.library.has_replaced(identity) { fail Obstacle.replaced }
  ledger.save_release(as_taken_back(asked))
  edits.end_undo()
}
