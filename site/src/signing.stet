// Signs the current release off.
import page
import ./edits
import ./health
import ./ledger
import ./rules/reports { Signature, SigningRefusal, sign }
import ./shelf
import ./store

// Fails unless this tab has all of the newest library, and it's the one that the signer looked at.
pub fn check_signable(identity: Str) fails SigningRefusal {
  // Another tab may have reworded something just now.
  shelf.read_again()
  if store.library.is_stand_in() and not shelf.unreadable.is_empty() {
    fail SigningRefusal.stand_in
  }

  if store.library.has_replaced(identity) { fail SigningRefusal.not_current }
  if shelf.is_outdated() { fail SigningRefusal.outdated }
  if not health.gaps.is_empty() { fail SigningRefusal.incomplete }
}

// Returns the report's id. `identity` is that of the library that the signer was looking at.
pub fn sign_off(identity: Str, signature: Signature) -> Text fails SigningRefusal {
  check_signable(identity)
  number = (store.reports.first()?.number else 0) + 1
  signed = sign(signature, store.library, store.variations, store.releases, page.uuid(), number)
  ledger.add_report(signed)
  edits.end_undo()
  signed.id
}
