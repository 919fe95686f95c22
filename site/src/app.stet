import browser
import calls { CallError }
import widgets/dialog
import ./health
import ./ledger
import ./opening
import ./parts/frame { Frame, Missing }
import ./releasing
import ./rules/reports { sign }
import ./rules/rounds { Attempt }
import ./running
import ./screens/case_detail
import ./screens/case_editor
import ./screens/cases
import ./screens/group_editor
import ./screens/groups
import ./screens/releases
import ./screens/report
import ./screens/requirements
import ./screens/results
import ./screens/run
import ./shelf
import ./signing

// Only replacing everything erases a result, a release or a report, and that asks first.
claim never uses ledger.erase_all except [opening.replace_everything]
claim before opening.replace_everything(_) { dialog.confirm returned true }

// A result is only added by finishing an attempt, and is saved just as that made it.
claim never uses ledger.add except [running.finish]

claim before ledger.add(added) {
  any Attempt.finish returned made { made == added }
}

// A release is only saved by starting it, changing it or taking it back, or with a whole library.
claim never uses ledger.save_release except [
  releasing.start,
  releasing.change,
  releasing.take_back,
  ledger.load,
]

// It's only taken back after a yes to a question that named it.
claim before releasing.take_back(_, asked) {
  dialog.confirm(title: "Take back {asked.name}?") returned true
}

// A report is only added by signing off, and is saved just as that made it.
claim never uses ledger.add_report except [signing.sign_off]

claim before ledger.add_report(added) {
  any sign returned made { made == added }
}

// None is signed without checking that the library is up to date and complete.
claim before ledger.add_report(_) { signing.check_signable returned _ }

// Any others come with a whole library, on a first visit or in place of everything.
claim never uses ledger.load except [opening.open, opening.replace_everything]

// A library that can't be read is only discarded after asking.
claim before shelf.discard(_) { dialog.confirm returned true }

task ask_before_closing {
  window.on_beforeunload(event => if health.is_unsaved or running.has_note {
    event.prevent_default()
  })
}

view NotFound(_error: CallError) at else in Frame { <Missing what="page"/> }
