stet 56 sha384:658c0ceddce032c2ec93ad0d6c2df790ca35b82e3f3ce2910de0543e517042ed50e513aa28f6096ac7d51be6bb79e9c1

// The sites that the page may load from or send to. It checks each address against this as it runs (stet doc NEEDS, Pages).
limits site
  may connect to self

  // Recorded results, releases and reports can only be reached through the ledger.
  only site/src/ledger may use storage.records, Storage.set_file

  // It offers only these, so that a new way to change results can't go round the claims in app.stet.
  nobody may use site/src/ledger.stet except site/src/ledger.add, site/src/ledger.add_report, site/src/ledger.save_release, site/src/ledger.load, site/src/ledger.erase_all, site/src/ledger.find, site/src/ledger.runs, site/src/ledger.releases, site/src/ledger.reports, site/src/ledger.is_loading, site/src/ledger.is_empty, site/src/ledger.is_damaged, site/src/ledger.has_failed, site/src/ledger.has_failed_load, site/src/ledger.has_unsaved_report

  // The library is only saved by these, which keep it in step with its results.
  only site/src/edits may use site/src/shelf.change
  only site/src/opening may use site/src/shelf.replace_with

ui site/
