import ./fixtures { all_passing, run_of, shop, shop_expecting, variation }
import ./ids { CaseId }

test "a run goes stale when an expected result is added, changed or removed" {
  (was, now) = (each("", "It opens"), each("", "It opens", "It opens."))
  run = run_of(shop_expecting(was), variation(1, 1))
  expect run.is_stale(shop_expecting(now)) == (was != now)
}

test "each run in the history says whether it counts, and if not, why" {
  var library = shop_expecting("It opens")
  library.delete_case(CaseId(2))
  runs = all_passing() + [run_of(library, variation(3, 1), number: 2)]
  expect runs.map(run => run.standing(library, latest_runs(runs), none))
    == [:stale, :stale, :retired, :superseded, :counts]
}
