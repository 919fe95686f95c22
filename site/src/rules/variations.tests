import ./fixtures { all_passing, group, row, run_of, shop, variation }
import ./ids { GroupId, RowId }
import ./runs { oldest_first }

const sign_in = GroupId(1)
const paying = RequirementId(1)

fn statuses(library: Library, runs: [Run]) -> List<Status> {
  survey(library, runs).map(found => found.status())
}

test "rewording a group makes its users stale, until the wording is put back" {
  var library = shop()
  library.change_group(sign_in, group("Sign in", ["Open it", `Enter {user}`]))
  expect statuses(library, all_passing()) == [:stale, :stale, :stale, :passed]
  library.change_group(sign_in, group("Log in", ["Open", `Enter {user}`]))
  expect statuses(library, all_passing()) == [:passed, :passed, :passed, :passed]
}

test "a group's edit spares the variations whose wording comes out the same" {
  var library = shop()
  library.change_group(sign_in, group("Sign in", ["Open", "Enter Bo"]))
  expect statuses(library, all_passing()) == [:stale, :passed, :passed, :passed]
}

test "a changed value makes only its own row stale, and only if a step uses it" {
  var library = shop()
  var case = copy library.cases[CaseId(1)]
  case.rows[RowId(1)] = row([("user", "Ann"), ("unused", "x")])
  case.rows[RowId(2)] = row([("user", "Cy")])
  library.change_case(CaseId(1), case)
  expect statuses(library, all_passing()) == [:passed, :stale, :passed, :passed]
}

test "the latest run counts, whatever the clock said, and a failure wins a tie" {
  id = variation(3, 1)
  early_pass = Run { ..run_of(shop(), id, number: 1), at: Moment.epoch() + 9000h }
  failure = run_of(shop(), id, outcome: :failed(1), number: 2)
  for runs in [[failure, early_pass], [failure, run_of(shop(), id, number: 2)]] {
    expect statuses(shop(), oldest_first(runs)) == [:not_run, :not_run, :not_run, :failed]
  }
}

test "a requirement is proven only while all of its variations pass" {
  var library = shop()
  expect proof_of(paying, survey(library, all_passing())) == :proven
  expect proof_of(RequirementId(2), survey(library, all_passing())) == :uncovered
  expect proof_of(paying, survey(library, all_passing()[1..])) == :untested
  library.change_group(sign_in, group("Sign in", ["Knock"]))
  expect proof_of(paying, survey(library, all_passing()[1..])) == :stale
  failure = run_of(library, variation(3, 1), outcome: :failed(1))
  expect proof_of(paying, survey(library, all_passing() + [failure])) == :failing
}
