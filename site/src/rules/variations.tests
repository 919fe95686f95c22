import ./fixtures { all_passing, group, release, row, run_of, shop, variation }
import ./ids { GroupId, RowId }
import ./runs { Outcome, oldest_first }

const sign_in = GroupId(1)
const paying = RequirementId(1)

fn statuses(library: Library, runs: [Run], current: Release? = none) -> List<Status> {
  survey(library, runs, current).map(found => found.status())
}

test "rewording a group makes its users stale, until the wording is put back" {
  var library = shop()
  library.change_group(sign_in, group("Sign in", ["Open it", `Enter {user}`]))
  expect statuses(library, all_passing()) == [:stale, :stale, :stale, :passed]
  library.change_group(sign_in, group("Log in", ["Open", `Enter {user}`]))
  expect statuses(library, all_passing()) == [:passed, :passed, :passed, :passed]
}

test "a group's edit spares the variations whose wording comes out the same" {
  var library = shop()
  library.change_group(sign_in, group("Sign in", ["Open", "Enter Bo"]))
  expect statuses(library, all_passing()) == [:stale, :passed, :passed, :passed]
}

test "a changed value makes only its own row stale, and only if a step uses it" {
  var library = shop()
  var case = copy library.cases[CaseId(1)]
  case.put_row(RowId(1), row([("user", "Ann"), ("unused", "x")]))
  case.put_row(RowId(2), row([("user", "Cy")]))
  library.change_case(CaseId(1), case)
  expect statuses(library, all_passing()) == [:passed, :stale, :passed, :passed]
}

test "the latest run counts, whatever the clock said, and a failure wins a tie" {
  id = variation(3, 1)
  early_pass = Run { ..run_of(shop(), id, number: 1), at: Moment.epoch() + 9000h }
  failure = run_of(shop(), id, outcome: :failed(1), number: 2)
  for runs in [[failure, early_pass], [failure, run_of(shop(), id, number: 2)]] {
    expect statuses(shop(), oldest_first(runs)) == [:not_run, :not_run, :not_run, :failed]
  }
}

test "a requirement is proven only while all of its variations pass" {
  var library = shop()
  expect proof_of(paying, survey(library, all_passing(), none)) == :proven
  expect proof_of(RequirementId(2), survey(library, all_passing(), none)) == :uncovered
  expect proof_of(paying, survey(library, all_passing()[1..], none)) == :untested
  library.change_group(sign_in, group("Sign in", ["Knock"]))
  expect proof_of(paying, survey(library, all_passing()[1..], none)) == :stale
  failure = run_of(library, variation(3, 1), outcome: :failed(1))
  expect proof_of(paying, survey(library, all_passing() + [failure], none)) == :failing
}

test "a pass carries over only if its case covers requirements that exist, and none is ticked" {
  var library = shop()
  (ticked, unticked) = (release(1, "2.0", unticked: [2]), release(1, "2.0", unticked: [1]))
  expect statuses(library, all_passing(), current: ticked) == [:retest; 4]
  expect statuses(library, all_passing(), current: unticked) == [:passed, :passed, :retest, :passed]
  library.delete_requirement(paying)
  expect statuses(library, all_passing(), current: unticked) == [:retest; 4]
}

table Phrase | text: Str {
  general    | `Enter {user}`
  for_ann    | "Enter Ann"
  other      | "Knock"
}

table User | text: Str {
  ann      | "Ann"
  bo       | "Bo"
}

type Slot = Int where 0 <= it <= 1

type Event =
  | reword(Phrase)
  | set_user(Slot, User)
  | delete_group
  | run(Slot, has_passed: Bool)
  | start_release
  | tick(Bool)
  | delete_requirement

// The model follows TC-1's two rows, and knows only the one line of theirs that can change.
test "statuses agree with a plain model, through any edits, runs and releases" (
  events: List<Event>,
) {
  var library = shop(), recorded = List<Run>()
  var phrase = Phrase.general, users = [User.ann, User.bo]
  var last: List<(Text, Bool)?> = [none, none]
  var started = 0, is_ticked = true, is_deleted = false, ran_since_start = [false, false]
  for event in events {
    match event {
      :reword(next) => if library.groups.has(sign_in) {
        library.change_group(sign_in, group("Sign in", ["Open", next.text]))
        phrase = next
      }
      :set_user(slot, user) => {
        var case = copy library.cases[CaseId(1)]
        case.put_row(RowId(slot + 1), row([("user", user.text)]))
        library.change_case(CaseId(1), case)
        users[slot] = user
      }
      :delete_group => library.delete_group(sign_in)
      :run(slot, has_passed) => {
        outcome = if has_passed { Outcome.passed } else { :failed(1) }
        run = run_of(library, variation(1, slot + 1), outcome: outcome)
        recorded.push(Run { ..run, release: if started > 0 { ReleaseId(started) } else { none } })
        ran_since_start[slot] = true
        last[slot] = (phrase.text.replace(`{user}`, users[slot].text), has_passed)
      }
      :start_release => {
        started += 1
        ran_since_start = [false, false]
      }
      :tick(next) => is_ticked = next
      :delete_requirement => {
        library.delete_requirement(paying)
        is_deleted = true
      }
    }

    unticked: List<Int> = if is_ticked { [] } else { [1] }
    current: Release? = if started > 0 {
      release(started, "A release", unticked: unticked)
    } else {
      none
    }

    for index in 0..2 {
      expected: Status = match last[index] {
        none => :not_run
        some((line, _)) if line != phrase.text.replace(`{user}`, users[index].text) => :stale
        some((_, true))
          if started > 0 and not ran_since_start[index] and (is_ticked or is_deleted) => :retest
        some((_, was_pass)) => if was_pass { :passed } else { :failed }
      }

      expect statuses(library, recorded, current: current)[index] == expected
    }
  }
}
