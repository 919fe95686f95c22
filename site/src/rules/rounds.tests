import ./fixtures { all_passing, group, release, run_of, shop, shop_expecting, variation }
import ./ids { CaseId, GroupId }
import ./variations { Status, survey }

const pass = Verdict { id: "a", outcome: :passed, tester: "Ann", at: Moment.epoch() }

fn whole_round() -> Round { Round.of(survey(shop(), all_passing(), none), all_passing()) }

test "only a run since the gathering is done, and only while its wording lasts" {
  var library = shop()
  runs = all_passing() + [run_of(library, variation(1, 2), number: 2)]
  expect survey(library, runs, none).map(it => whole_round().is_done(it))
    == [false, true, false, false]
  library.change_group(GroupId(1), group("Sign in", ["Knock"]))
  expect not survey(library, runs, none).any(it => whole_round().is_done(it))
}

test "a variation has to be run again if only an expected result changes after its turn" {
  runs = [run_of(shop_expecting("It opens"), variation(1, 1), number: 2)]
  expect whole_round().is_done(survey(shop_expecting("It opens"), runs, none)[0])
  expect not whole_round().is_done(survey(shop_expecting(each("", "It shuts")), runs, none)[0])
}

test "the next turn skips what's done or deleted, and goes round" {
  var library = shop()
  library.delete_case(CaseId(2))
  round = whole_round()
  members = round.members(survey(library, [run_of(library, variation(1, 1), number: 2)], none))
  expect round.next_after(variation(1, 2), members) == variation(3, 1)
  expect round.next_after(variation(3, 1), members) == variation(1, 2)
  expect round.next_after(variation(1, 2), members[..2]) is none
}

test "an attempt that was overtaken by an edit is stale as soon as it's recorded" {
  var library = shop()
  attempt = Attempt.begin(library, variation(1, 1), none)
  library.change_group(GroupId(1), group("Sign in", ["Knock"]))
  expect attempt?.finish(pass, library)?.is_stale(library) == true
}

test "an attempt has no result in a library that has replaced its own" {
  attempt = Attempt.begin(shop(), variation(1, 1), none) else panic("the shop has it")
  expect attempt.finish(pass, shop().with_identity("new")) is none
}

test "an overtaken run hides no result, and doesn't revive an old pass if its wording comes back" {
  (id, reworded) = (variation(1, 1), shop_expecting("It opens"))
  attempt = Attempt.begin(shop(), id, none) else panic("the shop has it")
  (outcome, status) = each((Outcome.passed, Status.passed), (Outcome.failed(1), Status.failed))
  runs = all_passing() + [run_of(reworded, id, outcome: outcome, number: 2)]
  verdict = Verdict { ..pass, outcome: each(Outcome.passed, Outcome.failed(1)) }
  late = attempt.finish(verdict, reworded, earlier: runs) else panic("it's the same library")
  expect survey(reworded, runs + [late], none)[0].status() == status
  expect survey(shop(), runs + [late], none)[0].status() == :stale
}

test "a run is overtaken by any result of its variation from a later release, and by no other" {
  id = variation(1, 1)
  releases: List<ReleaseId?> = [none, ReleaseId(1), ReleaseId(2)]
  (mine, theirs, row) = (each(0..3), each(0..3), each(1, 2))
  attempt = Attempt.begin(shop(), id, releases[mine]) else panic("the shop has it")
  other = Run {
    ..run_of(shop_expecting(each("", "It opens")), variation(1, row)),
    release: releases[theirs],
    was_overtaken: each(false, true),
  }

  run = attempt.finish(pass, shop(), earlier: [other]) else panic("it's the same library")
  expect run.release == releases[mine] and run.was_overtaken == (row == 1 and theirs > mine)
}

test "an attempt whose release was taken back only has a result if no release is left" {
  gone = Release { ..release(2, "2.1"), is_taken_back: true }
  attempt = Attempt.begin(shop(), variation(1, 1), gone.id) else panic("the shop has it")
  other = release(each(1, 3), "2.1")
  expect attempt.finish(pass, shop(), all_releases: [gone, other]) is none
  expect attempt.finish(pass, shop(), all_releases: [gone]) is some(run) and run.release is none
}
