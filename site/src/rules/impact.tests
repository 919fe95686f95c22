import ./fixtures { all_passing, group, release, shop, variation }
import ./ids { CaseId, GroupId }
import ./variations { survey }

fn shop_with_sign_in(instructions: [Str]) -> Library {
  var library = shop()
  library.change_group(GroupId(1), group("Sign in", instructions))
  library
}

test "only reworded variations are listed, and only a pass can be lost" {
  changed = rewordings(
    survey(shop(), all_passing()[..2], none),
    shop_with_sign_in(["Open", "Enter Ann"]),
    none,
  )
  expect changed.map(it => (it.id, it.loses_pass()))
    == [(variation(1, 2), true), (variation(2, 1), false)]
}

test "putting the wording back regains its passes" {
  changed = rewordings(survey(shop_with_sign_in(["Knock"]), all_passing()[..2], none), shop(), none)
  expect changed.map(it => it.regains_pass()) == [true, true, false]
}

test "a removed variation has no status afterward" {
  var library = shop()
  library.delete_case(CaseId(3))
  [removed] =
    rewordings(survey(shop(), all_passing(), none), library, none) else panic("one was removed")
  expect removed.status_after() is none and not removed.loses_pass()
}

test "a pass only comes back as one that counts if the edited case lets it carry over" {
  current = release(1, "2.0", unticked: [1])
  before = survey(shop_with_sign_in(["Knock"]), all_passing(), current)[..1]
  var edited = shop()
  expect rewordings(before, edited, current).map(it => it.status_after()) == [some(Status.passed)]
  var case = copy edited.cases[CaseId(1)]
  case.covers.push(RequirementId(2))
  edited.change_case(CaseId(1), case)
  expect rewordings(before, edited, current).map(it => (it.status_after(), it.regains_pass()))
    == [(some(Status.retest), false)]
}
