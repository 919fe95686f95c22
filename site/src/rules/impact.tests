import ./fixtures { all_passing, group, shop, variation }
import ./ids { CaseId, GroupId }
import ./variations { survey }

fn shop_with_sign_in(instructions: [Str]) -> Library {
  var library = shop()
  library.change_group(GroupId(1), group("Sign in", instructions))
  library
}

test "only reworded variations are listed, and only a pass can be lost" {
  changed = rewordings(survey(shop(), all_passing()[..2]), shop_with_sign_in(["Open", "Enter Ann"]))
  expect changed.map(it => (it.id, it.loses_pass()))
    == [(variation(1, 2), true), (variation(2, 1), false)]
}

test "putting the wording back regains its passes" {
  changed = rewordings(survey(shop_with_sign_in(["Knock"]), all_passing()[..2]), shop())
  expect changed.map(it => it.regains_pass()) == [true, true, false]
}

test "a removed variation has no status afterward" {
  var library = shop()
  library.delete_case(CaseId(3))
  [removed] = rewordings(survey(shop(), all_passing()), library) else panic("one was removed")
  expect removed.status_after() is none and not removed.loses_pass()
}
