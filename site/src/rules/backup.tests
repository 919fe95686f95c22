import ./case_draft { CaseDraft }
import ./fixtures { all_passing, group, own, release, run_of, shop, variation }
import ./library { Requirement }
import ./reports { Signature, sign }

test "a backup is refused if its runs can't be told apart" {
  run = run_of(shop(), variation(1, 1))
  expect Backup.read(json.encode(Backup { library: shop(), runs: [run] })) is not none
  expect Backup.read(json.encode(Backup { library: shop(), runs: [run, run] })) is none
  expect Backup.read(json.encode(Backup { library: shop(), runs: [Run { ..run, id: "" }] })) is none
}

test "a backup is refused if a case has no steps, no rows or a row id that's still free" {
  for case in [Case("Look", []), Case("Look", [own("Look")], rows: [])] {
    var library = shop()
    _ = library.add_case(case)
    expect Backup.read(json.encode(Backup { library, runs: [] })) is none
  }

  whole = json.encode(Backup { library: shop(), runs: [] })
  expect Backup.read(whole) is not none
  expect Backup.read(whole.replace(`"next_row":3`, `"next_row":2`)) is none
}

test "a backup is refused if nothing could be numbered after one of its runs" {
  (run, last) = (run_of(shop(), variation(1, 1)), Int.max_value())
  for odd in [
    Run { ..run, number: last },
    Run { ..run, variation: variation(last, 1) },
    Run { ..run, variation: variation(1, last) },
  ] {
    expect Backup.read(json.encode(Backup { library: shop(), runs: [odd] })) is none
  }
}

test "a backup is refused if its releases can't be told apart, or nothing could follow them" {
  (whole, last) = (release(1, "2.0"), Int.max_value())
  for (second, opens) in [
    (release(2, "2.1", unticked: [9]), true),
    (release(1, "2.1"), false),
    (release(2, " "), false),
    (release(last, "2.1"), false),
    (release(2, "2.1", unticked: [last]), false),
  ] {
    text = json.encode(Backup { library: shop(), runs: [], releases: [whole, second] })
    expect (Backup.read(text) is not none) == opens
  }
}

test "a backup is refused if its reports can't be told apart, followed or placed in a release" {
  current = release(1, "2.0")
  signature = Signature { release: current.id, signer: "Ann", comment: "Soon", at: Moment.epoch() }
  first = sign(signature, shop(), [], [current], "a", 1)
  for (id, number, kept, opens) in [
    ("b", 2, current, true),
    ("a", 2, current, false),
    ("b/c", 2, current, false),
    ("b", Int.max_value(), current, false),
    ("b", 2, release(2, "2.0"), false),
  ] {
    reports: List<Report> = [first, sign(signature, shop(), [], [current], id, number)]
    text = json.encode(Backup { library: shop(), runs: [], releases: [kept], reports })
    expect (Backup.read(text) is not none) == opens
  }
}

// Every way to put an extreme in place of one of a file's numbers, or to empty one of its flat
// lists.
fn odd_copies(text: Str) -> List<Text> {
  var copies = List<Text>()
  for at, byte in text.bytes {
    (before, after) = (text.bytes[..at], text.bytes[at + 1..])
    if byte.is_digit() {
      for number in [Int.min_value(), 0, Int.max_value() - 1, Int.max_value()] {
        copies.push(concat([before, "{number}", after]).utf8_lossy())
      }
    } else if byte == '[' and after.cut(']').1 is some(rest) {
      copies.push(concat([before, "[]", rest]).utf8_lossy())
    }
  }

  copies
}

test "any file that opens can be added to, downloaded and opened again" {
  set_time_limit(120s)
  opened = odd_copies(json.encode(Backup { library: shop(), runs: all_passing()[..1] }))
    .filter_map(text => Backup.read(text))
  expect opened.size > 10
  for backup in opened {
    var library = copy backup.library
    library.reserve(backup.runs.map(run => run.variation))
    _ = library.add_requirement(Requirement { title: "New" })
    _ = library.add_group(group("New", ["Look"]))
    for id, case in backup.library.cases {
      var draft = CaseDraft(case)
      _ = draft.add_row()
      draft.save_over(id, edit library)
    }

    for id, _ in backup.library.groups {
      draft = CaseDraft(Case("New", [:shared(id)]))
      if draft.problem(library.groups) is none { _ = library.add_case(draft.case()) }
    }

    edited = Backup { library, runs: backup.runs }
    expect Backup.read(json.encode(edited)) == edited
  }
}
