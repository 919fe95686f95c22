import ./fixtures { own, run_of, shop, variation }

test "a backup is refused if its runs can't be told apart" {
  run = run_of(shop(), variation(1, 1))
  expect Backup.read(json.encode(Backup { library: shop(), runs: [run] })) is not none
  expect Backup.read(json.encode(Backup { library: shop(), runs: [run, run] })) is none
  expect Backup.read(json.encode(Backup { library: shop(), runs: [Run { ..run, id: "" }] })) is none
}

test "a backup is refused if a case has no steps, no rows or a row id that's still free" {
  for case in [Case("Look", []), Case("Look", [own("Look")], rows: [])] {
    var library = shop()
    _ = library.add_case(case)
    expect Backup.read(json.encode(Backup { library, runs: [] })) is none
  }

  whole = json.encode(Backup { library: shop(), runs: [] })
  expect Backup.read(whole) is not none
  expect Backup.read(whole.replace(`"next_row":3`, `"next_row":2`)) is none
}

test "a backup is refused if nothing could be numbered after one of its runs" {
  (run, last) = (run_of(shop(), variation(1, 1)), Int.max_value())
  for odd in [
    Run { ..run, number: last },
    Run { ..run, variation: variation(last, 1) },
    Run { ..run, variation: variation(1, last) },
  ] {
    expect Backup.read(json.encode(Backup { library: shop(), runs: [odd] })) is none
  }
}
