import ./fixtures { run_of, shop, variation }
import ./runs { next_number }

fn numbered(number: Int, id: Str, identity: Str) -> Run {
  Run { ..run_of(shop(), variation(1, 1), number: number), id, library_identity: identity }
}

// Each result of the file has a number, and was either kept or left as the old library had it.
test "a manifest is met just if every result was kept" (results: List<(u8, Bool)>, added: u8) {
  var file = Backup { library: shop().with_identity("new"), runs: [] }, found = List<Run>()
  for at, (number, is_kept) in results {
    file.runs.push(numbered(number, "{at}", "new"))
    found.push(numbered(number, "{at}", if is_kept { "new" } else { "old" }))
  }

  first = next_number(found.filter(run => run.library_identity == "new"))
  for at in 0..Int(added) { found.push(numbered(first + at, "added-{at}", "new")) }
  expect Manifest.of(file).is_met_by(found, [], []) == results.all(((_, is_kept)) => is_kept)
}
