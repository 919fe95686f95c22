import ./fixtures { all_passing, release, run_of, shop, shop_expecting, variation }
import ./variations { survey }

fn signed(
  library: Library,
  runs: [Run],
  releases: [Release],
  signer: Str = "Ann",
  comment: Str = "Ship it",
) -> Report {
  signature = Signature { release: ReleaseId(2), signer, comment, at: Moment.epoch() }
  sign(signature, library, survey(library, runs, current_of(releases)), releases, "a", 1)
}

fn on_release(id: Int, runs: [Run]) -> List<Run> {
  runs.map(run => Run { ..run, release: ReleaseId(id) })
}

test "a comment is needed for a requirement with no cases, or a variation that covers nothing" {
  var library = shop()
  (releases, runs) = ([release(2, "2.0")], on_release(2, all_passing()))
  expect signed(library, runs, releases, comment: " ") fails SigningRefusal.no_comment
  library.delete_requirement(RequirementId(2))
  expect signed(library, runs, releases, comment: " ").comment == ""
  expect signed(library, runs, releases, signer: " ") fails SigningRefusal.no_signer
  without_loose = runs.filter(run => run.variation != variation(2, 1))
  expect signed(library, without_loose, releases, comment: "") fails SigningRefusal.no_comment
}

test "only the current release can be signed off" {
  expect signed(shop(), [], []) fails SigningRefusal.not_current
  expect signed(shop(), [], [release(2, "2.0"), release(3, "2.1")]) fails SigningRefusal.not_current
}

test "only a pass that counts is said to carry over, and a stale result keeps its own steps" {
  (library, releases) =
    (shop_expecting("It opens"), [release(1, "1.0"), release(2, "2.0", unticked: [1])])
  runs = on_release(1, all_passing() + [run_of(library, variation(2, 1))])
    + on_release(2, [run_of(library, variation(1, 2))])
  report = signed(library, runs, releases)
  expect report.variations.map(it => it.status) == [:stale, :passed, :retest, :passed]
  expect report.variations
      .filter_map(it => it.latest)
      .map(it => (it.release_name else "", it.is_carried_over))
    == [("1.0", false), ("2.0", false), ("1.0", false), ("1.0", true)]
  expect report.variations[0].latest?.steps == shop().wording(variation(1, 1))
}

// Each section's requirement, and then its variations.
fn outline(report: Report) -> List<Text> {
  report.sections().map(section => {
    "{section.requirement?.id.code() else "none"}: {section.variations.map(it => it.id.code()).join(" ")}"
  })
}

test "what isn't proven comes first, among the requirements and within each" {
  (releases, runs) = ([release(2, "2.0")], on_release(2, all_passing()))
  expect outline(signed(shop(), runs, releases))
    == ["R-2: ", "R-1: TC-1.1 TC-1.2 TC-3.1", "none: TC-2.1"]
  expect outline(signed(shop(), runs[..2] + runs[3..], releases))
    == ["R-2: ", "none: TC-2.1", "R-1: TC-1.1 TC-1.2 TC-3.1"]
  expect outline(signed(shop(), runs[..3], releases))
    == ["R-1: TC-3.1 TC-1.1 TC-1.2", "R-2: ", "none: TC-2.1"]
}

test "a variation whose requirement has been deleted covers nothing" {
  var library = shop()
  library.delete_requirement(RequirementId(1))
  expect outline(signed(library, [], [release(2, "2.0")]))
    == ["R-2: ", "none: TC-1.1 TC-1.2 TC-2.1 TC-3.1"]
}
