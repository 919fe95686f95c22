import ./backup { Backup }
import ./cases { Row }
import ./fixtures { all_passing, release, run_of, shop, variation }

test "of the three questions about an identity, only what's unnamed or a stand-in gets mixed answers" {
  for (own, asked, is_exactly, has_replaced, owns) in [
    ("a", "a", true, false, true),
    ("a", "b", false, true, false),
    ("a", "", false, true, true),
    ("", "", true, false, true),
    ("", "a", false, true, true),
    ("stand-in-a", "", false, false, true),
    ("stand-in-a", "stand-in-b", false, true, true),
  ] {
    library = shop().with_identity(own)
    expect (library.is_exactly(asked), library.has_replaced(asked), library.owns(asked))
      == (is_exactly, has_replaced, owns)
  }
}

test "an old library with no identity is a stand-in, but isn't taken for an unedited one" {
  expect shop().is_stand_in() and not shop().is_unedited_stand_in()
  named = Library.named_stand_in("a")
  expect named.is_stand_in() and not named.is_unedited_stand_in()
}

test "what an edit adds has this library as its origin, and what Undo brings back keeps its own" {
  opened = shop().with_identity("first").with_identity("second")
  var library = copy opened, paying = copy shop().cases[CaseId(1)]
  paying.add_row(Row {})
  library.change_case(CaseId(1), paying)
  _ = library.add_case(paying)
  _ = library.add_requirement(Requirement { title: "New" })
  library.note_origins(opened)
  edited = copy library
  library.delete_case(CaseId(1))
  library.delete_requirement(RequirementId(1))
  var undone = library.undone_to(edited)
  undone.note_origins(library)
  reopened = undone.with_identity("third")
  expect [variation(1, 2), variation(1, 3), variation(4, 1)].map(
    id => reopened.variation_origin(id)
  ) == ["first", "second", "second"]
  expect [1, 3].map(id => reopened.requirement_origin(RequirementId(id))) == ["first", "second"]
}

test "a release that outlasts its library isn't shown in the next" {
  saved = [Release { ..release(1, "2.0"), library_identity: "old" }]
  expect shop().with_identity("new").own_releases(saved) == []
  expect shop().with_identity(each("old", "")).own_releases(saved) == saved
}

// The shop as the library "lost", with a pass of TC-1.1 by an earlier version, which gave no
// origins.
fn lost_shop() -> Backup {
  Backup { library: shop(), runs: [run_of(shop(), variation(1, 1), number: 5)] }.with_identity(
    "lost"
  )
}

test "a result with no origin is retired if it names another library, or an old stand-in's none" {
  for (identity, number, is_kept) in [
    ("lost", 6, true), ("other", 4, false), ("", 4, true), ("", 6, false),
  ] {
    var file = lost_shop()
    run = Run { ..run_of(shop(), variation(3, 1), number: number), library_identity: identity }
    file.runs.push(run)
    expect file.settled().runs.map(it => it.variation)
      == [variation(1, 1), variation(if is_kept { 3 } else { 4 }, 1)]
  }
}

test "an untick with no origin is dropped if its release names another library, or none" {
  for (identity, is_kept) in [("lost", true), ("other", false), ("", false)] {
    var file = lost_shop()
    file.releases.push(Release { ..release(1, "2.0", unticked: [2]), library_identity: identity })
    expect file.settled().releases[0].is_ticked(RequirementId(2)) != is_kept
  }
}

test "a file that names no library keeps all that it has, however often it's opened" {
  var file = Backup { library: shop(), runs: all_passing(), releases: [release(1, "2.0", [2])] }
  if each(true, false) { file.library = shop().with_identity("by hand") }
  for identity in ["first", "second", "third"] {
    file = file.settled().with_identity(identity)
    expect file.runs.map(run => run.variation) == all_passing().map(run => run.variation)
    expect file.releases[0].unticked == [RequirementId(2)]
  }
}

test "what was recorded in a copy counts for the original, if both have that variation" {
  original = lost_shop()
  var copied = original.settled().with_identity("copy")
  run = Run { ..run_of(shop(), variation(3, 1), :failed(1), 6), library_identity: "copy" }
  copied.runs.push(Run { ..run, origin: copied.library.variation_origin(run.variation) })
  expect Backup { ..copied, library: original.library }.settled().runs.map(it => it.variation)
    == [variation(1, 1), variation(3, 1)]
}
