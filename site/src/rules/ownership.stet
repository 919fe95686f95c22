// Which library a result, a release, an untick or a report belongs to.
//
// Those are saved apart from the library, and can outlast it. Every library counts its ids from 1,
// so TC-9 in one isn't TC-9 in the next. These terms tell them apart:
//
// - A library gets a new *identity* whenever everything is replaced. Whatever is saved apart
//   records the identity of the library that it was made in, as `library_identity`.
// - A *stand-in* is the empty library that's shown in place of a saved one that's lost or can't be
//   read. It takes the lost one's results, releases and reports, so that they aren't lost too.
// - The *origin* of a variation or a requirement is the identity of the library that gave out its
//   id. Unlike an identity, it outlasts a download. A result or an untick records it.
// - A result or an untick is a *stray* if its id is in use here, but it was made for something
//   else. That comes of a repair, which puts a stand-in's work in one file with the lost library.
part of library

// Saved data has a blank in three places, and it means something different in each.

// As an identity. A stand-in has none until it's first edited, and nothing had one in the first
// versions, nor need a file that's written by hand. A library with none counts as a stand-in.
const unnamed = ""

// As the origin of a result or an untick, from the sample or a version that didn't record those.
const unrecorded = ""

// As `Origins.first`, in a library that gave out all of its own ids.
const itself = ""

// Identities

const stand_in_prefix = "stand-in-"

pub fn Library.is_stand_in(self) -> Bool {
  @identity == unnamed or @identity.starts_with(stand_in_prefix)
}

// The shelf gives `Library()` when it has nothing that it can read. Any library that's been edited
// differs from that, if only in its next ids, and any that's been opened has an identity.
pub fn Library.is_unedited_stand_in(self) -> Bool { self == Library() }

// A stand-in needs an identity before it gives out an id, to be that id's origin. It can't have one
// sooner, since nothing is saved until then, and every tab would make up its own.
pub fn Library.named_stand_in(unique: Str) -> Library {
  Library().with_identity("{stand_in_prefix}{unique}")
}

// The same contents, as a library of their own. Their origins stay as they were.
pub fn Library.with_identity(self, identity: Str) -> Library {
  claim if @identity != "" {
    (every id: VariationId { result.variation_origin(id) == @variation_origin(id) })
      and every id: RequirementId { result.requirement_origin(id) == @requirement_origin(id) }
  }

  Library { ..self, identity, origins: Origins { ..@origins, first: @first_origin() } }
}

// There are three questions to ask of an identity, from the strictest to the loosest.

// For a sheet or a case's draft, whose ids mean nothing in any other library. An unedited stand-in
// has given out none, so unnamed ids are an old library's, and don't pass into a named stand-in.
pub fn Library.is_exactly(self, identity: Str) -> Bool { identity == @identity }

// For an editor or a question that was opened under this identity. It may be about a release in an
// unedited stand-in, which is still the same library once it's named.
pub fn Library.has_replaced(self, identity: Str) -> Bool {
  if identity == unnamed { not @is_stand_in() } else { not @is_exactly(identity) }
}

// For something that's saved apart. What's unnamed could be any library's.
pub fn Library.owns(self, identity: Str) -> Bool {
  @is_exactly(identity) or identity == unnamed or @is_stand_in()
}

// Origins

data Origins {
  // The origin of all that isn't listed, or `itself`.
  first: Text = "",
  variations: Map<VariationId, Text> = Map(),
  requirements: Map<RequirementId, Text> = Map(),
}

Origins is Json

fn Library.first_origin(self) -> Text {
  if @origins.first == itself { @identity } else { @origins.first }
}

pub fn Library.variation_origin(self, id: VariationId) -> Text {
  @origins.variations.get(id) else @first_origin()
}

pub fn Library.requirement_origin(self, id: RequirementId) -> Text {
  @origins.requirements.get(id) else @first_origin()
}

// Makes this library the origin of the ids that it has given out since `before`.
pub fn Library.note_origins(edit self, before: Library) {
  claim identical(self, Library { ..old self, origins: @origins })
  claim every id: VariationId {
    if before.has_given_out(id) { @variation_origin(id) == old @variation_origin(id) }
  }

  claim every id: RequirementId {
    if Int(id) < before.next_requirement { @requirement_origin(id) == old @requirement_origin(id) }
  }

  if @origins.first == itself { return }
  for id, _ in @requirements {
    if Int(id) >= before.next_requirement { @origins.requirements[id] = @identity }
  }

  for case_id, case in @cases {
    for row, _ in case.rows {
      id = VariationId { case: case_id, row }
      if not before.has_given_out(id) { @origins.variations[id] = @identity }
    }
  }
}

// Any untick that has no origin yet has just been made, in this library.
pub fn Library.with_untick_origins(self, release: Release) -> Release {
  origins =
    Map.of(release.unticked, id => (id, release.origins.get(id) else @requirement_origin(id)))
  Release { ..release, origins }
}

// Strays

// The one rule for results and unticks. `recorded` is the origin that one of them has, and `actual`
// is that of whatever has its id here. If it has none, its library's identity is all there is to go
// by.
fn Library.is_stray(self, identity: Str, recorded: Str, actual: Str) -> Bool {
  if recorded == unrecorded { not @owns(identity) } else { recorded != actual }
}

// A result that names this library was made here, or was settled as its file was opened.
fn Library.is_stray_run(self, run: Run) -> Bool {
  not @is_exactly(run.library_identity)
    and @cases.has(run.variation.case)
    and @is_stray(run.library_identity, run.origin, @variation_origin(run.variation))
}

// A release's identity vouches for no untick, since a stand-in can change the lost library's
// release.
fn Library.is_stray_untick(self, release: Release, id: RequirementId) -> Bool {
  recorded = release.origins.get(id) else unrecorded
  @requirements.has(id) and @is_stray(release.library_identity, recorded, @requirement_origin(id))
}

// What the page shows, out of all that's saved

pub fn Library.owns_run(self, run: Run) -> Bool {
  @owns(run.library_identity) and not @is_stray_run(run)
}

pub fn Library.own_runs(self, saved: [Run]) -> List<Run> {
  claim every run in saved {
    if run.library_identity == @identity { result.has(run) }
  }

  claim every run in result {
    saved.has(run)
      and not @is_stray_run(run)
      and (@is_stand_in() or run.library_identity == "" or run.library_identity == @identity)
  }

  saved.filter(run => @owns_run(run))
}

// These may have stray unticks, so each goes through `settled_release` too.
pub fn Library.own_releases(self, saved: [Release]) -> List<Release> {
  claim every release in saved {
    if release.library_identity == @identity { result.has(release) }
  }

  claim every release in result { saved.has(release) and @owns(release.library_identity) }

  saved.filter(release => @owns(release.library_identity))
}

// The release without its stray unticks, and with an origin for each that's left.
pub fn Library.settled_release(self, release: Release) -> Release {
  claim result == Release { ..release, unticked: result.unticked, origins: result.origins }
  claim every id: RequirementId {
    result.unticked.has(id) == (release.unticked.has(id) and not @is_stray_untick(release, id))
  }

  // Nothing is let off a retest because something else, with the same id, was unticked.
  claim every id, origin in release.origins {
    if @requirements.has(id) and origin != "" and origin != @requirement_origin(id) {
      result.is_ticked(id)
    }
  }

  unticked = release.unticked.filter(id => not @is_stray_untick(release, id))
  origins = Map.of(unticked, id => {
    if @requirements.has(id) {
      (id, @requirement_origin(id))
    } else {
      (id, release.origins.get(id) else release.library_identity)
    }
  })

  Release { ..release, unticked, origins }
}

// The newest comes first.
pub fn Library.own_reports(self, saved: [Report]) -> List<Report> {
  claim every report in saved {
    if report.library_identity == @identity or @is_stand_in() { result.has(report) }
  }

  saved
    .filter(report => @owns(report.library_identity))
    .sorted_by(report => report.number)
    .reversed()
}

// Opening a file

// Stand-ins used to stay unnamed, so what was made in one looks like anybody's. In a file, it's
// given this identity, which is a stand-in's, but never that of one from `named_stand_in`.
const old_stand_in = stand_in_prefix

// The number of the first of a file's results that names this library. An unnamed result before it
// is just old, but one after it, or an unnamed release, can only be an old stand-in's.
fn Library.named_since(self, runs: [Run]) -> Int? {
  if @is_stand_in() { return none }
  runs.filter(run => @is_exactly(run.library_identity)).map(run => run.number).min()
}

// A file's results, with their origins. A stray is retired, by moving it to a case that doesn't
// exist.
pub fn Library.settled_runs(self, runs: [Run]) -> List<Run> {
  claim result.size == runs.size and every at, was in runs { is_settled(result[at], was, self) }

  since = @named_since(runs)
  last_case = runs.map(run => Int(run.variation.case)).max() else 0
  first_free = max(@next_case, last_case + 1)
  var moved = Map<CaseId, CaseId>(), settled = List<Run>()
  for at, was in runs {
    invariant every _, id in moved { Int(id) >= first_free }
    invariant settled.size == at
      and every done in 0..at { is_settled(settled[done], runs[done], self) }

    var run = copy was
    if run.library_identity == unnamed and since is some(first) and run.number > first {
      run.library_identity = old_stand_in
    }

    is_stray = @is_stray_run(run)
    if run.origin == unrecorded { run.origin = run.library_identity }
    if is_stray {
      run.variation.case = moved.get_or_insert(was.variation.case, CaseId(first_free + moved.size))
    } else if @cases.has(was.variation.case) {
      run.origin = @variation_origin(was.variation)
    }

    settled.push(run)
  }

  settled
}

// A file's releases, without their stray unticks. `runs` are its results.
pub fn Library.settled_releases(self, releases: [Release], runs: [Run]) -> List<Release> {
  has_named_run = @named_since(runs) is not none
  releases.map(release => {
    if release.library_identity == unnamed and has_named_run {
      @settled_release(Release { ..release, library_identity: old_stand_in })
    } else {
      @settled_release(release)
    }
  })
}
