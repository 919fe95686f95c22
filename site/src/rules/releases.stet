// The releases, and which requirements each one retests. They're kept apart from the library, so
// that they outlast one that can't be read, as the results that name them do.
import json { Json }
import unicode
import ./ids { CaseId, ReleaseId, RequirementId }
import ./library { Library }

pub data Release {
  key id: ReleaseId,
  library_identity: Text = "",
  name: Text,
  // It lists what isn't ticked, so that a requirement that's added later is.
  unticked: List<RequirementId> = [],
  // The origin of each of those, as ownership.stet explains.
  origins: Map<RequirementId, Text> = Map(),
  // One that's taken back is kept out of sight. Other tabs may still hold its id, which therefore
  // mustn't go to another release.
  is_taken_back: Bool = false,
}

pub Release is Json

// Why a release can't be started or changed.
pub table Objection | message: Str {
  blank_name        | "Give the release a name."
  name_taken        | "Another release has that name."
  not_current       | "This is no longer the current release, so nothing was saved."
}

// Why a release can't be taken back.
pub table Obstacle | message: Str {
  replaced         | "Everything was replaced in another tab, so nothing was taken back."
  gone             | "That release has already gone, so nothing was taken back."
  newer_release    | "Another tab has started a newer release, so nothing was taken back."
  renamed          | "Another tab has renamed that release, so nothing was taken back."
  has_report       | "This release can't be taken back, since it has been signed off."
  has_result       | "This release can't be taken back, since a result has been recorded on it."
}

pub fn Release.is_ticked(self, id: RequirementId) -> Bool { not @unticked.has(id) }

// Adds an "Unreadable release" for each that's named but can't be found, as when the browser's copy
// is damaged. Otherwise old passes could count again, and a download would be refused.
pub fn with_unreadable(found: [Release], named: [ReleaseId], library: Library) -> List<Release> {
  claim every release in found { result.has(release) }
  claim every id in named {
    any release in result { release.id == id }
  }

  claim every release in result { found.has(release) or release.unticked.is_empty() }

  var all: List<Release> = found
  for id in named {
    if not all.any(release => release.id == id) {
      all.push(Release { id, library_identity: library.identity, name: "Unreadable release" })
    }
  }

  all
}

// A browser has no lock, so one tab may record a result on a release just as another takes it back.
// The release then stays.
pub fn keeping_named(found: [Release], named: [ReleaseId]) -> List<Release> {
  claim result.size == found.size and every at, was in found {
    result[at] == if named.has(was.id) { Release { ..was, is_taken_back: false } } else { was }
  }

  found.map(it => Release { ..it, is_taken_back: it.is_taken_back and not named.has(it.id) })
}

// The releases that the page shows, and that go in a download.
pub fn listed(all: [Release]) -> List<Release> {
  claim every release in all { release.is_taken_back or result.has(release) }
  claim every release in result { all.has(release) and not release.is_taken_back }

  all.filter(release => not release.is_taken_back)
}

pub fn was_taken_back(id: ReleaseId?, all: [Release]) -> Bool {
  claim result == any release in all { release.id == id and release.is_taken_back }

  all.any(release => release.id == id and release.is_taken_back)
}

pub fn newest_first(releases: [Release]) -> List<Release> {
  claim is_permutation(result, releases)

  releases.sorted_by(release => Int(release.id)).reversed()
}

pub fn current_of(releases: [Release]) -> Release? {
  claim (result is none) == releases.is_empty()
  claim if result is some(current) {
    releases.has(current) and every other in releases { Int(other.id) <= Int(current.id) }
  }

  releases.max_by(release => Int(release.id))
}

// The release that a pass of this case has to be from. It's none if earlier passes carry over.
pub fn retest_in(id: CaseId, library: Library, current: Release?) -> ReleaseId? {
  claim result
    == if current is some(its_release)
        and library.cases.get(id) is some(case)
        and ((any covered in case.covers {
          library.requirements.has(covered) and not its_release.unticked.has(covered)
        }) or every covered in case.covers { not library.requirements.has(covered) }) {
          some(its_release.id)
        } else {
          none
        }

  release = try current
  existing = (try library.cases.get(id)).covers.filter(covered => library.requirements.has(covered))
  if existing.is_empty() or existing.any(covered => release.is_ticked(covered)) {
    release.id
  } else {
    none
  }
}

pub fn name_of(id: ReleaseId?, releases: [Release]) -> Text? {
  claim (result is none) == every release in releases { release.id != id }
  claim result is none or any release in releases { release.id == id and release.name == result }

  releases.first_where(release => release.id == id)?.name
}

// The release to add to `all`, which includes those that were taken back. Its id comes from the
// clock unless that's behind, so two tabs that haven't heard of each other's release don't save one
// over the other.
pub fn start(
  all: [Release],
  library: Library,
  name: Str,
  unticked: [RequirementId],
  now: Moment,
) -> Release fails Objection {
  claim succeeds == is_free(name, listed(all), but: none)
  claim if succeeds {
    result.name == unicode.trim(name)
      and result.unticked == unticked
      and result.library_identity == library.identity
      and not result.is_taken_back
      and every other in all { Int(other.id) < Int(result.id) }
  }

  next = if current_of(all) is some(last) { Int(last.id) + 1 } else { 1 }
  Release {
    id: ReleaseId(max(next, now.ms())),
    library_identity: library.identity,
    name: free_name(name, listed(all), but: none),
    unticked,
  }
}

// The release to save in place of the one with this id.
pub fn change(releases: [Release], id: ReleaseId, name: Str, unticked: [RequirementId]) -> Release
    fails Objection {
  claim succeeds == (current_of(releases)?.id == id and is_free(name, releases, but: id))
  claim if succeeds {
    result.id == id and result.name == unicode.trim(name) and result.unticked == unticked
  }

  // An older release stays as it was.
  claim if succeeds {
    every other in releases { Int(other.id) <= Int(result.id) }
  }

  current = current_of(releases) else fail Objection.not_current
  if current.id != id { fail Objection.not_current }
  Release { ..current, name: free_name(name, releases, but: id), unticked }
}

// The release to save in place of `asked`, which is as it was when the question named it. `tested`
// and `signed` are the releases that results and reports name.
pub fn take_back(
  asked: Release,
  releases: [Release],
  tested: [ReleaseId],
  signed: [ReleaseId],
) -> Release fails Obstacle {
  claim succeeds
    == (current_of(releases) is some(newest)
      and (newest.id, newest.name) == (asked.id, asked.name)
      and not tested.has(asked.id)
      and not signed.has(asked.id))

  claim if succeeds {
    current_of(releases) is some(newest) and result == Release { ..newest, is_taken_back: true }
  }

  // No newer release is passed over, and no result or report loses its own.
  claim if succeeds {
    (every other in releases { Int(other.id) <= Int(result.id) })
      and every id in tested + signed { id != result.id }
  }

  current = current_of(releases) else fail Obstacle.gone
  if not releases.any(release => release.id == asked.id) { fail Obstacle.gone }
  if current.id != asked.id { fail Obstacle.newer_release }
  if current.name != asked.name { fail Obstacle.renamed }
  if signed.has(current.id) { fail Obstacle.has_report }
  if tested.has(current.id) { fail Obstacle.has_result }
  Release { ..current, is_taken_back: true }
}

fn free_name(typed: Str, releases: [Release], but: ReleaseId?) -> Text fails Objection {
  name = unicode.trim(typed)
  if name.is_empty() { fail Objection.blank_name }
  wanted = unicode.name_key(name)
  if releases.any(other => other.id != but and unicode.name_key(other.name) == wanted) {
    fail Objection.name_taken
  }

  name
}

spec fn is_free(typed: Str, releases: [Release], but: ReleaseId?) -> Bool {
  unicode.trim(typed) != "" and every other in releases {
    other.id == but or unicode.name_key(other.name) != unicode.name_key(unicode.trim(typed))
  }
}
