// Claims about what a person does from start to finish. Each of these makes the calls that the page
// makes, in its order, and is only here to be proved.
import ./case_draft { CaseDraft }
import ./cases { own_steps_stay }
import ./ids { GroupId, ReleaseId, RequirementId, VariationId }
import ./library { Library }
import ./outline { GroupDraft, saved_parts }
import ./releases { Release, listed, newest_first, start, take_back, was_taken_back }
import ./rounds { Attempt, Verdict }
import ./runs { Run }

pub fn rename_group(edit library: Library, id: GroupId, name: Str) {
  claim succeeds
  claim every variation: VariationId {
    library.wording(variation) == old library.wording(variation)
  }

  saved = copy (library.groups.get(id) else return)
  proof own_steps_stay(saved.steps, Map())
  var draft = GroupDraft(saved)
  draft.name = name
  library.change_group(id, draft.group())
}

pub type CaseEdit =
  | retitle(Text)
  | cover(List<RequirementId>)
  | add_blank_step
  | add_row
  | name_row(row: Int, name: Text)
  | set_value(row: Int, name: Text, value: Text)
  | remove_row(Int)

// Any number of edits, apart from those that set a value in the variation's own row or remove it.
pub fn edit_case_around(edit library: Library, variation: VariationId, edits: [CaseEdit]) {
  claim succeeds
  claim library.wording(variation) == old library.wording(variation)

  saved = copy (library.cases.get(variation.case) else return)
  if not saved.rows.has(variation.row) { return }
  spec (parts, values) = (saved.parts, saved.rows[variation.row].values)
  own_row = Int(variation.row)
  var draft = CaseDraft(saved)
  for change in edits {
    invariant saved_parts(draft.outline.lines) == parts
      and draft.has_untouched(variation.row, values)

    match change {
      :retitle(title) => draft.title = title
      :cover(ids) => draft.covers = ids
      :add_blank_step => _ = draft.outline.add_blank_step()
      :add_row => _ = draft.add_row()
      :name_row(row, name) => draft.change_row(row, (edit it) => it.name = name)
      :set_value(row, name, value) => if row != own_row {
        draft.change_row(row, (edit it) => it.values[name] = value)
      }
      :remove_row(row) => if row != own_row { draft.remove_row(row) }
    }
  }

  draft.save_over(variation.case, edit library)
}

// The library is `begun_in` as the tester starts, and may be anything by the time that they finish.
// So may the releases.
pub fn run_variation(
  id: VariationId,
  begun_in: Library,
  begun_on: ReleaseId?,
  ticks: [Int],
  verdict: Verdict,
  finished_in: Library,
  all_releases: [Release],
) -> Run? {
  spec has_gone = was_taken_back(begun_on, all_releases)
  claim (result is not none)
    == (begun_in.has(id)
      and finished_in.identity == begun_in.identity
      and (not has_gone or every release in all_releases { release.is_taken_back }))

  claim if result is some(run) {
    run.variation == id
      and run.outcome == verdict.outcome
      and begun_in.wording(id) == run.steps
      and run.release == if has_gone { none } else { begun_on }
  }

  var attempt = try Attempt.begin(begun_in, id, begun_on)
  for count in ticks { attempt.tick_first(count) }
  attempt.finish(verdict, finished_in, all_releases: all_releases)
}

// Returns the releases that are listed afterward. Statuses and counts are worked out from those,
// the library and its results, and this can't change the last two.
pub fn start_and_take_back(
  all: [Release],
  library: Library,
  name: Str,
  unticked: [RequirementId],
  now: Moment,
  tested: [ReleaseId],
  signed: [ReleaseId],
) -> List<Release> {
  require every id in tested + signed { all.any(release => release.id == id) }
  claim succeeds and result == listed(all)

  started = start(all, library, name, unticked, now) catch _ { return listed(all) }
  gone = take_back(started, newest_first(listed(all + [started])), tested, signed)
  listed(all + [gone])
}
