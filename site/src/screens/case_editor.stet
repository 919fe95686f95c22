// Writes a case.
import router
import text_search
import widgets/combobox { MultiSelect, Option }
import ../edits
import ../parts/editing { ChangedElsewhere, LeavingGuard }
import ../parts/frame { Frame, Missing }
import ../parts/impact_panel { ImpactPanel }
import ../parts/outline_editor { OutlineEditor }
import ../parts/values_editor { ValuesEditor }
import ../rules/case_draft { CaseDraft }
import ../rules/cases { Case }
import ../rules/ids { CaseId, RequirementId }
import ../rules/library { Library }
import ../store

// A new case may be for a requirement, or may begin as a copy of another.
view NewCase(covers: Int? = none, like: Int? = none) at "/cases/new" in Frame {
  live session = editing.session()

  start = if like is some(id) and store.library.cases.get(CaseId(id)) is some(original) {
    Case(
      "Copy of {original.title}",
      original.parts,
      rows: original.rows.values(),
      covers: original.covers,
    )
  } else {
    Case("", [], covers: store.library.requirements.keys().filter(id => Int(id) == covers))
  }

  <CaseEditor session={@session} id={none} saved={none} start={start}/>
}

view EditCase(id: Int) at "/cases/{id}/edit" in Frame {
  live session = editing.session()

  // The editor stays open if the case is deleted elsewhere, so that what's typed isn't lost.
  var opened: Case? = store.library.cases.get(CaseId(id))
  live saved: Case? = if @session.is_replaced { none } else { store.library.cases.get(CaseId(id)) }

  if @opened is some(start) {
    <CaseEditor session={@session} id={CaseId(id)} saved={@saved} start={start}/>
  } else {
    <Missing what="case"/>
  }
}

view CaseEditor(session: editing.session, id: CaseId?, saved: Case?, start: Case) {
  var opened = start
  var draft = CaseDraft(start)
  var has_tried_saving = false
  var library_seen = store.library
  live is_changed = @draft.case() != CaseDraft(@opened).case()
  live heading = if id is some(known) { "Edit {known.code()}" } else { "New case" }

  task follow_library {
    restart on store.library

    @draft.follow(@library_seen, store.library)
    @library_seen = store.library
  }

  fn reopen() {
    @opened = saved else return
    @draft = CaseDraft(@opened)
  }

  fn submit() {
    @has_tried_saving = true
    if @draft.problem(store.library.groups) is not none { return }
    session.save_once(() => {
      if id is some(known) and saved is not none { save_over(known, @draft) } else { add(@draft) }
    })
  }

  <title>"{@heading} · Stillgreen"</title>
  <header><h1>{@heading}</h1></header>
  if id is not none and saved != @opened {
    <ChangedElsewhere is_deleted={saved is none} on.reopen={reopen()}/>
  }
  <div class="with-aside with-table">
    <form class="stack" on.submit={submit()}>
      <div class="panel">
        <label>
          "Title"
          <input
            value={edit @draft.title}
            placeholder="What does it check?"
            autofocus={id is none}
          />
        </label>
        <CoversField covers={edit @draft.covers}/>
        <OutlineEditor outline={edit @draft.outline} groups={store.library.groups}/>
      </div>
      <ValuesEditor draft={edit @draft} groups={store.library.groups}/>
      if @has_tried_saving and @draft.problem(store.library.groups) is some(problem) {
        <p class="alert danger" role="alert">{problem}</p>
      }
      <div class="row">
        <button class="primary" disabled={saved == @opened and not @is_changed}>"Save"</button>
        <a
          class="button ghost"
          href={if id is some(known) { "/cases/{Int(known)}" } else { "/cases" }}
        >
          "Cancel"
        </a>
      </div>
    </form>
    if id is some(known) and saved is not none {
      <ImpactPanel edited={with_draft(store.library, known, @draft)}/>
    }
  </div>
  <LeavingGuard is_changed={@is_changed}/>
}

view CoversField(edit covers: List<RequirementId>) {
  var search = ""
  live all = store.library.requirements.map((id, requirement) => {
    Option { value: id.code(), label: "{id.code()} {requirement.title}" }
  })

  fn choose(chosen: [Option]) {
    @covers =
      store.library.requirements.keys().filter(id => chosen.any(it => it.value == id.code()))
  }

  <label for="covers">"Requirements that it covers"</label>
  <MultiSelect
    id="covers"
    chosen={@all.filter(option => @covers.any(id => id.code() == option.value))}
    options={@all.filter(option => text_search.contains(option.label, @search))}
    no_options="No requirement matches."
    on.search={@search = value}
    on.change={choose(value)}
  />
}

// These return whether they saved it.
fn save_over(id: CaseId, draft: CaseDraft) -> Bool {
  is_saved = edits.make_with_undo("Saved {id.code()}.", (edit it) => draft.save_over(id, edit it))
  if is_saved { router.replace("/cases/{Int(id)}") }
  is_saved
}

fn add(draft: CaseDraft) -> Bool {
  added = edits.make(it => it.add_case(draft.case())) else return false
  router.replace("/cases/{Int(added)}")
  true
}

// A save that would be refused changes nothing.
fn with_draft(take library: Library, id: CaseId, draft: CaseDraft) -> Library {
  draft.save_over(id, edit library) catch _ {}
  library
}
