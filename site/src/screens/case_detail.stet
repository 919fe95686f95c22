// One case, a variation at a time: its steps, why it's stale, and its results.
import icons { Icon }
import router
import widgets/menus
import widgets/relative_time { RelativeTime }
import widgets/tabs
import ../edits
import ../parts/frame { Frame, Missing }
import ../parts/status { OutcomeBadge, StatusBadge, StatusIcon }
import ../parts/wording { CaseSteps, MissingValues, StepsDiff }
import ../rules/cases { Case }
import ../rules/ids { CaseId }
import ../rules/releases { name_of }
import ../rules/variations { Variation, of_case }
import ../running
import ../store

view CaseDetail(id: Int, edit row: Int = 0) at "/cases/{id}" in Frame {
  live variations = of_case(CaseId(id), store.variations)
  live shown = @variations.first_where(it => Int(it.id.row) == @row) else @variations.first()

  if store.library.cases.get(CaseId(id)) is some(case) and @shown is some(shown) {
    <title>"{case.title} · Stillgreen"</title>
    <Heading id={CaseId(id)} case={case}/>
    <tabs.Tabs
      id="variations"
      aria-label="Variations"
      items={@variations}
      selected={shown}
      on.select={@row = Int(value.id.row)}
    >
      view label(variation) {
        <span class="tab-icon is-{variation.status().name}">
          <StatusIcon status={variation.status()}/>
        </span>
        if variation.label.is_empty() { {variation.id.code()} } else { {variation.label} }
      }
    </tabs.Tabs>
    <tabs.Panel id="variations" class="with-aside">
      <Wording case={case} variation={shown}/>
      <History variation={shown}/>
    </tabs.Panel>
  } else {
    <Missing what="case"/>
  }
}

view Heading(id: CaseId, case: Case) {
  live variations = of_case(id, store.variations)

  <header>
    <hgroup>
      <h1>{case.title}</h1>
      for covered in case.covers {
        requirement = store.library.requirements.get(covered) else continue
        <p>"Covers {covered.code()}: {requirement.title}"</p>
      }
    </hgroup>
    <div class="row">
      <menus.Menu class="ghost icon" aria-label="More">
        view label() { <Icon name={icons.ellipsis}/> }
        <menus.MenuLink href="/cases/new?like={Int(id)}">"Duplicate"</menus.MenuLink>
        <menus.MenuItem on.click={delete(id)}>"Delete"</menus.MenuItem>
      </menus.Menu>
      <a class="button" href="/cases/{Int(id)}/edit"><Icon name={icons.pencil}/>"Edit"</a>
      <button class="primary" on.click={running.gather(@variations)}>
        <Icon name={icons.play}/>
        if @variations.size == 1 { "Run this case" } else { "Run {@variations.size} variations" }
      </button>
    </div>
  </header>
}

fn delete(id: CaseId) {
  notice = "Deleted {id.code()}. Its results are kept."
  if edits.make_with_undo(notice, it => it.delete_case(id)) { router.replace("/cases") }
}

view Wording(case: Case, variation: Variation) {
  <div class="panel">
    <div class="row">
      <h2>"Steps"</h2>
      <span class="code">{variation.id.code()}</span>
      <span class="end standing"><StatusBadge status={variation.status()}/></span>
    </div>
    <MissingValues names={variation.missing_values}/>
    row = case.rows.get(variation.id.row) else return
    <CaseSteps case={case} values={row.values} groups={store.library.groups}/>
  </div>
}

view History(variation: Variation) {
  live runs = store.runs.filter(run => run.variation == variation.id).reversed()

  <div class="stack">
    if variation.status() == :stale and variation.latest is some(latest) {
      <div class="panel is-stale">
        <h2>"Reworded since its last run"</h2>
        <StepsDiff before={latest.steps} after={variation.steps}/>
      </div>
    }
    <div class="panel">
      <h2>"Results"</h2>
      if @runs.is_empty() { <p class="muted">"This variation has never been run."</p> }
      for run in @runs {
        <a class="row quiet-link past-run" href="/results/{run.id}">
          <OutcomeBadge outcome={run.outcome} standing={store.standing_of(run)}/>
          <small class="muted end">
            if name_of(run.release, store.releases) is some(name) { "{name} · " }
            if not run.tester.is_empty() { "{run.tester}, " }
            <RelativeTime at={run.at} is_past={true}/>
          </small>
        </a>
      }
    </div>
  </div>
}
