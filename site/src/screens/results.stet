// Every recorded result, and each one with the exact steps that were followed.
import fields
import locale
import extra/data_table { Column, DataTable, column }
import ../parts/frame { Frame, Missing }
import ../parts/recorded_steps { RecordedSteps }
import ../parts/status { OutcomeBadge }
import ../parts/wording { StepsDiff }
import ../rules/releases { Release, name_of }
import ../rules/runs { Run, Standing }
import ../store

data ResultLine {
  id: Text,
  number: Int,
  title: Text,
  label: Text,
  outcome: Text,
  standing: Text,
  release: Text,
  tester: Text,
  note: Text,
}

pub ResultLine is fields.Fields

fn result_line(run: Run, standing: Standing, releases: [Release]) -> ResultLine {
  ResultLine {
    id: run.id,
    number: run.number,
    title: run.title,
    label: "{run.variation.code()} {run.label}",
    outcome: if run.outcome == :passed { "Passed" } else { "Failed" },
    standing: standing.label,
    release: name_of(run.release, releases) else "No release",
    tester: run.tester,
    note: run.note,
  }
}

fn columns_for(has_releases: Bool) -> List<Column> {
  var columns: List<Column> = [
    column("title", "Variation", cell_class: "wrap", also_shows: ["label", "note"]),
    column("outcome", "Result", filter: true),
    column("standing", "Standing", filter: true),
    column("tester", "Tester"),
    column("number", "When", searchable: false),
  ]

  if has_releases {
    columns.insert(3, column("release", "Release", filter: true, cell_class: "wrap"))
  }

  columns
}

view Results() at "/results" in Frame {
  live lines = store.runs.map(run => result_line(run, store.standing_of(run), store.releases))
  live columns = columns_for(not store.releases.is_empty())
  live table = data_table.table(@lines, line => line.id, @columns, default_sort: "-number")

  <title>"Results · Stillgreen"</title>
  <header>
    <hgroup>
      <h1>"Results"</h1>
      <p>"Each one keeps the exact steps that were followed, whatever happens to its case."</p>
    </hgroup>
  </header>
  <DataTable table={@table} label="Results" empty="Nothing has been run yet.">
    view cell(line, field) {
      run = store.find_run(line.id) else return
      match field {
        "title" => <a class="row-link" href="/results/{run.id}">
          {run.title}" "<span class="code">{line.label}</span>
        </a>
        "outcome" => <OutcomeBadge outcome={run.outcome} standing={store.standing_of(run)}/>
        "number" => "{locale.date_time(run.at)}"
        else => "{@table.cell_text(line, field)}"
      }
    }
  </DataTable>
}

view ResultDetail(id: Text) at "/results/{id}" in Frame {
  if store.find_run(id) is some(run) {
    <title>"Result of {run.variation.code()} · Stillgreen"</title>
    <header>
      <hgroup>
        <h1>{run.title}</h1>
        <p>"{run.variation.code()} {run.label}"</p>
        if name_of(run.release, store.releases) is some(name) { <p>"Release {name}"</p> }
      </hgroup>
      if store.library.cases.has(run.variation.case) {
        <a class="button" href="/cases/{Int(run.variation.case)}?row={Int(run.variation.row)}">
          "Open the case"
        </a>
      }
    </header>
    <div class="with-aside">
      <FollowedSteps run={run}/>
      <StandingToday run={run}/>
    </div>
  } else {
    <Missing what="result"/>
  }
}

// This draws from the run alone, and must never look anything up in the library.
view FollowedSteps(run: Run) {
  <div class="panel">
    <h2>"The steps that were followed"</h2>
    <div class="row">
      <OutcomeBadge outcome={run.outcome}/>
      <span class="muted signature">
        if not run.tester.is_empty() { "{run.tester}, " }
        {locale.date_time(run.at)}
      </span>
    </div>
    <RecordedSteps steps={run.steps} outcome={run.outcome} note={run.note}/>
  </div>
}

view StandingToday(run: Run) {
  live standing = store.standing_of(run)

  <div
    class="panel today"
    class.is-stale={@standing == :stale}
    class.is-retest={@standing == :retest}
  >
    <h2>{@standing.label}</h2>
    <p class="muted">{@standing.reason}</p>
    if @standing == :stale and store.library.wording(run.variation) is some(wording) {
      <StepsDiff before={run.steps} after={wording}/>
    }
  </div>
}
