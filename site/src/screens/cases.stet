// The table of all the cases.
import fields
import icons { Icon }
import extra/data_table { DataTable, FilterOption, column }
import ../parts/frame { Frame }
import ../parts/status { VariationChips }
import ../rules/cases { Case }
import ../rules/ids { CaseId }
import ../rules/library { Library }
import ../rules/variations { Status, Variation, listed_under, of_case }
import ../store

// The table filters by each status in the list, and sorts by the first.
data CaseLine {
  id: Int,
  title: Text,
  code: Text,
  covers: Text,
  status: List<Status>,
  wording: Text,
}

pub CaseLine is fields.Fields

fn case_line(id: CaseId, case: Case, library: Library, variations: [Variation]) -> CaseLine {
  CaseLine {
    id: Int(id),
    title: case.title,
    code: id.code(),
    covers: case.covers.filter(it => library.requirements.has(it)).map(it => it.code()).join(", "),
    status: listed_under(variations),
    wording: variations.map(searchable_text).join("\n"),
  }
}

fn searchable_text(variation: Variation) -> Text {
  "{variation.label} {variation.steps.map(step => "{step.instruction} {step.expected}").join(" ")}"
}

view Cases() at "/cases" in Frame {
  live lines = store.library.cases.map((id, case) => {
    case_line(id, case, store.library, of_case(id, store.variations))
  })

  live statuses =
    store.statuses.map(status => FilterOption { value: status.name, label: status.label })
  live columns = [
    column("title", "Case", cell_class: "wrap", also_shows: ["code", "wording"]),
    column("covers", "Covers"),
    column("status", "Status", options: @statuses, cell_class: "wrap"),
  ]
  live table = data_table.table(@lines, line => line.code, @columns)

  <title>"Cases · Stillgreen"</title>
  <header>
    <hgroup>
      <h1>"Cases"</h1>
      <p>"Each row in a case's table of values is a variation, with a result of its own."</p>
    </hgroup>
    <a class="button primary" href="/cases/new"><Icon name={icons.plus}/>"New case"</a>
  </header>
  <DataTable table={@table} label="Cases" empty="There are no cases yet.">
    view cell(line, field) {
      match field {
        "title" => <a class="row-link" href="/cases/{line.id}">
          {line.title}" "<span class="code">{line.code}</span>
        </a>
        "status" => <VariationChips variations={of_case(CaseId(line.id), store.variations)}/>
        else => "{@table.cell_text(line, field)}"
      }
    }
  </DataTable>
}
