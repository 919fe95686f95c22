// A case's table of values, which has a row for each variation.
import fields
import icons { Icon }
import extra/data_table { Column, actions_column, column }
import ../rules/case_draft { CaseDraft }
import ../rules/cases { Groups }
import ../rules/steps { braced }

const column_width = 140

data TableLine { id: Int, number: Int, name: Text }
pub TableLine is fields.Fields

// The braces keep a placeholder such as {name} apart from the table's own columns.
fn columns_for(names: [Text]) -> List<Column> {
  var columns: List<Column> = [column("name", "Name", sortable: false, width: column_width)]
  columns.append(
    names.map(name => column(braced(name), braced(name), width: column_width, has_data: false))
  )
  columns.push(actions_column("Remove"))
  columns
}

pub view ValuesEditor(edit draft: CaseDraft, groups: Groups) {
  live names = @draft.columns(groups)
  live lines = List.filled_by(@draft.rows.size, at => {
    TableLine { id: @draft.rows[at].id, number: at + 1, name: @draft.rows[at].row.name }
  })

  live columns = columns_for(@names)
  live table = data_table.table(@lines, line => "{line.id}", @columns, is_paged: false)
  live is_needed =
    not @names.is_empty() or @lines.size > 1 or @lines.any(line => not line.name.is_empty())

  // Once it's been typed in, the table stays, or emptying a name would take away its own field.
  var is_used = false

  <div class="panel" on.input={@is_used = true}>
    <h2>"Table of values"</h2>
    if not @is_needed and not @is_used {
      <p class="muted">
        "Write a placeholder in a step, and it gets a column here. Each row is then a variation of this case."
      </p>
    } else {
      <data_table.Table table={@table} label="Values" cards={false} style.max-height="70vh">
        view cell(line, field) {
          <Cell draft={edit @draft} line={line} field={field} names={@names}/>
        }
      </data_table.Table>
      <div>
        <button type="button" on.click={Window.focus("row-{@draft.add_row()}")}>
          <Icon name={icons.plus}/>"Add a variation"
        </button>
      </div>
    }
    <UnusedValues draft={edit @draft} groups={groups}/>
  </div>
}

view Cell(edit draft: CaseDraft, line: TableLine, field: Str, names: [Text]) {
  row = @draft.rows.first_where(it => it.id == line.id)?.row else return

  if names.first_where(name => braced(name) == field) is some(name) {
    <textarea
      rows="1"
      aria-label="{name} in row {line.number}"
      placeholder="No value"
      value={row.values.get(name) else ""}
      on.input={@draft.change_row(line.id, (edit it) => it.values[name] = value)}
    ></textarea>
  } else if field == "name" {
    <textarea
      rows="1"
      id="row-{line.id}"
      aria-label="Row {line.number}'s name"
      placeholder="Optional"
      value={row.name}
      on.input={@draft.change_row(line.id, (edit it) => it.name = value)}
    ></textarea>
  } else {
    <button
      type="button"
      class="ghost icon small"
      aria-label="Remove row {line.number}"
      disabled={@draft.rows.size == 1}
      on.click={@draft.remove_row(line.id)}
    >
      <Icon name={icons.x}/>
    </button>
  }
}

view UnusedValues(edit draft: CaseDraft, groups: Groups) {
  for unused in @draft.unused_names(groups) {
    <div class="row">
      <span class="muted">"No step uses the values for " <mark>{braced(unused)}</mark> "."</span>
      for name in @draft.empty_columns(groups) {
        <button type="button" class="small" on.click={@draft.move_values(unused, name)}>
          "Use them for {braced(name)}"
        </button>
      }
      <button type="button" class="small ghost" on.click={@draft.move_values(unused, none)}>
        "Forget them"
      </button>
    </div>
  }
}
