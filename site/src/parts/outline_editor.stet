// The steps of a case or a group, to write and to put in order.
import icons { Icon }
import extra/sortable { Sortable }
import widgets/menus
import ../rules/cases { Group, Groups }
import ../rules/outline { Outline }
import ../rules/steps { Step }
import ./wording { MarkedStep }

pub view OutlineEditor(edit outline: Outline, groups: Groups = Map()) {
  <hgroup>
    <h2>"Steps"</h2>
    <p>
      "A placeholder such as "
      <mark>"\{email}"</mark>
      " is filled in from a case's table of values."
    </p>
  </hgroup>
  <Sortable
    class="outline"
    items={@outline.lines}
    id={line => line.id}
    name={line => if line.part is :own(step) { step.instruction } else { "shared steps" }}
    label="Steps"
    by_handle_only={true}
    on.move={value.apply(edit @outline.lines, line => line.id)}
  >
    view row(line) {
      number = @outline.number_of(line.id, groups) else return
      <div class="line">
        if line.part is :shared(id) and groups.get(id) is some(group) {
          <SharedLine group={group} number={number} on.copy_in={@outline.copy_in(line.id, groups)}/>
        } else if line.part is :own(step) {
          <StepFields
            id={line.id}
            number={number}
            step={step}
            on.reword={@outline.reword(line.id, value)}
          />
        }
        <button
          type="button"
          class="ghost icon small"
          aria-label="Remove step {number}"
          data-tip="Remove"
          on.click={@outline.remove(line.id)}
        >
          <Icon name={icons.x}/>
        </button>
      </div>
    }
  </Sortable>
  <div class="row">
    <button type="button" on.click={Window.focus("step-{@outline.add_blank_step()}")}>
      <Icon name={icons.plus}/>"Add a step"
    </button>
    if not groups.is_empty() {
      <menus.Menu>
        view label() { <Icon name={icons.blocks}/>"Use shared steps" }
        for id, group in groups {
          <menus.MenuItem on.click={@outline.add_group(id)}>{group.name}</menus.MenuItem>
        }
      </menus.Menu>
    }
  </div>
}

view SharedLine(group: Group, number: Int, on.copy_in) {
  <div class="shared-block" style.counter-reset="step {number - 1}">
    <div class="row">
      <span class="group-name"><Icon name={icons.blocks}/>{group.name}</span>
      <button
        type="button"
        class="ghost small end"
        aria-label="Copy in the shared steps at {number}"
        data-tip="Give this case its own copy to reword"
        on.click={on.copy_in()}
      >
        "Copy in"
      </button>
    </div>
    for index, step in group.steps key index { <MarkedStep step={step}/> }
  </div>
}

view StepFields(id: Int, number: Int, step: Step, on.reword: Step) {
  <div class="fields">
    <span class="code">"{number}"</span>
    <textarea
      id="step-{id}"
      rows="1"
      aria-label="Step {number}"
      placeholder="What to do"
      value={step.instruction}
      on.input={on.reword(Step { ..step, instruction: value })}
    ></textarea>
    <span class="code" aria-hidden="true">"→"</span>
    <textarea
      rows="1"
      aria-label="Expected after step {number}"
      placeholder="What should happen (optional)"
      value={step.expected}
      on.input={on.reword(Step { ..step, expected: value })}
    ></textarea>
  </div>
}
