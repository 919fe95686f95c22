// The steps of a case or a group, to write and to put in order.
import icons { Icon }
import extra/sortable { Sortable }
import ../rules/outline { Outline }
import ../rules/steps { Step }

pub view OutlineEditor(edit outline: Outline) {
  <Sortable
    class="outline"
    items={@outline.lines}
    id={line => line.id}
    name={line => if line.part is :own(step) { step.instruction } else { "shared steps" }}
    label="Steps"
    by_handle_only={true}
    on.move={value.apply(edit @outline.lines, line => line.id)}
  >
    view row(line) {
      number = (@outline.lines.find_where(other => other.id == line.id) else return) + 1
      <div class="line">
        if line.part is :own(step) {
          <StepFields
            id={line.id}
            number={number}
            step={step}
            on.reword={@outline.reword(line.id, value)}
          />
        }
        <button
          type="button"
          class="ghost icon small"
          aria-label="Remove step {number}"
          data-tip="Remove"
          on.click={@outline.remove(line.id)}
        >
          <Icon name={icons.x}/>
        </button>
      </div>
    }
  </Sortable>
  <div class="row">
    <button type="button" on.click={Window.focus("step-{@outline.add_blank_step()}")}>
      <Icon name={icons.plus}/>"Add a step"
    </button>
  </div>
}

view StepFields(id: Int, number: Int, step: Step, on.reword: Step) {
  <div class="fields">
    <span class="code">"{number}"</span>
    <textarea
      id="step-{id}"
      rows="1"
      aria-label="Step {number}"
      placeholder="What to do"
      value={step.instruction}
      on.input={on.reword(Step { ..step, instruction: value })}
    ></textarea>
    <span class="code" aria-hidden="true">"→"</span>
    <textarea
      rows="1"
      aria-label="Expected after step {number}"
      placeholder="What should happen (optional)"
      value={step.expected}
      on.input={on.reword(Step { ..step, expected: value })}
    ></textarea>
  </div>
}
