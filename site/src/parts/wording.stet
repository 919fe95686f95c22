// The ways of showing steps.
import icons { Icon }
import extra/diff_view
import extra/prose_diff { Paragraph, Span }
import ../rules/cases { Case, Groups }
import ../rules/steps { Step, Values, braced, pieces }

// A case's steps, with the values marked and each shared group bracketed.
pub view CaseSteps(case: Case, values: Values, groups: Groups) {
  <div class="steps">
    for index, part in case.parts key index {
      <div class.shared-block={part is :shared(_)}>
        if part is :shared(id) and groups.get(id) is some(group) {
          <a class="group-name quiet-link" href="/groups/{Int(id)}">
            <Icon name={icons.blocks}/>{group.name}
          </a>
        }
        for at, step in part.steps(groups) key at { <MarkedStep step={step} values={values}/> }
      </div>
    }
  </div>
}

// Without `values`, the placeholders themselves are shown.
pub view MarkedStep(step: Step, values: read Values? = none) {
  <div class="step">
    <p class="instruction"><Marked text={step.instruction} values={values}/></p>
    if not step.expected.is_empty() {
      <p class="expected"><Marked text={step.expected} values={values}/></p>
    }
  </div>
}

view Marked(text: Str, values: read Values?) {
  for index, piece in pieces(text) key index {
    match piece {
      :plain(words) => "{words}"
      :placeholder(name) => if values?.get(name) is some(filled) {
        <mark title={name}>{filled}</mark>
      } else {
        <mark class.lacks-value={values is not none}>{braced(name)}</mark>
      }
    }
  }
}

// A step that has already been expanded, exactly as it reads.
pub view StepText(step: Step) {
  <span class="instruction">{step.instruction}</span>
  if not step.expected.is_empty() { <span class="expected">{step.expected}</span> }
}

pub view MissingValues(names: [Text]) {
  if not names.is_empty() {
    <p class="alert warning">
      "This variation has no value for {names.map(name => braced(name)).join(", ")}."
    </p>
  }
}

pub view StepsDiff(before: [Step], after: [Step]) {
  <diff_view.Prose class="steps-diff" before={before.map(paragraph)} after={after.map(paragraph)}/>
}

fn paragraph(step: Step) -> Paragraph {
  text = if step.expected.is_empty() {
    step.instruction
  } else {
    "{step.instruction} → {step.expected}"
  }

  Paragraph { kind: :numbered(1), spans: [Span { text }] }
}
