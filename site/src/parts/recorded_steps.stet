import ../rules/runs { Outcome }
import ../rules/steps { Step }
import ./wording { StepText }

// A result's exact steps, with the one that failed, and its note.
pub view RecordedSteps(steps: [Step], outcome: Outcome, note: Str) {
  <div class="steps">
    for index, step in steps key index {
      is_unreached = outcome is :failed(number) and index >= number
      <div class="step" class.is-failed={outcome == :failed(index + 1)} class.muted={is_unreached}>
        <StepText step={step}/>
        if is_unreached { <small>"Not reached"</small> }
      </div>
    }
  </div>
  if not note.is_empty() { <blockquote>{note}</blockquote> }
}
