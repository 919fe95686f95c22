// The open attempt: its steps to tick, and the buttons that record it.
import icons { Icon }
import widgets/dialog
import ../rules/releases { name_of }
import ../rules/rounds { Attempt }
import ../running
import ../store
import ./wording { MissingValues, StepText, StepsDiff }

pub view RunSheet(attempt: Attempt, on.fail) {
  <div class="panel" tabindex="-1" autofocus>
    <hgroup>
      <h2>{attempt.title}</h2>
      <p class="which">"{attempt.variation.code()} {attempt.label}"</p>
    </hgroup>
    <Warnings attempt={attempt}/>
    <div class="steps">
      for index, step in attempt.steps key index {
        <label class="step" class.is-next={index == attempt.ticked}>
          <span><StepText step={step}/></span>
          <input
            type="checkbox"
            checked={index < attempt.ticked}
            on.change={running.tick_first(if checked { index + 1 } else { index })}
          />
        </label>
      }
    </div>
    <textarea
      aria-label="Note"
      placeholder="Add a note"
      rows="1"
      value={attempt.note}
      on.input={running.set_note(value)}
    ></textarea>
    <div class="row">
      // Waiting for the ticks also stops a double click from passing the next variation.
      <button
        class="primary"
        disabled={not attempt.is_complete() or not running.can_record}
        on.click={running.finish(:passed)}
      >
        <Icon name={icons.check}/>"Pass"
      </button>
      <button disabled={not running.can_record} on.click={on.fail()}>
        <Icon name={icons.x}/>"Fail…"
      </button>
      if running.can_record and not attempt.is_complete() {
        <small class="muted">"Tick the last step to pass."</small>
      }
      // A sheet that can't be recorded can be left, even if there's nothing to go on to.
      if running.waiting.any(other => other.id != attempt.variation)
          or (running.waiting.is_empty() and not running.can_record) {
        <button class="ghost end" on.click={running.skip()}>"Skip"</button>
      }
    </div>
  </div>
}

view Warnings(attempt: Attempt) {
  live is_stranded = attempt.is_stranded(store.releases_with_taken_back)
  live has_variation = store.library.has(attempt.variation)

  if store.current_release is some(current)
      and attempt.release != current.id
      and (@has_variation or @is_stranded) {
    own = name_of(attempt.release, store.releases_with_taken_back) else "no release"
    <div class="panel is-retest outdated" role="alert">
      <p>
        if @is_stranded {
          "This sheet belongs to {own}, which has been taken back, so it can't be passed or failed."
        } else {
          "{current.name} has started since you began. This sheet belongs to {own}, and so will its result."
        }
      </p>
      if @has_variation {
        <div><button on.click={running.start_over()}>"Start over in {current.name}"</button></div>
      }
    </div>
  }
  match store.variations.first_where(variation => variation.id == attempt.variation) {
    none => <p class="alert warning">
      "This variation has been deleted, so its result won't count."
    </p>
    some(today) if today.steps != attempt.steps => <div class="panel is-stale" role="alert">
      <p>
        "These steps were reworded after you began. Your result will keep the ones below, and will be stale."
      </p>
      <StepsDiff before={attempt.steps} after={today.steps}/>
      <div>
        <button on.click={running.start_over()}>"Start over with the new steps"</button>
      </div>
    </div>
    some(today) => <MissingValues names={today.missing_values}/>
  }
}

pub view FailDialog(attempt: Attempt, on.close) {
  var number: Int = min(attempt.ticked + 1, attempt.steps.size)

  <dialog.Dialog aria-label="Record a failure" on.close={on.close()}>
    <form
      on.submit={
        running.finish(:failed(@number))
        on.close()
      }
    >
      <h2>"Record a failure"</h2>
      <label>
        "The step that failed"
        <select value={edit @number}>
          for index, step in attempt.steps key index {
            <option value="{index + 1}">"{index + 1}. {step.instruction}"</option>
          }
        </select>
      </label>
      <label>
        "What happened instead"
        <textarea autofocus value={attempt.note} on.input={running.set_note(value)}></textarea>
      </label>
      <footer>
        <button type="button" on.click={on.close()}>"Cancel"</button>
        <button class="danger">"Record the failure"</button>
      </footer>
    </form>
  </dialog.Dialog>
}
