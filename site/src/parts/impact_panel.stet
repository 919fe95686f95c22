// Says what an edit will cost, while it's still being typed.
import ../rules/impact { Rewording, loses_proof, rewordings }
import ../rules/library { Library }
import ../rules/variations { Variation, survey }
import ../store
import ./status { StatusBadge }

// `edited` is the library as it would be after saving.
pub view ImpactPanel(edited: Library) {
  live afterward = survey(edited, store.runs, store.current_release)
  live lacking = @afterward.count(
    variation => not variation.missing_values.is_empty()
      and @changes.any(change => change.id == variation.id)
  )
  live changes = rewordings(store.variations, edited, store.current_release)
  live lost = @changes.count(change => change.loses_pass())
  live regained = @changes.count(change => change.regains_pass())

  <div class="panel impact" class.is-stale={@lost > 0}>
    <h2 aria-live="polite">
      if @lost == 0 {
        "No pass will go stale"
      } else {
        "{@lost.with_noun("pass", "passes")} will go stale"
      }
    </h2>
    if @changes.is_empty() {
      <p class="muted">"No existing variation's wording changes."</p>
    }
    if @regained > 0 {
      <p>"{@regained.with_noun("pass", "passes")} will count again."</p>
    }
    if @lacking > 0 {
      <p>
        "{@lacking.with_noun("variation", "variations")} will have a placeholder with no value."
      </p>
    }
    for id, requirement in edited.requirements if loses_proof(id, store.variations, @afterward) {
      <p><b>"{id.code()} will no longer be proven: "</b>{requirement.title}</p>
    }
    for change in @changes {
      <VariationLine variation={change.before}><Effect change={change}/></VariationLine>
    }
  </div>
}

view Effect(change: Rewording) {
  match change.status_after() {
    none => <StatusBadge status={:not_run} words="Removed"/>
    some(:stale) if change.before.status() == :stale => <StatusBadge
      status={:stale}
      words="Stays stale"
    />
    some(:stale) => <StatusBadge
      status={:stale}
      words={if change.loses_pass() { "Pass goes stale" } else { "Failure goes stale" }}
    />
    some(:not_run) => <StatusBadge status={:not_run}/>
    some(:retest) => <StatusBadge status={:retest} words="Back to retest"/>
    some(status) => <StatusBadge status={status} words="Counts again"/>
  }
}

pub view VariationLine(variation: Variation, children: view()) {
  <div class="variation-line">
    <span>{variation.title}<small class="muted">{variation.caption()}</small></span>
    children()
  </div>
}
