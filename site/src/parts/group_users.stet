// What goes beside a shared group that has no unsaved changes.
import ../rules/ids { GroupId, VariationId }
import ../rules/variations { of_case }
import ../store
import ./gather_button { GatherButton }
import ./impact_panel { VariationLine }
import ./status { StatusBadge, VariationChips }

pub view GroupUsers(id: GroupId) {
  <div class="panel users">
    <h2>"Used by"</h2>
    if store.library.count_users(id) == 0 { <p class="muted">"No case uses this group yet."</p> }
    for case_id, case in store.library.cases if case.uses(id) {
      <div class="stack" style.gap="0.25rem">
        <a class="quiet-link" href="/cases/{Int(case_id)}">{case.title}</a>
        <VariationChips variations={of_case(case_id, store.variations)}/>
      </div>
    }
  </div>
}

pub view JustReworded(ids: [VariationId]) {
  live affected = store.variations.filter(variation => ids.has(variation.id))

  <div class="panel reworded">
    <h2>"That reworded {@affected.size.with_noun("variation", "variations")}"</h2>
    for variation in @affected {
      <VariationLine variation={variation}>
        <StatusBadge status={variation.status()}/>
      </VariationLine>
    }
    <GatherButton among={@affected}/>
  </div>
}
