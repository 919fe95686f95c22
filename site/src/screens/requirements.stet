// The first screen, which says whether each requirement is proven today.
import icons { Icon }
import widgets/menus
import ../edits
import ../parts/requirement_dialog { RequirementDialog }
import ../parts/current_release { CurrentRelease }
import ../parts/frame { Frame }
import ../parts/gather_button { GatherButton }
import ../parts/status { ProofBadge, StatusBar, VariationChips }
import ../rules/ids { RequirementId }
import ../rules/library { Requirement }
import ../rules/sample
import ../rules/variations { covering, proof_of }
import ../store

const sample_library = sample.bookshop(Moment.epoch()).library

view Requirements() at "/" in Frame {
  var is_adding = false

  // The dialog isn't in the card, which goes if another tab deletes the requirement.
  var editing: RequirementId? = none
  live ids = store.library.requirements.keys()
  live proven = @ids.count(id => proof_of(id, store.variations) == :proven)

  <title>"Requirements · Stillgreen"</title>
  <header>
    <hgroup>
      <h1>
        if @ids.is_empty() {
          "Requirements"
        } else {
          "{@proven} of {@ids.size.with_noun("requirement", "requirements")} proven"
        }
      </h1>
      <CurrentRelease/>
      if store.current_release is none {
        <p>"A pass counts for as long as its steps read the way they did when it was run."</p>
      }
    </hgroup>
    <div class="row">
      <button on.click={@is_adding = true}><Icon name={icons.plus}/>"New requirement"</button>
      <GatherButton class="primary" among={store.variations}/>
    </div>
  </header>
  if @is_adding { <RequirementDialog on.close={@is_adding = false}/> }
  if @editing is some(edited) {
    <RequirementDialog id={edited} on.close={@editing = none}/>
  }
  if not store.variations.is_empty() {
    <div class="stack summary"><StatusBar variations={store.variations}/></div>
  }
  if store.library.has_contents_of(sample_library) {
    <p class="welcome">
      "This is a sample, for a bookshop. " <a href="/groups/1">"Reword its “Sign in” steps"</a>
      " to see which passes stop counting, or start your own from Your data."
    </p>
  }
  if @ids.is_empty() {
    <p class="empty">"Begin with a requirement: one thing that your product has to do."</p>
  }
  <div class="cards">
    for id, requirement in store.library.requirements {
      <RequirementCard id={id} requirement={requirement} on.open={@editing = id}/>
    }
  </div>
}

view RequirementCard(id: RequirementId, requirement: Requirement, on.open) {
  live state = proof_of(id, store.variations)
  live evidence = covering(id, store.variations)

  <article class="requirement is-{@state.name}" aria-label={id.code()}>
    <div class="top">
      <div class="row">
        <ProofBadge proof={@state}/>
        <span class="code">{id.code()}</span>
        <GatherButton class="ghost small" among={@evidence} purpose="for {id.code()}"/>
      </div>
      <menus.Menu class="ghost icon small" aria-label="More for {id.code()}">
        view label() { <Icon name={icons.ellipsis}/> }
        <menus.MenuItem on.click={on.open()}>"Edit"</menus.MenuItem>
        <menus.MenuLink href="/cases/new?covers={Int(id)}">"Write a case"</menus.MenuLink>
        <menus.MenuItem on.click={delete(id)}>"Delete"</menus.MenuItem>
      </menus.Menu>
    </div>
    <hgroup>
      <h2>{requirement.title}</h2>
      if not requirement.detail.is_empty() { <p>{requirement.detail}</p> }
    </hgroup>
    <ul class="bare">
      for case_id, case in store.library.cases if case.covers.has(id) {
        <li>
          <a class="quiet-link" href="/cases/{Int(case_id)}">{case.title}</a>
          <VariationChips variations={@evidence.filter(variation => variation.id.case == case_id)}/>
        </li>
      }
      if @evidence.is_empty() {
        <li>
          <span class="muted">"Nothing tests this yet."</span>
          <a href="/cases/new?covers={Int(id)}">"Write a case for {id.code()}"</a>
        </li>
      }
    </ul>
  </article>
}

fn delete(id: RequirementId) {
  _ = edits.make_with_undo(
    "Deleted {id.code()}. Its cases are kept.",
    it => it.delete_requirement(id),
  )
}
