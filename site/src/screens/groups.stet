// The list of shared groups.
import icons { Icon }
import ../parts/frame { Frame }
import ../parts/wording { MarkedStep }
import ../store

view Groups() at "/groups" in Frame {
  <title>"Shared steps · Stillgreen"</title>
  <header>
    <hgroup>
      <h1>"Shared steps"</h1>
      <p>
        "Write them once, and use them in any case. Reword one to see which passes it would cost."
      </p>
    </hgroup>
    <a class="button primary" href="/groups/new"><Icon name={icons.plus}/>"New group"</a>
  </header>
  if store.library.groups.is_empty() {
    <p class="empty">
      "When several cases begin in the same way, as by signing in, put those steps in a group."
    </p>
  }
  <div class="cards">
    for id, group in store.library.groups {
      <article class="panel">
        <div class="row">
          <hgroup>
            <h2>{group.name}</h2>
            <p>"Used by {store.library.count_users(id).with_noun("case", "cases")}"</p>
          </hgroup>
          <a class="button small end" href="/groups/{Int(id)}" aria-label="Edit {group.name}">
            <Icon name={icons.pencil}/>"Edit"
          </a>
        </div>
        <div class="steps shared-block">
          for index, step in group.steps key index { <MarkedStep step={step}/> }
        </div>
      </article>
    }
  </div>
}
