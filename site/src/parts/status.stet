// The ways of showing a state. Each has an icon or a word, so that none relies on color.
import icons { Icon }
import ../rules/runs { Outcome, Standing }
import ../rules/variations { Proof, Status, Variation, counting_order }
import ../store

pub view StatusIcon(status: Status) {
  match status {
    :passed => <Icon name={icons.check}/>
    :stale => <Icon name={icons.history}/>
    :failed => <Icon name={icons.x}/>
    :retest => <Icon name={icons.repeat}/>
    :not_run => <Icon name={icons.circle_dashed}/>
  }
}

pub view StatusBadge(status: Status, words: Str? = none) {
  <span class="pill is-{status.name}"><StatusIcon status={status}/>{words else status.label}</span>
}

pub view OutcomeBadge(outcome: Outcome, standing: Standing = :counts) {
  status = if outcome == :passed { Status.passed } else { Status.failed }
  words = outcome.words()

  match standing {
    :stale => <StatusBadge status={:stale} words="{words}, now stale"/>
    :retest => <StatusBadge status={:retest} words="{words}, to retest"/>
    else => <StatusBadge status={status} words={words}/>
  }
}

pub view ProofBadge(proof: Proof) {
  <span class="pill proof is-{proof.name}">
    match proof {
      :proven => <Icon name={icons.shield_check}/>
      :stale => <Icon name={icons.history}/>
      :failing => <Icon name={icons.shield_x}/>
      :untested | :uncovered => <Icon name={icons.circle_dashed}/>
    }
    {proof.label}
  </span>
}

pub view VariationChips(variations: [Variation]) {
  <span class="variation-chips">
    for variation in variations {
      status = variation.status()
      <a
        class="pill is-{status.name}"
        href="/cases/{Int(variation.id.case)}?row={Int(variation.id.row)}"
        aria-label="{variation.caption()}: {status.label}"
      >
        <StatusIcon status={status}/>
        <span>
          if variation.label.is_empty() { {status.label} } else { {variation.label} }
        </span>
      </a>
    }
  </span>
}

pub view StatusBar(variations: [Variation]) {
  live counts = counting_order.filter(status => store.statuses.has(status)).map(status => {
    (status, variations.count(variation => variation.status() == status))
  })

  <div class="status-bar" aria-hidden="true">
    for (status, count) in @counts if count > 0 key status {
      <span class="is-{status.name}" style.flex-grow="{count}"></span>
    }
  </div>
  <ul class="legend bare">
    for (status, count) in @counts key status {
      <li class="is-{status.name}"><b>"{count}"</b>" {status.counted}"</li>
    }
  </ul>
}
