// A signed report. This draws from the report alone, and must never look anything up elsewhere.
import locale
import ../rules/reports { Report, ReportedResult, ReportedVariation, Section }
import ../rules/variations { Status }
import ./recorded_steps { RecordedSteps }
import ./status { ProofBadge, StatusBadge }

pub fn proven_in_words(report: Report) -> Text {
  "{report.count_proven()} of {report.requirements.size.with_noun("requirement", "requirements")} proven"
}

// A report may be read far from where it was signed, so its times name their zone.
fn time_of(at: Moment) -> Text { locale.date_time(at, time_style: :long) }

pub view ReportBody(report: Report) {
  <article class="report">
    <div class="panel">
      <h1>"Release {report.release_name}"</h1>
      <p class="signed">"Signed off by {report.signer}, {time_of(report.at)}"</p>
      if not report.comment.is_empty() { <blockquote class="comment">{report.comment}</blockquote> }
      <p class="proven"><b>{proven_in_words(report)}</b></p>
      <ul class="totals bare">
        for status in [Status.passed, :retest, :stale, :failed, :not_run] {
          <li><StatusBadge status={status} words="{report.count(status)} {status.counted}"/></li>
        }
      </ul>
      <p class="muted carried">
        "{report.variations.size.with_noun("variation", "variations")} in all. {report.count_carried_over().with_noun("pass", "passes")} carried over from before this release."
      </p>
    </div>
    for at, section in report.sections() key at { <ReportSection section={section}/> }
  </article>
}

view ReportSection(section: Section) {
  <section class="panel">
    if section.requirement is some(requirement) {
      <h2>"{requirement.id.code()} {requirement.title}"</h2>
      <p class="state">
        <ProofBadge proof={requirement.state}/>" "
        <span class="muted">
          if requirement.was_ticked { "Ticked to retest" } else { "Not ticked to retest" }
        </span>
      </p>
      if not requirement.detail.is_empty() { <p class="muted">{requirement.detail}</p> }
    } else {
      <h2>"Covers nothing"</h2>
    }
    for at, variation in section.variations key at { <Entry variation={variation}/> }
  </section>
}

view Entry(variation: ReportedVariation) {
  <div class="entry">
    <div class="name">
      <h3>
        {variation.title}" "<small class="muted">"{variation.id.code()} {variation.label}"</small>
      </h3>
      <StatusBadge status={variation.status}/>
    </div>
    if variation.latest is some(latest) {
      <p class="result">
        {result_in_words(latest)}
        if latest.is_carried_over { " " <b>"Carried over."</b> }
        if variation.status == :stale { " The wording had changed since." }
      </p>
      <RecordedSteps steps={latest.steps} outcome={latest.outcome} note={latest.note}/>
    }
  </div>
}

fn result_in_words(latest: ReportedResult) -> Text {
  release = if latest.release_name is some(name) { "on {name}" } else { "before any release" }
  tester = if latest.tester.is_empty() { "" } else { "{latest.tester}, " }
  "{latest.outcome.words()} {release}. {tester}{time_of(latest.at)}."
}
