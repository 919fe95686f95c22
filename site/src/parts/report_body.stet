// A signed report. This draws from the report alone, and must never look anything up elsewhere.
// report_file.stet writes the same for a download, and a test compares the two.
import ../rules/reports { Report, ReportedVariation, Section }
import ../rules/variations { counting_order }
import ./recorded_steps { RecordedSteps }
import ./report_words as words
import ./status { ProofBadge, StatusBadge }

pub view ReportBody(report: Report) {
  <article class="report">
    <div class="panel">
      <h1>"Release {report.release_name}"</h1>
      <p class="signed">{words.signed(report)}</p>
      if not report.comment.is_empty() { <blockquote class="comment">{report.comment}</blockquote> }
      <p class="proven"><b>{words.proven(report)}</b></p>
      <ul class="totals bare">
        for status in counting_order {
          <li><StatusBadge status={status} words="{report.count(status)} {status.counted}"/></li>
        }
      </ul>
      <p class="muted carried">{words.carried_over(report)}</p>
    </div>
    for at, section in report.sections() key at { <ReportSection section={section}/> }
  </article>
}

view ReportSection(section: Section) {
  <section class="panel">
    if section.requirement is some(requirement) {
      <h2>"{requirement.id.code()} {requirement.title}"</h2>
      <p class="state">
        <ProofBadge proof={requirement.state}/>" "
        <span class="muted">{words.tick(requirement)}</span>
      </p>
      if not requirement.detail.is_empty() { <p class="muted">{requirement.detail}</p> }
    } else {
      <h2>"Covers nothing"</h2>
    }
    for at, variation in section.variations key at { <Entry variation={variation}/> }
  </section>
}

view Entry(variation: ReportedVariation) {
  <div class="entry">
    <div class="name">
      <h3>
        {variation.title}" "<small class="muted">"{variation.id.code()} {variation.label}"</small>
      </h3>
      <StatusBadge status={variation.status}/>
    </div>
    if variation.latest is some(latest) {
      <p class="result">
        {words.result_line(latest, variation.status)}
        if latest.is_carried_over { " " <b>"Carried over."</b> }
      </p>
      <RecordedSteps steps={latest.steps} outcome={latest.outcome} note={latest.note}/>
    }
  </div>
}
