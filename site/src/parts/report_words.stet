// The sentences that a report has both on the page and in its download.
import locale
import ../rules/reports { Report, ReportedRequirement, ReportedResult }
import ../rules/variations { Status }

pub fn signed(report: Report) -> Text { "Signed off by {report.signer}, {time_of(report.at)}" }

pub fn proven(report: Report) -> Text {
  "{report.count_proven()} of {report.requirements.size.with_noun("requirement", "requirements")} proven"
}

pub fn carried_over(report: Report) -> Text {
  variations = report.variations.size.with_noun("variation", "variations")
  passes = report.count_carried_over().with_noun("pass", "passes")
  "{variations} in all. {passes} carried over from before this release."
}

pub fn tick(requirement: ReportedRequirement) -> Text {
  if requirement.was_ticked { "Ticked to retest" } else { "Not ticked to retest" }
}

pub fn result_line(latest: ReportedResult, status: Status) -> Text {
  release = if latest.release_name is some(name) { "on {name}" } else { "before any release" }
  tester = if latest.tester.is_empty() { "" } else { "{latest.tester}, " }
  stale = if status == :stale { " Its steps, below, had been reworded since." } else { "" }
  "{latest.outcome.words()} {release}. {tester}{time_of(latest.at)}.{stale}"
}

// A report may be read far from where it was signed, so its times name their zone.
fn time_of(at: Moment) -> Text { locale.date_time(at, time_style: :long) }
