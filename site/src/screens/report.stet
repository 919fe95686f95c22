// One signed report.
import icons { Icon }
import ../parts/frame { Frame, Missing }
import ../parts/report_body { ReportBody }
import ../parts/report_file
import ../store

view SignedReport(id: Text) at "/releases/reports/{id}" in Frame {
  if store.reports.first_where(report => report.id == id) is some(report) {
    <title>"Report on {report.release_name} · Stillgreen"</title>
    <div class="row">
      <a class="button ghost" href="/releases"><Icon name={icons.arrow_left}/>"All releases"</a>
      <button class="primary end" on.click={report_file.download(report)}>
        <Icon name={icons.download}/>"Download the report"
      </button>
    </div>
    <ReportBody report={report}/>
  } else {
    <Missing what="report"/>
  }
}
