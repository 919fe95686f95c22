// A report as one web page, which needs nothing else to be read or printed. It says what
// report_body.stet draws, since a page can't write one of its views out as HTML.
import browser
import markup
import ../rules/reports { Report, ReportedResult, ReportedVariation, Section }
import ../rules/variations { counting_order }
import ./report_words as words

const style: Html = embed "report_file.html"

pub fn download(report: Report) {
  name = "stillgreen-{report.release_name}-report-{report.number}.html"
  Files.download(File([page_of(report).text()], name))
}

fn page_of(report: Report) -> Html {
  var totals = List<Html>()
  for status in counting_order {
    totals.push("<li class='pill is-{status.name}'>{report.count(status)} {status.counted}</li>")
  }

  """
    <!doctype html>
    <html lang="en">
    <head>
    <meta charset="utf-8">
    <meta name="viewport" content="width=device-width, initial-scale=1">
    <title>Report on {report.release_name}</title>
    {style}
    </head>
    <body>
    <h1>Release {report.release_name}</h1>
    <p>{words.signed(report)}</p>
    {quoted(report.comment)}
    <p><b>{words.proven(report)}</b></p>
    <ul class="totals">{totals}</ul>
    <p class="muted">{words.carried_over(report)}</p>
    {report.sections().map(section_of)}
    </body>
    </html>
    """
}

fn section_of(section: Section) -> Html {
  heading: Html = if section.requirement is some(requirement) {
    """
      <h2>{requirement.id.code()} {requirement.title}</h2>
      <p class="state">
        <span class="pill is-{requirement.state.name}">{requirement.state.label}</span>
        <span class="muted">{words.tick(requirement)}</span>
      </p>
      <p class="muted">{requirement.detail}</p>
      """
  } else {
    "<h2>Covers nothing</h2>"
  }

  "<section>{heading}{section.variations.map(entry_of)}</section>\n"
}

fn entry_of(variation: ReportedVariation) -> Html {
  var evidence: Html = ""
  if variation.latest is some(latest) {
    carried: Html = if latest.is_carried_over { " <b>Carried over.</b>" } else { "" }
    evidence = """
      <p class="result">{words.result_line(latest, variation.status)}{carried}</p>
      <ol>{steps_of(latest)}</ol>
      {quoted(latest.note)}
      """
  }

  """
    <div class="entry">
    <div class="name">
      <h3>{variation.title} <small class="muted">{variation.id.code()} {variation.label}</small></h3>
      <span class="pill is-{variation.status.name}">{variation.status.label}</span>
    </div>
    {evidence}
    </div>
    """
}

fn steps_of(latest: ReportedResult) -> List<Html> {
  var items = List<Html>()
  for index, step in latest.steps {
    expected: Html = if step.expected.is_empty() {
      ""
    } else {
      "<span class='expected'>{step.expected}</span>"
    }

    text: Html = "<span class='instruction'>{step.instruction}</span>{expected}"
    items.push(match latest.outcome {
      :failed(number) if index + 1 == number => "<li class='is-failed'>{text}</li>"
      :failed(number) if index >= number =>
        "<li class='muted'>{text}<small>Not reached</small></li>"
      else => "<li>{text}</li>"
    })
  }

  items
}

fn quoted(text: Str) -> Html {
  if text.is_empty() { "" } else { "<blockquote>{text}</blockquote>" }
}
