// What was found about each method's fields, and how that's shown.
import ./go_source { Position }

// When two paths through a method disagree about a field, the higher rank is reported. A value
// that wasn't followed may be what fills a field, so `unknown` is above `omitted`.
pub table Verdict | rank: Int {
  fresh           | 0
  omitted         | 1
  unknown         | 2
  shared          | 3
}

pub data Finding {
  field: Text,        // the path to the field, such as ".Paragraphs[].Runs"
  within: Text = "",  // the part of the field that the verdict is about, such as "[]"
  verdict: Verdict,
  reason: Text = "",
}

pub fn Finding.is_worse_than(self, other: Finding) -> Bool { @verdict.rank > other.verdict.rank }

pub type MethodReport { method: Heading, pub readonly findings: List<Finding> }
  // No field is reported twice.
  claim every i in 0..@findings.size {
    every j in 0..i { @findings[j].field != @findings[i].field }
  }

pub data Heading { owner: Text, name: Text, position: Position }

// Keeps the worst finding about each field, with the fields in the order that they first appear.
pub fn MethodReport.new(take method: Heading, found: [Finding]) -> MethodReport {
  // Nothing is made up, and no fault is lost or made to look milder.
  claim every kept in result.findings { found.has(kept) }
  claim every one in found {
    any kept in result.findings {
      kept.field == one.field and kept.verdict.rank >= one.verdict.rank
    }
  }

  var worst = Map<Text, Finding>()
  for at, finding in found {
    invariant every field, kept in worst { kept.field == field and found.has(kept) }
    invariant every one in found[..at] {
      worst.get(one.field) is some(kept) and kept.verdict.rank >= one.verdict.rank
    }

    if worst.get(finding.field) is some(kept) and not finding.is_worse_than(kept) { continue }
    worst[finding.field] = finding
  }

  MethodReport { method, findings: worst.values() }
}

pub fn MethodReport.has(self, verdict: Verdict) -> Bool {
  @findings.any(finding => finding.verdict == verdict)
}

pub fn exit_code(reports: [MethodReport]) -> u8 {
  // A run passes exactly when every field of every method is fresh.
  claim (result == 0) == every report in reports {
    every finding in report.findings { finding.verdict == :fresh }
  }

  if reports.any(report => report.has(:shared) or report.has(:omitted)) { return 1 }
  if reports.any(report => report.has(:unknown)) { 3 } else { 0 }
}

pub fn Heading.line(self, message: Str) -> Text {
  "{@position.file}:{@position.line}: {@owner}.{@name}: {message}\n"
}

pub fn MethodReport.text(self) -> Text {
  @findings
    .map(finding => {
      path = "{@method.owner}{finding.field}{finding.within}"
      reason = if finding.reason.is_empty() { "" } else { ": {finding.reason}" }
      @method.line("{path} is {finding.verdict.name}{reason}")
    })
    .join("")
}

pub fn totals(reports: [MethodReport]) -> Text {
  counts = [Verdict.shared, :omitted, :unknown].map(verdict => {
    count = reports.sum(report => report.findings.count(finding => finding.verdict == verdict))
    "{count} {verdict.name}"
  })

  "Checked {reports.size.with_noun("copy method", "copy methods")}: {counts.join(", ")}.\n"
}
