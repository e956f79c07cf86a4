// Each other file in this folder tests one rule. They write a small package, and either ask
// faults_of about it, or have expect_report in main.tests compare all that the program prints.
import ../classify { Classifier }
import ../go_source { GoSource, SourceFile }
import ../report { Finding, Heading, MethodReport }

// The faults of the first Clone in a package that has this code.
pub fn faults_of(code: Str) -> List<Finding> {
  text = concat(["package editor\n", code])
  package = GoSource.load([SourceFile { name: "doc.go", text }], ["Clone"])
  method = package.methods[0]
  var classifier = Classifier(package, keeps_fresh: false)
  found = classifier.classify(method.function else panic("it's a copy"), method.owner)
  heading = Heading { owner: method.owner, name: method.name, position: method.position }
  MethodReport(heading, found).findings
}

// A fault in short, such as ".Tags shared", ".Max omitted (Min)" or ".Zoom omitted (constant)".
pub fn as_listed(finding: Finding) -> Text {
  var fault: Text = "{finding.field}{finding.within} {finding.verdict.name}".trim()
  if finding.verdict == :omitted
      and finding.reason.strip_prefix("it's filled from ") is some(rest) {
    fault += " ({rest.cut(' ').0})"
  }

  if finding.reason.starts_with("the copy has a constant instead") { fault += " (constant)" }
  fault
}

pub fn listed(faults: [Finding]) -> Text { faults.map(as_listed).join(", ") }

pub fn worst_of(faults: [Finding]) -> Text {
  faults.max_by(fault => fault.verdict.rank)?.verdict.name else "fresh"
}
