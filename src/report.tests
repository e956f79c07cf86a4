fn report_of(found: [Finding]) -> MethodReport {
  position = Position { file: "doc.go", line: 7 }
  MethodReport.new(Heading { owner: "Doc", name: "Clone", position }, found)
}

fn with_verdicts(verdicts: [Verdict]) -> MethodReport {
  report_of(verdicts.map(verdict => Finding { field: ".{verdict.name}", verdict }))
}

test "a field gets one line, for the first of its worst findings" {
  report = report_of([
    Finding { field: ".Tags", verdict: :fresh },
    Finding { field: ".Title", verdict: :fresh },
    Finding { field: ".Tags", within: "[]", verdict: :shared, reason: "first" },
    Finding { field: ".Tags", verdict: :shared, reason: "second" },
    Finding { field: ".Tags", verdict: :omitted },
  ])

  expect report.text() == """
    doc.go:7: Doc.Clone: Doc.Tags[] is shared: first
    doc.go:7: Doc.Clone: Doc.Title is fresh

    """

  expect totals([report, report]) == "Checked 2 copy methods: 2 shared, 0 omitted, 0 unknown.\n"
}

test "the exit code tells sure faults from doubts" {
  expect exit_code([with_verdicts([]), with_verdicts([:fresh])]) == 0
  expect exit_code([with_verdicts([:unknown]), with_verdicts([each(:shared, :omitted)])]) == 1
  expect exit_code([with_verdicts([:fresh, :unknown])]) == 3
}
