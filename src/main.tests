// These tests run the real main on a simulated machine.
import server/scenarios { CommandResult, run_command, write_file }

const document = """
  package editor

  type Doc struct \{ Title string; Tags []string }

  func (d *Doc) Clone() *Doc \{ c := *d; return &c }
  func (d Doc) Fork() Doc \{ return Doc\{Title: d.Title} }
  """

fn with_tool(scene: fn()) {
  scenarios.run(main, autostart: false, files: [("editor/doc.go", document)], scene)
}

test "a folder is read without its tests" with scenarios {
  with_tool(() => {
    write_file("editor/doc_test.go", "package editor\nimport \"testing\"")
    expect run_command("editor --method fork") == CommandResult { stdout: "Doc.Clone\nDoc.Fork\n" }
  })
}

test "what can't be checked exits with 2" with scenarios {
  with_tool(() => {
    expect run_command("x.go")
      == CommandResult { exit_code: 2, stderr: "snapcheck: \"x.go\": no such file or folder\n" }

    write_file("bad.go", "package bad\nvar x Missing")
    expect run_command("bad.go")
      == CommandResult { exit_code: 2, stderr: "snapcheck: bad.go:2:7: undefined: Missing\n" }

    expect run_command("").exit_code == 2
  })
}
