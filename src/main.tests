// These tests run the real main on a simulated machine. They're about the command itself, and the
// tests of its verdicts are in rules/.
import server/scenarios { CommandResult, run_command, write_file }

const document = """
  package editor

  type Doc struct \{ Title string; Tags []string }

  func (d *Doc) Clone() *Doc \{ c := *d; return &c }
  func (d Doc) Fork() Doc \{ return Doc\{Title: d.Title} }
  """

pub fn with_tool(scene: fn()) {
  scenarios.run(main, autostart: false, files: [("editor/doc.go", document)], scene)
}

// Checks all that's printed for doc.go, which has this code from its second line on.
pub fn expect_report(code: Str, exit_code: u8, lines: [Str], options: Str = "") {
  with_tool(() => {
    write_file("doc.go", "package editor\n{code}")
    expect run_command("doc.go {options}")
      == CommandResult { exit_code, stdout: "{lines.join("\n")}\n" }
  })
}

pub const one_shared = "Checked 1 copy method: 1 shared, 0 omitted, 0 unknown."
pub const one_omitted = "Checked 1 copy method: 0 shared, 1 omitted, 0 unknown."
pub const one_unknown = "Checked 1 copy method: 0 shared, 0 omitted, 1 unknown."

test "a folder is read without its tests" with scenarios {
  with_tool(() => {
    write_file("editor/doc_test.go", "package editor\nimport \"testing\"")
    expect run_command("editor/ --method fork") == CommandResult {
      exit_code: 1,
      stdout: """
        editor/doc.go:5: Doc.Clone: Doc.Tags is shared: the copy has the original's []string
        editor/doc.go:6: Doc.Fork: Doc.Tags is omitted: the copy leaves it empty
        Checked 2 copy methods: 1 shared, 1 omitted, 0 unknown.

        """,
    }
  })
}

test "a subfolder isn't read, even if its name ends in .go" with scenarios {
  with_tool(() => {
    alone = run_command("editor")
    write_file("editor/old.go/notes.txt", "Not part of the package.")
    expect alone.exit_code == 1 and run_command("editor") == alone
  })
}

test "--all lists the fresh fields too" with scenarios {
  with_tool(() => {
    write_file("p.go", "package p\ntype P struct \{ X int }\nfunc (p P) Copy() P \{ return p }")
    totals = "Checked 1 copy method: 0 shared, 0 omitted, 0 unknown.\n"
    expect run_command("p.go") == CommandResult { stdout: totals }
    expect run_command("p.go --all")
      == CommandResult { stdout: "p.go:3: P.Copy: P.X is fresh\n{totals}" }
  })
}

test "a method that can't be followed exits with 3" with scenarios {
  with_tool(() => {
    write_file(
      "p.go",
      "package p\ntype P struct \{ X *P }\nvar q P\nfunc (P) Copy() P \{ return P\{&q} }",
    )
    expect run_command("p.go") == CommandResult {
      exit_code: 3,
      stdout: """
        p.go:4: P.Copy: P.X is unknown: can't follow the package variable q at p.go:4
        Checked 1 copy method: 0 shared, 0 omitted, 1 unknown.

        """,
    }
  })
}

test "a package with no copy method doesn't pass" with scenarios {
  with_tool(() => {
    write_file("p.go", "package p\ntype P int\nfunc (p P) Copy() \{}")
    expect run_command("p.go") == CommandResult {
      exit_code: 2,
      stdout: "p.go:3: P.Copy: not checked, since it doesn't return just a P\n",
      stderr: "snapcheck: there are no copy methods to check (name yours with --method)\n",
    }
  })
}

test "what can't be checked exits with 2" with scenarios {
  with_tool(() => {
    expect run_command("x.go")
      == CommandResult { exit_code: 2, stderr: "snapcheck: \"x.go\": no such file or folder\n" }

    write_file("bad.go", "package bad\nvar x Missing")
    expect run_command("bad.go")
      == CommandResult { exit_code: 2, stderr: "snapcheck: bad.go:2:7: undefined: Missing\n" }

    expect run_command("").exit_code == 2
  })
}

const edit_command = """
  package main
  import "time"
  type Meta struct\{ Saved time.Time }
  type Doc struct\{ Meta Meta }
  func (d Doc) Clone() Doc \{ return d }
  """

const sheet_command = """
  package main
  type Meta struct\{ Tags []string }
  type Sheet struct\{ Meta Meta }
  func (s Sheet) Clone() Sheet \{ return s }
  """

test "two packages of one name aren't checked as one" with scenarios {
  (sheet_file, paths, word) =
    each(("sheet/a.go", "edit sheet", "folder"), ("edit/b.go", "edit", "Meta"))

  with_tool(() => {
    write_file("edit/a.go", edit_command)
    write_file(sheet_file, sheet_command)
    ran = run_command(paths)
    expect ran.exit_code == 2 and ran.stdout == "" and ran.stderr.contains(word)
  })
}

test "a method's name matches in any case, and one with another result is only listed"
    with scenarios {
  code = """

    type Doc struct \{
      Title string
      Tags  []string
    }

    func (d *Doc) Snapshot() (*Doc, error) \{ return d, nil }

    func (d *Doc) Fork() *Doc \{ return d }

    func (d *Doc) deepcopy() Doc \{ return Doc\{Title: d.Title} }

    func (d *Doc) Next() *Doc \{ return d }
    """

  expect_report(
    code,
    1,
    [
      "doc.go:8: Doc.Snapshot: not checked, since it doesn't return just a Doc",
      "doc.go:10: Doc.Fork: Doc is shared: the copy has the original's *Doc",
      "doc.go:12: Doc.deepcopy: Doc.Tags is omitted: the copy leaves it empty",
      "Checked 2 copy methods: 1 shared, 1 omitted, 0 unknown.",
    ],
    "--method fork",
  )
}

test "a copy method in a test file or an ignored one doesn't count" with scenarios {
  start = "package editor\n\n"
  with_tool(() => {
    write_file(
      "editor/doc.go",
      start + "type Doc struct\{ Tags []string }\n\nfunc (d *Doc) Copy(to *Doc) \{ *to = *d }\n",
    )

    write_file("editor/doc_test.go", start + `func (d *Doc) Clone() *Doc { return d }`)
    write_file(
      "editor/old.go",
      "//go:build ignore\n\n{start}" + `func (d *Doc) Snapshot() *Doc { return d }`,
    )

    expect run_command("editor") == CommandResult {
      exit_code: 2,
      stdout: "editor/doc.go:5: Doc.Copy: not checked, since it doesn't return just a Doc\n",
      stderr: "snapcheck: there are no copy methods to check (name yours with --method)\n",
    }
  })
}
