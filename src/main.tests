// These tests run the real main on a simulated machine.
import server/scenarios { CommandResult, run_command, write_file }

const document = """
  package editor

  type Doc struct \{ Title string; Tags []string }

  func (d *Doc) Clone() *Doc \{ c := *d; return &c }
  func (d Doc) Fork() Doc \{ return Doc\{Title: d.Title} }
  """

pub fn with_tool(scene: fn()) {
  scenarios.run(main, autostart: false, files: [("editor/doc.go", document)], scene)
}

test "a folder is read without its tests" with scenarios {
  with_tool(() => {
    write_file("editor/doc_test.go", "package editor\nimport \"testing\"")
    expect run_command("editor/ --method fork") == CommandResult {
      exit_code: 1,
      stdout: """
        editor/doc.go:5: Doc.Clone: Doc.Tags is shared: the copy has the original's []string
        editor/doc.go:6: Doc.Fork: Doc.Tags is omitted: the copy leaves it empty
        Checked 2 copy methods: 1 shared, 1 omitted, 0 unknown.

        """,
    }
  })
}

test "a subfolder isn't read, even if its name ends in .go" with scenarios {
  with_tool(() => {
    alone = run_command("editor")
    write_file("editor/old.go/notes.txt", "Not part of the package.")
    expect alone.exit_code == 1 and run_command("editor") == alone
  })
}

test "--all lists the fresh fields too" with scenarios {
  with_tool(() => {
    write_file("p.go", "package p\ntype P struct \{ X int }\nfunc (p P) Copy() P \{ return p }")
    totals = "Checked 1 copy method: 0 shared, 0 omitted, 0 unknown.\n"
    expect run_command("p.go") == CommandResult { stdout: totals }
    expect run_command("p.go --all")
      == CommandResult { stdout: "p.go:3: P.Copy: P.X is fresh\n{totals}" }
  })
}

test "a method that can't be followed exits with 3" with scenarios {
  with_tool(() => {
    write_file(
      "p.go",
      "package p\ntype P struct \{ X *P }\nvar q P\nfunc (P) Copy() P \{ return P\{&q} }",
    )
    expect run_command("p.go") == CommandResult {
      exit_code: 3,
      stdout: """
        p.go:4: P.Copy: P.X is unknown: can't follow the package variable q at p.go:4
        Checked 1 copy method: 0 shared, 0 omitted, 1 unknown.

        """,
    }
  })
}

test "a package with no copy method doesn't pass" with scenarios {
  with_tool(() => {
    write_file("p.go", "package p\ntype P int\nfunc (p P) Copy() \{}")
    expect run_command("p.go") == CommandResult {
      exit_code: 2,
      stdout: "p.go:3: P.Copy: not checked, since it doesn't return just a P\n",
      stderr: "snapcheck: there are no copy methods to check (name yours with --method)\n",
    }
  })
}

test "what can't be checked exits with 2" with scenarios {
  with_tool(() => {
    expect run_command("x.go")
      == CommandResult { exit_code: 2, stderr: "snapcheck: \"x.go\": no such file or folder\n" }

    write_file("bad.go", "package bad\nvar x Missing")
    expect run_command("bad.go")
      == CommandResult { exit_code: 2, stderr: "snapcheck: bad.go:2:7: undefined: Missing\n" }

    expect run_command("").exit_code == 2
  })
}

// Checks all that's printed for doc.go, which has this code from its second line on.
pub fn expect_report(code: Str, exit_code: u8, lines: [Str], options: Str = "") {
  with_tool(() => {
    write_file("doc.go", "package editor\n{code}")
    expect run_command("doc.go {options}")
      == CommandResult { exit_code, stdout: "{lines.join("\n")}\n" }
  })
}

pub const one_shared = "Checked 1 copy method: 1 shared, 0 omitted, 0 unknown."
pub const one_omitted = "Checked 1 copy method: 0 shared, 1 omitted, 0 unknown."
pub const one_unknown = "Checked 1 copy method: 0 shared, 0 omitted, 1 unknown."

test "a default doesn't hide a forgotten field" with scenarios {
  code = """
    func (d *Doc) Clone() *Doc \{ c := NewDoc(); c.Title = d.Title; return c }
    func NewDoc() *Doc \{ return &Doc\{Title: "Untitled", Zoom: 100} }
    type Doc struct\{ Title string; Zoom int }
    """

  expect_report(code, 1, [
    "doc.go:2: Doc.Clone: Doc.Zoom is omitted: the copy has a constant instead",
    one_omitted,
  ])
}

test "an index or a constant doesn't hide a list's missing items" with scenarios {
  filling = each(
    `for b := range d.Breaks { c.Breaks = append(c.Breaks, b) }`,
    """
      for _, b := range d.Breaks \{ if b != 7 \{ c.Breaks = append(c.Breaks, b) } }
      c.Breaks = append(c.Breaks, 80)
      """,
  )

  code = """
    func (d *Doc) Clone() *Doc \{ c := &Doc\{make([]int, 0, len(d.Breaks))}; {filling}; return c }
    type Doc struct\{ Breaks []int }
    """

  expect_report(code, 1, [
    "doc.go:2: Doc.Clone: Doc.Breaks[] is omitted: the items aren't all copied",
    one_omitted,
  ])
}

test "an imported type is known by its path, and named as each file writes it" with scenarios {
  with_tool(() => {
    write_file(
      "a.go",
      """
        package editor
        import ("crypto/sha256"; "example.com/go-uuid/v2")
        //snapshot:immutable
        type ID = uuid.UUID
        type Doc struct\{ Owner ID; Readers uuid.List; Sum *[sha256.Size]byte; More }
        func (d Doc) Clone() Doc \{ return d }
        """,
    )

    write_file(
      "b.go",
      """
        package editor
        import (ids "example.com/go-uuid/v2"; "example.org/uuid"; . "net/url")
        type More struct\{ Author ids.UUID; Readers []ids.List; Other uuid.UUID; Home URL }
        """,
    )

    expect run_command("a.go b.go").stdout.replace("a.go:6: Doc.Clone: Doc.", "") == """
      Readers is unknown: the copy has the original's uuid.List, which may hold anything
      Sum is shared: the copy has the original's *[sha256.Size]byte
      More.Readers is shared: the copy has the original's []ids.List
      More.Other is unknown: the copy has the original's uuid.UUID, which may hold anything
      More.Home is unknown: the copy has the original's URL, which may hold anything
      Checked 1 copy method: 2 shared, 0 omitted, 3 unknown.

      """
  })
}

test "a lock and a time are fresh, and a standard copier copies one level" with scenarios {
  code = """

    import (
      "maps"
      "slices"
      "sync"
      "time"
    )

    type Para struct\{ Text []rune }

    type Doc struct \{
      mu    sync.RWMutex
      Saved time.Time
      Tags  []string
      Paras []*Para
      Meta  map[string][]string
      Rev   int
    }

    func (d *Doc) Snapshot() *Doc \{
      d.mu.RLock()
      defer d.mu.RUnlock()
      return &Doc\{Saved: d.Saved, Tags: slices.Clone(d.Tags), Paras: slices.Clone(d.Paras), Meta: maps.Clone(d.Meta)}
    }
    """

  expect_report(
    code,
    1,
    [
      "doc.go:21: Doc.Snapshot: Doc.mu is fresh",
      "doc.go:21: Doc.Snapshot: Doc.Saved is fresh",
      "doc.go:21: Doc.Snapshot: Doc.Tags is fresh",
      "doc.go:21: Doc.Snapshot: Doc.Paras[] is shared: the copy has the original's *Para",
      "doc.go:21: Doc.Snapshot: Doc.Meta[] is shared: the copy has the original's []string",
      "doc.go:21: Doc.Snapshot: Doc.Rev is omitted: the copy leaves it empty",
      "Checked 1 copy method: 2 shared, 1 omitted, 0 unknown.",
    ],
    "--all",
  )
}

test "a deep copy by standard copiers passes" with scenarios {
  code = """

    import (
      "bytes"
      "fmt"
      "maps"
      sl "slices"
      "strings"
      "sync"
    )

    type Doc struct \{
      sync.Mutex
      Title string
      Lines [][]byte
      Marks map[string]int
      Notes map[string][]string
    }

    func (d *Doc) Clone() *Doc \{
      d.Lock()
      defer d.Unlock()
      c := &Doc\{Title: strings.Clone(d.Title), Lines: sl.Clone(d.Lines), Marks: map[string]int\{}, Notes: maps.Clone(d.Notes)}
      for i, line := range d.Lines \{
        c.Lines[i] = bytes.Clone(line)
      }
      for name, notes := range d.Notes \{
        c.Notes[name] = sl.Clone(notes)
      }
      maps.Copy(c.Marks, d.Marks)
      return c
    }

    type printer struct\{ strings.Builder }

    func (d *Doc) String() string \{
      var p printer
      p.WriteString(d.Title)
      fmt.Fprintf(&p, " (%d lines)", len(d.Lines))
      return p.String()
    }
    """

  expect_report(code, 0, ["Checked 1 copy method: 0 shared, 0 omitted, 0 unknown."])
}

test "times are judged as numbers, and imported names as constants" with scenarios {
  code = """

    import (
      "math"
      "regexp"
      "time"
    )

    type Doc struct \{
      Created time.Time
      Saved   time.Time
      Due     *time.Time
      Zone    *time.Location
      Search  *regexp.Regexp
      Pause   time.Duration
      Limit   int
    }

    func (d *Doc) Clone() *Doc \{
      return &Doc\{
        Created: d.Created, Saved: d.Created, Due: d.Due, Zone: d.Zone, Search: d.Search,
        Pause: 5 * time.Second, Limit: math.MaxInt,
      }
    }
    """

  expect_report(code, 1, [
    "doc.go:19: Doc.Clone: Doc.Saved is omitted: it's filled from Created instead",
    "doc.go:19: Doc.Clone: Doc.Due is shared: the copy has the original's *time.Time",
    "doc.go:19: Doc.Clone: Doc.Pause is omitted: the copy has a constant instead",
    "doc.go:19: Doc.Clone: Doc.Limit is omitted: the copy has a constant instead",
    "Checked 1 copy method: 1 shared, 3 omitted, 0 unknown.",
  ])
}

test "any other imported type may hold anything" with scenarios {
  code = """

    import (
      "bytes"
      "math/big"
      "net/url"
      "slices"

      "example.com/uuid"
    )

    type Doc struct \{
      Body    bytes.Buffer
      Clock   *big.Int
      Home    url.URL
      Authors []uuid.UUID
    }

    func (d *Doc) Clone() *Doc \{
      return &Doc\{Body: d.Body, Clock: d.Clock, Authors: slices.Clone(d.Authors)}
    }
    """

  expect_report(code, 1, [
    "doc.go:19: Doc.Clone: Doc.Body is unknown: the copy has the original's bytes.Buffer, which may hold anything",
    "doc.go:19: Doc.Clone: Doc.Clock is shared: the copy has the original's *big.Int",
    "doc.go:19: Doc.Clone: Doc.Home is omitted: the copy leaves it empty",
    "doc.go:19: Doc.Clone: Doc.Authors[] is unknown: the copy has the original's uuid.UUID, which may hold anything",
    "Checked 1 copy method: 1 shared, 1 omitted, 2 unknown.",
  ])
}

test "an alias declares one imported type unchanging" with scenarios {
  code = """

    import (
      "slices"

      "example.com/uuid"
    )

    //snapshot:immutable
    type ID = uuid.UUID

    type Doc struct \{
      Owner   ID
      Authors []uuid.UUID
      Readers uuid.List
    }

    func (d *Doc) Clone() *Doc \{
      c := *d
      c.Authors = slices.Clone(d.Authors)
      return &c
    }
    """

  expect_report(code, 3, [
    "doc.go:18: Doc.Clone: Doc.Readers is unknown: the copy has the original's uuid.List, which may hold anything",
    "Checked 1 copy method: 0 shared, 0 omitted, 1 unknown.",
  ])
}

test "an imported call leaves unknown only what it touches" with scenarios {
  code = """

    import (
      "fmt"
      "sort"

      "example.com/slices"
    )

    type Doc struct \{
      Title string
      Lines []string
      Tags  []string
      Marks []int
    }

    func (d *Doc) Clone() *Doc \{
      c := &Doc\{Title: fmt.Sprint(d.Title), Marks: d.Marks}
      c.Lines = slices.Clone(d.Lines)
      c.Tags = append(c.Tags, d.Tags...)
      sort.Strings(c.Tags)
      return c
    }
    """

  expect_report(code, 1, [
    "doc.go:17: Doc.Clone: Doc.Lines is unknown: can't follow a call of slices.Clone at doc.go:19",
    "doc.go:17: Doc.Clone: Doc.Tags is unknown: can't follow a call of sort.Strings at doc.go:21",
    "doc.go:17: Doc.Clone: Doc.Marks is shared: the copy has the original's []int",
    "Checked 1 copy method: 1 shared, 0 omitted, 2 unknown.",
  ])
}

test "a pointer to a lock is shared, and a default hook is omitted" with scenarios {
  code = """

    import (
      "slices"
      "sync"
    )

    type Doc struct \{
      mu     *sync.Mutex
      Undo   []int
      Redo   []int
      OnSave func()
    }

    func ignore() \{}

    func (d *Doc) Clone() *Doc \{
      d.mu.Lock()
      defer d.mu.Unlock()
      return &Doc\{mu: d.mu, Undo: slices.Clone(d.Undo), Redo: slices.Clone(d.Undo), OnSave: ignore}
    }
    """

  expect_report(code, 1, [
    "doc.go:17: Doc.Clone: Doc.mu is shared: the copy has the original's *sync.Mutex",
    "doc.go:17: Doc.Clone: Doc.Redo[] is unknown: it's filled from Undo instead",
    "doc.go:17: Doc.Clone: Doc.OnSave is omitted: the copy has a constant instead",
    "Checked 1 copy method: 1 shared, 1 omitted, 1 unknown.",
  ])
}

test "bad syntax is refused, even with imports" with scenarios {
  code = """

    import "slices"

    type Doc struct\{ Tags []string }

    func (d *Doc) Clone() *Doc \{
      return &Doc\{Tags: slices.Clone(d.Tags}
    }
    """

  with_tool(() => {
    write_file("doc.go", "package editor\n{code}")
    ran = run_command("doc.go")
    expect ran.exit_code == 2 and ran.stdout == "" and ran.stderr.contains("doc.go:8")
  })
}

test "a pointer in an interface is shared, however its method spells an imported type"
    with scenarios {
  code = """
    import (
      "io/fs"
      "os"
    )

    type Part interface\{ mode() fs.FileMode }

    type Link string

    type File struct\{ Data []byte }

    func (Link) mode() fs.FileMode  \{ return os.ModeSymlink }
    func (*File) mode() os.FileMode \{ return 0 }

    type Doc struct\{ Cover Part }

    func New() *Doc \{ return &Doc\{&File\{}} }

    func (d *Doc) Clone() *Doc \{
      c := *d
      return &c
    }
    """

  expect_report(code, 1, [
    "doc.go:20: Doc.Clone: Doc.Cover is shared: the copy has the original's Part",
    one_shared,
  ])
}

const edit_command = """
  package main
  import "time"
  type Meta struct\{ Saved time.Time }
  type Doc struct\{ Meta Meta }
  func (d Doc) Clone() Doc \{ return d }
  """

const sheet_command = """
  package main
  type Meta struct\{ Tags []string }
  type Sheet struct\{ Meta Meta }
  func (s Sheet) Clone() Sheet \{ return s }
  """

test "two packages of one name aren't checked as one" with scenarios {
  (sheet_file, paths, word) =
    each(("sheet/a.go", "edit sheet", "folder"), ("edit/b.go", "edit", "Meta"))

  with_tool(() => {
    write_file("edit/a.go", edit_command)
    write_file(sheet_file, sheet_command)
    ran = run_command(paths)
    expect ran.exit_code == 2 and ran.stdout == "" and ran.stderr.contains(word)
  })
}

test "a list that keeps only its last row is unknown, though a loop built the row" with scenarios {
  code = """
    import "slices"

    type Doc struct\{ Head, Body [][]string }

    func (d *Doc) Clone() *Doc \{
      c := &Doc\{}
      for _, cells := range d.Head \{
        var row []string
        for _, s := range cells \{
          row = append(row, s)
        }
        c.Head = append(c.Body, row)
      }
      for _, cells := range d.Body \{
        c.Body = append(c.Body, slices.Clone(cells))
      }
      return c
    }
    """

  expect_report(code, 3, [
    "doc.go:6: Doc.Clone: Doc.Head[][] is unknown: can't tell that all the items are copied",
    one_unknown,
  ])
}

test "a computed item doesn't hide a forgotten list" with scenarios {
  code = """
    import "time"

    type Doc struct \{
      Title string
      Log   []string
      Saved []int64
      Lines []string
    }

    func New() *Doc \{ return &Doc\{Saved: []int64\{time.Now().Unix()}} }

    func (d *Doc) Clone() *Doc \{
      c := New()
      c.Title = d.Title
      c.Log = append(c.Log, "copy of "+d.Title)
      for _, l := range d.Lines \{
        c.Lines = append(c.Lines, l+"\\n")
        if l == "" \{
          break
        }
      }
      return c
    }
    """

  expect_report(code, 1, [
    "doc.go:13: Doc.Clone: Doc.Log[] is omitted: the items aren't all copied",
    "doc.go:13: Doc.Clone: Doc.Saved[] is omitted: the items aren't all copied",
    "doc.go:13: Doc.Clone: Doc.Lines[] is unknown: can't tell that all the items are copied",
    "Checked 1 copy method: 0 shared, 2 omitted, 1 unknown.",
  ])
}

test "computed items may be added, or stored for each of the original's" with scenarios {
  code = """
    import (
      "slices"
      "strings"
    )

    var defaultTags = []string\{"draft"}

    type Doc struct \{
      Title  string
      Log    []string
      Tags   []string
      Lines  []string
      Counts map[string]int
      Rows   [][]string
    }

    func row(cells []string) (r []string) \{
      for _, s := range cells \{
        r = append(r, s)
      }
      return r
    }

    func (d *Doc) Clone() *Doc \{
      c := &Doc\{Title: d.Title, Counts: map[string]int\{}}
      c.Log = append(slices.Clone(d.Log), "copy of "+d.Title)
      c.Tags = append(slices.Clone(d.Tags), defaultTags...)
      for _, l := range d.Lines \{
        c.Lines = append(c.Lines, strings.TrimSpace(l))
      }
      for k, n := range d.Counts \{
        c.Counts[strings.ToLower(k)] = n + 1
      }
      for _, r := range d.Rows \{
        c.Rows = append(c.Rows, row(r))
      }
      return c
    }
    """

  expect_report(code, 0, ["Checked 1 copy method: 0 shared, 0 omitted, 0 unknown."])
}

test "an empty struct doesn't hide a forgotten interface" with scenarios {
  code = """
    type Sel interface\{ sel() }

    type None struct\{}

    type Range struct\{ From, To int }

    func (None) sel()  \{}
    func (Range) sel() \{}

    type Doc struct \{
      Title string
      Sel   Sel
    }

    func New() *Doc \{ return &Doc\{Sel: None\{}} }

    func (d *Doc) Clone() *Doc \{
      c := New()
      c.Title = d.Title
      return c
    }
    """

  expect_report(code, 1, [
    "doc.go:18: Doc.Clone: Doc.Sel.(None) is omitted: the copy leaves it empty",
    one_omitted,
  ])
}

test "an empty struct may stand for itself or for nil, or be added" with scenarios {
  code = """
    type Sel interface\{ dup() Sel }

    type None struct\{}

    type Range struct\{ From, To int }

    func (None) dup() Sel    \{ return None\{} }
    func (r Range) dup() Sel \{ return r }

    type Doc struct \{
      Sel, Mark, Found Sel
      Past             []Sel
    }

    func (d *Doc) Clone() *Doc \{
      c := &Doc\{}
      if d.Sel == nil \{
        c.Sel = None\{}
      } else \{
        c.Sel = d.Sel.dup()
      }
      switch m := d.Mark.(type) \{
      case None:
        c.Mark = None\{}
      case Range:
        c.Mark = m
      }
      switch f := d.Found.(type) \{
      case Range:
        c.Found = f
      default:
        c.Found = None\{}
      }
      c.Past = append(c.Past, d.Past...)
      c.Past = append(c.Past, None\{})
      return c
    }
    """

  expect_report(code, 0, ["Checked 1 copy method: 0 shared, 0 omitted, 0 unknown."])
}
