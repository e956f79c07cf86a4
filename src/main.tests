// These tests run the real main on a simulated machine.
import server/scenarios { CommandResult, run_command, write_file }

const document = """
  package editor

  type Doc struct \{ Title string; Tags []string }

  func (d *Doc) Clone() *Doc \{ c := *d; return &c }
  func (d Doc) Fork() Doc \{ return Doc\{Title: d.Title} }
  """

fn with_tool(scene: fn()) {
  scenarios.run(main, autostart: false, files: [("editor/doc.go", document)], scene)
}

test "a folder is read without its tests" with scenarios {
  with_tool(() => {
    write_file("editor/doc_test.go", "package editor\nimport \"testing\"")
    expect run_command("editor/ --method fork") == CommandResult {
      exit_code: 1,
      stdout: """
        editor/doc.go:5: Doc.Clone: Doc.Tags is shared: the copy has the original's []string
        editor/doc.go:6: Doc.Fork: Doc.Tags is omitted: the copy leaves it empty
        Checked 2 copy methods: 1 shared, 1 omitted, 0 unknown.

        """,
    }
  })
}

test "a subfolder isn't read, even if its name ends in .go" with scenarios {
  with_tool(() => {
    alone = run_command("editor")
    write_file("editor/old.go/notes.txt", "Not part of the package.")
    expect alone.exit_code == 1 and run_command("editor") == alone
  })
}

test "--all lists the fresh fields too" with scenarios {
  with_tool(() => {
    write_file("p.go", "package p\ntype P struct \{ X int }\nfunc (p P) Copy() P \{ return p }")
    totals = "Checked 1 copy method: 0 shared, 0 omitted, 0 unknown.\n"
    expect run_command("p.go") == CommandResult { stdout: totals }
    expect run_command("p.go --all")
      == CommandResult { stdout: "p.go:3: P.Copy: P.X is fresh\n{totals}" }
  })
}

test "a method that can't be followed exits with 3" with scenarios {
  with_tool(() => {
    write_file(
      "p.go",
      "package p\ntype P struct \{ X *P }\nvar q P\nfunc (P) Copy() P \{ return P\{&q} }",
    )
    expect run_command("p.go") == CommandResult {
      exit_code: 3,
      stdout: """
        p.go:4: P.Copy: P.X is unknown: can't follow the package variable q at p.go:4
        Checked 1 copy method: 0 shared, 0 omitted, 1 unknown.

        """,
    }
  })
}

test "a package with no copy method doesn't pass" with scenarios {
  with_tool(() => {
    write_file("p.go", "package p\ntype P int\nfunc (p P) Copy() \{}")
    expect run_command("p.go") == CommandResult {
      exit_code: 2,
      stdout: "p.go:3: P.Copy: not checked, since it doesn't return just a P\n",
      stderr: "snapcheck: there are no copy methods to check (name yours with --method)\n",
    }
  })
}

test "what can't be checked exits with 2" with scenarios {
  with_tool(() => {
    expect run_command("x.go")
      == CommandResult { exit_code: 2, stderr: "snapcheck: \"x.go\": no such file or folder\n" }

    write_file("bad.go", "package bad\nvar x Missing")
    expect run_command("bad.go")
      == CommandResult { exit_code: 2, stderr: "snapcheck: bad.go:2:7: undefined: Missing\n" }

    expect run_command("").exit_code == 2
  })
}

// Checks all that's printed for doc.go, which has this code from its second line on.
fn expect_report(code: Str, exit_code: u8, lines: [Str], options: Str = "") {
  with_tool(() => {
    write_file("doc.go", "package editor\n{code}")
    expect run_command("doc.go {options}")
      == CommandResult { exit_code, stdout: "{lines.join("\n")}\n" }
  })
}

const one_shared = "Checked 1 copy method: 1 shared, 0 omitted, 0 unknown."
const one_omitted = "Checked 1 copy method: 0 shared, 1 omitted, 0 unknown."
const one_unknown = "Checked 1 copy method: 0 shared, 0 omitted, 1 unknown."

fn sections(last_statement: Str) -> Text {
  """
    func (d *Doc) Clone() *Doc \{
      c := *d
      c.Header.Runs = ints(d.Header.Runs)
      {last_statement}
      return &c
    }
    func ints(l []int) []int \{ return append([]int(nil), l...) }
    type Section struct\{ Runs []int }
    type Doc struct\{ Header, Footer Section }
    """
}

test "a list that's filled from one of the same name is unknown" with scenarios {
  expect_report(sections("c.Footer.Runs = ints(d.Header.Runs)"), 3, [
    "doc.go:2: Doc.Clone: Doc.Footer.Runs[] is unknown: it's filled from Doc.Header.Runs instead",
    one_unknown,
  ])
}

test "a field that's both misplaced and shared is reported as shared" with scenarios {
  expect_report(sections("c.Footer.Runs = d.Header.Runs"), 1, [
    "doc.go:2: Doc.Clone: Doc.Footer.Runs is shared: the copy has the original's []int",
    one_shared,
  ])
}

test "a source that isn't beside the field is named by its full path" with scenarios {
  name = each("Col", "Line")
  code = """
    func (s *Selection) Clone() *Selection \{
      return &Selection\{Pos\{s.Start.Line, s.Start.Col}, Pos\{s.End.Line, s.Start.{name}}}
    }
    type Pos struct\{ Line, Col int }
    type Selection struct\{ Start, End Pos }
    """

  reason = "it's filled from Selection.Start.{name} instead"
  line = "doc.go:2: Selection.Clone: Selection.End.Col is unknown: {reason}"
  expect_report(code, 3, [line, one_unknown])
}

test "an item's field that's filled from the document's is unknown" with scenarios {
  code = """
    func (d *Doc) Clone() *Doc \{
      c := &Doc\{ID: d.ID}
      for _, p := range d.Paras \{ c.Paras = append(c.Paras, Para\{ID: d.ID, Text: p.Text}) }
      return c
    }
    type Para struct\{ ID int; Text string }
    type Doc struct\{ ID int; Paras []Para }
    """

  expect_report(code, 3, [
    "doc.go:2: Doc.Clone: Doc.Paras[].ID is unknown: it's filled from Doc.ID instead",
    one_unknown,
  ])
}

test "a field that's filled from the one beside it on just one path is omitted" with scenarios {
  condition = each("d.Square", "d.Height == 0")
  code = """
    func (d *Page) Clone() *Page \{
      c := *d
      if {condition} \{ c.Height = d.Width }
      return &c
    }
    type Page struct\{ Width, Height int; Square bool }
    """

  expect_report(code, 1, [
    "doc.go:2: Page.Clone: Page.Height is omitted: it's filled from Width instead",
    one_omitted,
  ])
}

test "a link from a copied child back to the copy is fresh" with scenarios {
  code = """
    func (d *Doc) Clone() *Doc \{
      c := &Doc\{ID: d.ID}
      c.Header.Runs = ints(d.Header.Runs)
      c.Footer.Runs = ints(d.Footer.Runs)
      for _, p := range d.Paras \{ c.Paras = append(c.Paras, &Para\{p.ID, c}) }
      return c
    }
    func ints(l []int) []int \{ return append([]int(nil), l...) }
    type Section struct\{ Runs []int }
    type Para struct\{ ID int; Owner *Doc }
    type Doc struct\{ ID int; Header, Footer Section; Paras []*Para }
    """

  expect_report(code, 0, ["Checked 1 copy method: 0 shared, 0 omitted, 0 unknown."])
}

test "a slip in a helper is named from the type that the helper copies" with scenarios {
  code = """
    func (d Doc) Clone() Doc \{ return Doc\{d.Selection.dup()} }
    func (s *Selection) dup() *Selection \{ return &Selection\{s.Start, Pos\{s.Start.Col}} }
    type Pos struct\{ Col int }
    type Selection struct\{ Start, End Pos }
    type Doc struct\{ Selection *Selection }
    """

  reason = "it's filled from Selection.Start.Col instead (in Selection.dup)"
  line = "doc.go:2: Doc.Clone: Doc.Selection.End.Col is unknown: {reason}"
  expect_report(code, 3, [line, one_unknown])
}

test "--all calls nothing fresh that's inside a misplaced field" with scenarios {
  code = """
    func (s Selection) Clone() Selection \{ s.End = {each("s.Start", "s.Start.dup()")}; return s }
    func (p Pos) dup() Pos \{ return Pos\{p.Col} }
    type Pos struct\{ Col int }
    type Selection struct\{ Start, End Pos; Ended bool }
    """

  lines = [
    "doc.go:2: Selection.Clone: Selection.Start is fresh",
    "doc.go:2: Selection.Clone: Selection.Start.Col is fresh",
    "doc.go:2: Selection.Clone: Selection.End is omitted: it's filled from Start instead",
    "doc.go:2: Selection.Clone: Selection.Ended is fresh",
    one_omitted,
  ]

  expect_report(code, 1, lines, "--all")
}

// `helper` is the body of a Section's dup.
fn pointed_sections(body: Str, helper: Str) -> Text {
  """
    func (d *Doc) Clone() *Doc \{ {body} }
    func (s *Section) dup() *Section \{ {helper} }
    type Section struct\{ Runs []int }
    type Doc struct\{ Header, Footer *Section }
    """
}

const never_nil = "return &Section\{append([]int(nil), s.Runs...)}"
const keeps_nil = "if s == nil \{ return nil }; {never_nil}"

test "a pointer that's copied from the one beside it is told which" with scenarios {
  body = each(
    "return &Doc\{Header: d.Header.dup(), Footer: d.Header.dup()}",
    "c := &Doc\{Header: d.Header.dup()}; if d.Footer != nil \{ c.Footer = d.Header.dup() }; return c",
  )

  expect_report(pointed_sections(body, each(keeps_nil, never_nil)), 1, [
    "doc.go:2: Doc.Clone: Doc.Footer is omitted: it's filled from Header instead",
    one_omitted,
  ])
}

test "a pointer that's copied from its own place under the wrong test may be empty" with scenarios {
  body = "c := &Doc\{Header: d.Header.dup()}; if d.Header != nil \{ c.Footer = d.Footer.dup() }; return c"
  expect_report(pointed_sections(body, keeps_nil), 1, [
    "doc.go:2: Doc.Clone: Doc.Footer is omitted: the copy may leave it empty",
    one_omitted,
  ])
}

test "a pointer that's the very one beside it is shared" with scenarios {
  body = "return &Doc\{Header: d.Header.dup(), Footer: d.Header}"
  expect_report(pointed_sections(body, keeps_nil), 1, [
    "doc.go:2: Doc.Clone: Doc.Footer is shared: the copy has the original's *Section",
    one_shared,
  ])
}

test "a pointer to a number that's copied without a helper is told which" with scenarios {
  code = """
    func (r *Range) Clone() *Range \{
      c := &Range\{}
      if r.Min != nil \{ v := *r.Min; c.Min = &v }
      if r.Min != nil \{ v := *r.Min; c.Max = &v }
      return c
    }
    type Range struct\{ Min, Max *int }
    """

  expect_report(code, 1, [
    "doc.go:2: Range.Clone: Range.Max is omitted: it's filled from Min instead",
    one_omitted,
  ])
}

test "each of a tree's swapped sides is told the other" with scenarios {
  code = """
    func (r *Rope) Clone() *Rope \{
      if r == nil \{ return nil }
      return &Rope\{Text: r.Text, Left: r.Right.Clone(), Right: r.Left.Clone()}
    }
    type Rope struct\{ Text string; Left, Right *Rope }
    """

  expect_report(code, 1, [
    "doc.go:2: Rope.Clone: Rope.Left is omitted: it's filled from Right instead",
    "doc.go:2: Rope.Clone: Rope.Right is omitted: it's filled from Left instead",
    "Checked 1 copy method: 0 shared, 2 omitted, 0 unknown.",
  ])
}

test "a reason that names the field beside it names the helper that did so" with scenarios {
  code = """
    func (d Doc) Clone() Doc \{
      if d.Range.Max == nil \{ return Doc\{d.Range.open()} }
      return Doc\{d.Range.dup()}
    }
    func (r Range) open() Range \{ low := *r.Min; return Range\{Min: &low} }
    func (r Range) dup() Range \{ low, high := *r.Min, *r.Min; return Range\{&low, &high} }
    type Range struct\{ Min, Max *int }
    type Doc struct\{ Range Range }
    """

  expect_report(code, 1, [
    "doc.go:2: Doc.Clone: Doc.Range.Max is omitted: it's filled from Min instead (in Range.dup)",
    one_omitted,
  ])
}

test "a default doesn't hide a forgotten field" with scenarios {
  code = """
    func (d *Doc) Clone() *Doc \{ c := NewDoc(); c.Title = d.Title; return c }
    func NewDoc() *Doc \{ return &Doc\{Title: "Untitled", Zoom: 100} }
    type Doc struct\{ Title string; Zoom int }
    """

  expect_report(code, 1, [
    "doc.go:2: Doc.Clone: Doc.Zoom is omitted: the copy has a constant instead",
    one_omitted,
  ])
}

test "an index or a constant doesn't hide a list's missing items" with scenarios {
  filling = each(
    `for b := range d.Breaks { c.Breaks = append(c.Breaks, b) }`,
    """
      for _, b := range d.Breaks \{ if b != 7 \{ c.Breaks = append(c.Breaks, b) } }
      c.Breaks = append(c.Breaks, 80)
      """,
  )

  code = """
    func (d *Doc) Clone() *Doc \{ c := &Doc\{make([]int, 0, len(d.Breaks))}; {filling}; return c }
    type Doc struct\{ Breaks []int }
    """

  expect_report(code, 1, [
    "doc.go:2: Doc.Clone: Doc.Breaks[] is omitted: the items aren't all copied",
    one_omitted,
  ])
}

test "a conversion doesn't hide the wrong field" with scenarios {
  code = """
    func (d *Page) Clone() *Page \{
      return &Page\{d.Width, int64(d.Width), []rune(string(d.Title)), []rune(string(d.Title))}
    }
    type Page struct\{ Width int32; Height int64; Title, Body []rune }
    """

  expect_report(code, 1, [
    "doc.go:2: Page.Clone: Page.Height is omitted: it's filled from Width instead",
    "doc.go:2: Page.Clone: Page.Body[] is unknown: it's filled from Title instead",
    "Checked 1 copy method: 0 shared, 1 omitted, 1 unknown.",
  ])
}

test "an imported type is known by its path, and named as each file writes it" with scenarios {
  with_tool(() => {
    write_file(
      "a.go",
      """
        package editor
        import ("crypto/sha256"; "example.com/go-uuid/v2")
        //snapshot:immutable
        type ID = uuid.UUID
        type Doc struct\{ Owner ID; Readers uuid.List; Sum *[sha256.Size]byte; More }
        func (d Doc) Clone() Doc \{ return d }
        """,
    )

    write_file(
      "b.go",
      """
        package editor
        import (ids "example.com/go-uuid/v2"; "example.org/uuid"; . "net/url")
        type More struct\{ Author ids.UUID; Readers []ids.List; Other uuid.UUID; Home URL }
        """,
    )

    expect run_command("a.go b.go").stdout.replace("a.go:6: Doc.Clone: Doc.", "") == """
      Readers is unknown: the copy has the original's uuid.List, which may hold anything
      Sum is shared: the copy has the original's *[sha256.Size]byte
      More.Readers is shared: the copy has the original's []ids.List
      More.Other is unknown: the copy has the original's uuid.UUID, which may hold anything
      More.Home is unknown: the copy has the original's URL, which may hold anything
      Checked 1 copy method: 2 shared, 0 omitted, 3 unknown.

      """
  })
}

test "a lock and a time are fresh, and a standard copier copies one level" with scenarios {
  code = """

    import (
      "maps"
      "slices"
      "sync"
      "time"
    )

    type Para struct\{ Text []rune }

    type Doc struct \{
      mu    sync.RWMutex
      Saved time.Time
      Tags  []string
      Paras []*Para
      Meta  map[string][]string
      Rev   int
    }

    func (d *Doc) Snapshot() *Doc \{
      d.mu.RLock()
      defer d.mu.RUnlock()
      return &Doc\{Saved: d.Saved, Tags: slices.Clone(d.Tags), Paras: slices.Clone(d.Paras), Meta: maps.Clone(d.Meta)}
    }
    """

  expect_report(
    code,
    1,
    [
      "doc.go:21: Doc.Snapshot: Doc.mu is fresh",
      "doc.go:21: Doc.Snapshot: Doc.Saved is fresh",
      "doc.go:21: Doc.Snapshot: Doc.Tags is fresh",
      "doc.go:21: Doc.Snapshot: Doc.Paras[] is shared: the copy has the original's *Para",
      "doc.go:21: Doc.Snapshot: Doc.Meta[] is shared: the copy has the original's []string",
      "doc.go:21: Doc.Snapshot: Doc.Rev is omitted: the copy leaves it empty",
      "Checked 1 copy method: 2 shared, 1 omitted, 0 unknown.",
    ],
    "--all",
  )
}

test "a deep copy by standard copiers passes" with scenarios {
  code = """

    import (
      "bytes"
      "fmt"
      "maps"
      sl "slices"
      "strings"
      "sync"
    )

    type Doc struct \{
      sync.Mutex
      Title string
      Lines [][]byte
      Marks map[string]int
      Notes map[string][]string
    }

    func (d *Doc) Clone() *Doc \{
      d.Lock()
      defer d.Unlock()
      c := &Doc\{Title: strings.Clone(d.Title), Lines: sl.Clone(d.Lines), Marks: map[string]int\{}, Notes: maps.Clone(d.Notes)}
      for i, line := range d.Lines \{
        c.Lines[i] = bytes.Clone(line)
      }
      for name, notes := range d.Notes \{
        c.Notes[name] = sl.Clone(notes)
      }
      maps.Copy(c.Marks, d.Marks)
      return c
    }

    type printer struct\{ strings.Builder }

    func (d *Doc) String() string \{
      var p printer
      p.WriteString(d.Title)
      fmt.Fprintf(&p, " (%d lines)", len(d.Lines))
      return p.String()
    }
    """

  expect_report(code, 0, ["Checked 1 copy method: 0 shared, 0 omitted, 0 unknown."])
}

test "times are judged as numbers, and imported names as constants" with scenarios {
  code = """

    import (
      "math"
      "regexp"
      "time"
    )

    type Doc struct \{
      Created time.Time
      Saved   time.Time
      Due     *time.Time
      Zone    *time.Location
      Search  *regexp.Regexp
      Pause   time.Duration
      Limit   int
    }

    func (d *Doc) Clone() *Doc \{
      return &Doc\{
        Created: d.Created, Saved: d.Created, Due: d.Due, Zone: d.Zone, Search: d.Search,
        Pause: 5 * time.Second, Limit: math.MaxInt,
      }
    }
    """

  expect_report(code, 1, [
    "doc.go:19: Doc.Clone: Doc.Saved is omitted: it's filled from Created instead",
    "doc.go:19: Doc.Clone: Doc.Due is shared: the copy has the original's *time.Time",
    "doc.go:19: Doc.Clone: Doc.Pause is omitted: the copy has a constant instead",
    "doc.go:19: Doc.Clone: Doc.Limit is omitted: the copy has a constant instead",
    "Checked 1 copy method: 1 shared, 3 omitted, 0 unknown.",
  ])
}

test "any other imported type may hold anything" with scenarios {
  code = """

    import (
      "bytes"
      "math/big"
      "net/url"
      "slices"

      "example.com/uuid"
    )

    type Doc struct \{
      Body    bytes.Buffer
      Clock   *big.Int
      Home    url.URL
      Authors []uuid.UUID
    }

    func (d *Doc) Clone() *Doc \{
      return &Doc\{Body: d.Body, Clock: d.Clock, Authors: slices.Clone(d.Authors)}
    }
    """

  expect_report(code, 1, [
    "doc.go:19: Doc.Clone: Doc.Body is unknown: the copy has the original's bytes.Buffer, which may hold anything",
    "doc.go:19: Doc.Clone: Doc.Clock is shared: the copy has the original's *big.Int",
    "doc.go:19: Doc.Clone: Doc.Home is omitted: the copy leaves it empty",
    "doc.go:19: Doc.Clone: Doc.Authors[] is unknown: the copy has the original's uuid.UUID, which may hold anything",
    "Checked 1 copy method: 1 shared, 1 omitted, 2 unknown.",
  ])
}

test "an alias declares one imported type unchanging" with scenarios {
  code = """

    import (
      "slices"

      "example.com/uuid"
    )

    //snapshot:immutable
    type ID = uuid.UUID

    type Doc struct \{
      Owner   ID
      Authors []uuid.UUID
      Readers uuid.List
    }

    func (d *Doc) Clone() *Doc \{
      c := *d
      c.Authors = slices.Clone(d.Authors)
      return &c
    }
    """

  expect_report(code, 3, [
    "doc.go:18: Doc.Clone: Doc.Readers is unknown: the copy has the original's uuid.List, which may hold anything",
    "Checked 1 copy method: 0 shared, 0 omitted, 1 unknown.",
  ])
}

test "an imported call leaves unknown only what it touches" with scenarios {
  code = """

    import (
      "fmt"
      "sort"

      "example.com/slices"
    )

    type Doc struct \{
      Title string
      Lines []string
      Tags  []string
      Marks []int
    }

    func (d *Doc) Clone() *Doc \{
      c := &Doc\{Title: fmt.Sprint(d.Title), Marks: d.Marks}
      c.Lines = slices.Clone(d.Lines)
      c.Tags = append(c.Tags, d.Tags...)
      sort.Strings(c.Tags)
      return c
    }
    """

  expect_report(code, 1, [
    "doc.go:17: Doc.Clone: Doc.Lines is unknown: can't follow a call of slices.Clone at doc.go:19",
    "doc.go:17: Doc.Clone: Doc.Tags is unknown: can't follow a call of sort.Strings at doc.go:21",
    "doc.go:17: Doc.Clone: Doc.Marks is shared: the copy has the original's []int",
    "Checked 1 copy method: 1 shared, 0 omitted, 2 unknown.",
  ])
}

test "a pointer to a lock is shared, and a default hook is omitted" with scenarios {
  code = """

    import (
      "slices"
      "sync"
    )

    type Doc struct \{
      mu     *sync.Mutex
      Undo   []int
      Redo   []int
      OnSave func()
    }

    func ignore() \{}

    func (d *Doc) Clone() *Doc \{
      d.mu.Lock()
      defer d.mu.Unlock()
      return &Doc\{mu: d.mu, Undo: slices.Clone(d.Undo), Redo: slices.Clone(d.Undo), OnSave: ignore}
    }
    """

  expect_report(code, 1, [
    "doc.go:17: Doc.Clone: Doc.mu is shared: the copy has the original's *sync.Mutex",
    "doc.go:17: Doc.Clone: Doc.Redo[] is unknown: it's filled from Undo instead",
    "doc.go:17: Doc.Clone: Doc.OnSave is omitted: the copy has a constant instead",
    "Checked 1 copy method: 1 shared, 1 omitted, 1 unknown.",
  ])
}

test "bad syntax is refused, even with imports" with scenarios {
  code = """

    import "slices"

    type Doc struct\{ Tags []string }

    func (d *Doc) Clone() *Doc \{
      return &Doc\{Tags: slices.Clone(d.Tags}
    }
    """

  with_tool(() => {
    write_file("doc.go", "package editor\n{code}")
    ran = run_command("doc.go")
    expect ran.exit_code == 2 and ran.stdout == "" and ran.stderr.contains("doc.go:8")
  })
}

test "a marked field may be left out or given a constant" with scenarios {
  code = """

    import "slices"

    type Doc struct \{
      Lines []string
      // layout has the breaks of each line.
      //snapshot:skip rebuilt on demand
      layout   map[int][]int
      Dirty    bool //snapshot:skip
      ReadOnly bool //snapshot:skip always set in a snapshot
    }

    func (d *Doc) Snapshot() *Doc \{
      return &Doc\{Lines: slices.Clone(d.Lines), ReadOnly: true}
    }

    func (d *Doc) Clone() *Doc \{
      return &Doc\{Lines: slices.Clone(d.Lines), layout: map[int][]int\{}, Dirty: d.Dirty}
    }
    """

  expect_report(code, 0, ["Checked 2 copy methods: 0 shared, 0 omitted, 0 unknown."])
}

test "--all calls a marked field of any type fresh, and lists nothing below it" with scenarios {
  code = """

    import "bytes"

    type Stats struct\{ Words, Chars int }

    type Layout struct\{ Breaks []int }

    type Doc struct \{
      Stats //snapshot:skip
      Title string
      //snapshot:skip
      layout  *Layout
      X, Y    int          //snapshot:skip
      scratch bytes.Buffer //snapshot:skip
    }

    func (d *Doc) Clone() *Doc \{
      return &Doc\{Title: d.Title, layout: &Layout\{}, X: -1}
    }
    """

  expect_report(
    code,
    0,
    [
      "doc.go:18: Doc.Clone: Doc.Stats is fresh",
      "doc.go:18: Doc.Clone: Doc.Title is fresh",
      "doc.go:18: Doc.Clone: Doc.layout is fresh",
      "doc.go:18: Doc.Clone: Doc.X is fresh",
      "doc.go:18: Doc.Clone: Doc.Y is fresh",
      "doc.go:18: Doc.Clone: Doc.scratch is fresh",
      "Checked 1 copy method: 0 shared, 0 omitted, 0 unknown.",
    ],
    "--all",
  )
}

test "a mark excuses no field beside it" with scenarios {
  code = """

    type Doc struct \{
      Title string
      Dirty bool //snapshot:skip
      Rev   int
      //snapshot:skip
      words []string
      Tags  []string
    }

    func (d *Doc) Clone() *Doc \{
      return &Doc\{Tags: d.Tags}
    }
    """

  expect_report(code, 1, [
    "doc.go:12: Doc.Clone: Doc.Title is omitted: the copy leaves it empty",
    "doc.go:12: Doc.Clone: Doc.Rev is omitted: the copy leaves it empty",
    "doc.go:12: Doc.Clone: Doc.Tags is shared: the copy has the original's []string",
    "Checked 1 copy method: 1 shared, 2 omitted, 0 unknown.",
  ])
}

test "a mark holds in a helper, but not for a namesake in another type" with scenarios {
  code = """

    type Para struct \{
      Text  string
      Width int //snapshot:skip measured again when it's drawn
    }

    type Doc struct \{
      Paras []*Para
      Width int
    }

    func copyPara(p *Para) *Para \{
      return &Para\{Text: p.Text}
    }

    func (d *Doc) Clone() *Doc \{
      c := &Doc\{}
      for _, p := range d.Paras \{
        c.Paras = append(c.Paras, copyPara(p))
      }
      return c
    }
    """

  expect_report(code, 1, [
    "doc.go:17: Doc.Clone: Doc.Width is omitted: the copy leaves it empty",
    "Checked 1 copy method: 0 shared, 1 omitted, 0 unknown.",
  ])
}

test "a tree may leave out its marked parents" with scenarios {
  code = """

    type Node struct \{
      Text   string
      Kids   []*Node
      Parent *Node //snapshot:skip set when the snapshot is restored
    }

    func (n *Node) Clone() *Node \{
      c := &Node\{Text: n.Text}
      for _, kid := range n.Kids \{
        c.Kids = append(c.Kids, kid.Clone())
      }
      return c
    }
    """

  expect_report(code, 0, ["Checked 1 copy method: 0 shared, 0 omitted, 0 unknown."])
}

test "a struct with only marked fields may be left out, but nothing else around one"
    with scenarios {
  code = """

    type Cache struct \{
      hits int            //snapshot:skip
      seen map[string]int //snapshot:skip
    }

    type View struct \{
      Zoom   int
      scroll int //snapshot:skip
    }

    type Doc struct \{
      Title  string
      Cache  Cache
      View   View
      Spare  *Cache
      Caches []Cache
    }

    func (d *Doc) Clone() *Doc \{
      return &Doc\{Title: d.Title}
    }
    """

  expect_report(code, 1, [
    "doc.go:21: Doc.Clone: Doc.View is omitted: the copy leaves it empty",
    "doc.go:21: Doc.Clone: Doc.Spare is omitted: the copy leaves it empty",
    "doc.go:21: Doc.Clone: Doc.Caches is omitted: the copy leaves it empty",
    "Checked 1 copy method: 0 shared, 3 omitted, 0 unknown.",
  ])
}

test "only the exact mark counts, and only on a field" with scenarios {
  code = """

    //snapshot:skip
    type Stats struct\{ Words int }

    type Doc struct \{
      Stats Stats
      A     int // snapshot:skip
      B     int //snapshot:skipped
      C     int //snapshot:skip
    }

    //snapshot:skip
    func (d *Doc) Clone() *Doc \{
      return &Doc\{}
    }
    """

  expect_report(code, 1, [
    "doc.go:14: Doc.Clone: Doc.Stats is omitted: the copy leaves it empty",
    "doc.go:14: Doc.Clone: Doc.A is omitted: the copy leaves it empty",
    "doc.go:14: Doc.Clone: Doc.B is omitted: the copy leaves it empty",
    "Checked 1 copy method: 0 shared, 3 omitted, 0 unknown.",
  ])
}

test "--all lists only the faults below a marked field, however it's reached" with scenarios {
  code = """
    type Pos struct\{ Line int; Tabs []int }
    type Node struct \{
      draft *Node //snapshot:skip
      spots []Pos //snapshot:skip
      At    Pos
    }
    func (n *Node) Clone() *Node \{
      c := &Node\{n.draft.Clone(), append([]Pos(nil), n.spots...), n.At}
      c.At.Tabs = append([]int(nil), n.At.Tabs...)
      return c
    }
    """

  expect_report(
    code,
    1,
    [
      "doc.go:8: Node.Clone: Node.draft is fresh",
      "doc.go:8: Node.Clone: Node.spots is fresh",
      "doc.go:8: Node.Clone: Node.spots[].Tabs is shared: the copy has the original's []int",
      "doc.go:8: Node.Clone: Node.At is fresh",
      "doc.go:8: Node.Clone: Node.At.Line is fresh",
      "doc.go:8: Node.Clone: Node.At.Tabs is fresh",
      one_shared,
    ],
    "--all",
  )
}

test "a pointer in an interface is shared, however its method spells an imported type"
    with scenarios {
  code = """
    import (
      "io/fs"
      "os"
    )

    type Part interface\{ mode() fs.FileMode }

    type Link string

    type File struct\{ Data []byte }

    func (Link) mode() fs.FileMode  \{ return os.ModeSymlink }
    func (*File) mode() os.FileMode \{ return 0 }

    type Doc struct\{ Cover Part }

    func New() *Doc \{ return &Doc\{&File\{}} }

    func (d *Doc) Clone() *Doc \{
      c := *d
      return &c
    }
    """

  expect_report(code, 1, [
    "doc.go:20: Doc.Clone: Doc.Cover is shared: the copy has the original's Part",
    one_shared,
  ])
}

const edit_command = """
  package main
  import "time"
  type Meta struct\{ Saved time.Time }
  type Doc struct\{ Meta Meta }
  func (d Doc) Clone() Doc \{ return d }
  """

const sheet_command = """
  package main
  type Meta struct\{ Tags []string }
  type Sheet struct\{ Meta Meta }
  func (s Sheet) Clone() Sheet \{ return s }
  """

test "two packages of one name aren't checked as one" with scenarios {
  (sheet_file, paths, word) =
    each(("sheet/a.go", "edit sheet", "folder"), ("edit/b.go", "edit", "Meta"))

  with_tool(() => {
    write_file("edit/a.go", edit_command)
    write_file(sheet_file, sheet_command)
    ran = run_command(paths)
    expect ran.exit_code == 2 and ran.stdout == "" and ran.stderr.contains(word)
  })
}

test "a list that keeps only its last row is unknown, though a loop built the row" with scenarios {
  code = """
    import "slices"

    type Doc struct\{ Head, Body [][]string }

    func (d *Doc) Clone() *Doc \{
      c := &Doc\{}
      for _, cells := range d.Head \{
        var row []string
        for _, s := range cells \{
          row = append(row, s)
        }
        c.Head = append(c.Body, row)
      }
      for _, cells := range d.Body \{
        c.Body = append(c.Body, slices.Clone(cells))
      }
      return c
    }
    """

  expect_report(code, 3, [
    "doc.go:6: Doc.Clone: Doc.Head[][] is unknown: can't tell that all the items are copied",
    one_unknown,
  ])
}

test "a computed item doesn't hide a forgotten list" with scenarios {
  code = """
    import "time"

    type Doc struct \{
      Title string
      Log   []string
      Saved []int64
      Lines []string
    }

    func New() *Doc \{ return &Doc\{Saved: []int64\{time.Now().Unix()}} }

    func (d *Doc) Clone() *Doc \{
      c := New()
      c.Title = d.Title
      c.Log = append(c.Log, "copy of "+d.Title)
      for _, l := range d.Lines \{
        c.Lines = append(c.Lines, l+"\\n")
        if l == "" \{
          break
        }
      }
      return c
    }
    """

  expect_report(code, 1, [
    "doc.go:13: Doc.Clone: Doc.Log[] is omitted: the items aren't all copied",
    "doc.go:13: Doc.Clone: Doc.Saved[] is omitted: the items aren't all copied",
    "doc.go:13: Doc.Clone: Doc.Lines[] is unknown: can't tell that all the items are copied",
    "Checked 1 copy method: 0 shared, 2 omitted, 1 unknown.",
  ])
}

test "computed items may be added, or stored for each of the original's" with scenarios {
  code = """
    import (
      "slices"
      "strings"
    )

    var defaultTags = []string\{"draft"}

    type Doc struct \{
      Title  string
      Log    []string
      Tags   []string
      Lines  []string
      Counts map[string]int
      Rows   [][]string
    }

    func row(cells []string) (r []string) \{
      for _, s := range cells \{
        r = append(r, s)
      }
      return r
    }

    func (d *Doc) Clone() *Doc \{
      c := &Doc\{Title: d.Title, Counts: map[string]int\{}}
      c.Log = append(slices.Clone(d.Log), "copy of "+d.Title)
      c.Tags = append(slices.Clone(d.Tags), defaultTags...)
      for _, l := range d.Lines \{
        c.Lines = append(c.Lines, strings.TrimSpace(l))
      }
      for k, n := range d.Counts \{
        c.Counts[strings.ToLower(k)] = n + 1
      }
      for _, r := range d.Rows \{
        c.Rows = append(c.Rows, row(r))
      }
      return c
    }
    """

  expect_report(code, 0, ["Checked 1 copy method: 0 shared, 0 omitted, 0 unknown."])
}

test "an empty struct doesn't hide a forgotten interface" with scenarios {
  code = """
    type Sel interface\{ sel() }

    type None struct\{}

    type Range struct\{ From, To int }

    func (None) sel()  \{}
    func (Range) sel() \{}

    type Doc struct \{
      Title string
      Sel   Sel
    }

    func New() *Doc \{ return &Doc\{Sel: None\{}} }

    func (d *Doc) Clone() *Doc \{
      c := New()
      c.Title = d.Title
      return c
    }
    """

  expect_report(code, 1, [
    "doc.go:18: Doc.Clone: Doc.Sel.(None) is omitted: the copy leaves it empty",
    one_omitted,
  ])
}

test "an empty struct may stand for itself or for nil, or be added" with scenarios {
  code = """
    type Sel interface\{ dup() Sel }

    type None struct\{}

    type Range struct\{ From, To int }

    func (None) dup() Sel    \{ return None\{} }
    func (r Range) dup() Sel \{ return r }

    type Doc struct \{
      Sel, Mark, Found Sel
      Past             []Sel
    }

    func (d *Doc) Clone() *Doc \{
      c := &Doc\{}
      if d.Sel == nil \{
        c.Sel = None\{}
      } else \{
        c.Sel = d.Sel.dup()
      }
      switch m := d.Mark.(type) \{
      case None:
        c.Mark = None\{}
      case Range:
        c.Mark = m
      }
      switch f := d.Found.(type) \{
      case Range:
        c.Found = f
      default:
        c.Found = None\{}
      }
      c.Past = append(c.Past, d.Past...)
      c.Past = append(c.Past, None\{})
      return c
    }
    """

  expect_report(code, 0, ["Checked 1 copy method: 0 shared, 0 omitted, 0 unknown."])
}
