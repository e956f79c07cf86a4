// Nothing imported is taken on trust, and it hides no other field's fault.
import server/scenarios { run_command, write_file }
import ../main { expect_report, with_tool }
import ./faults { as_listed, faults_of }

test "any other imported type may hold anything" with scenarios {
  code = """

    import (
      "bytes"
      "math/big"
      "net/url"
      "slices"

      "example.com/uuid"
    )

    type Doc struct \{
      Body    bytes.Buffer
      Clock   *big.Int
      Home    url.URL
      Authors []uuid.UUID
    }

    func (d *Doc) Clone() *Doc \{
      return &Doc\{Body: d.Body, Clock: d.Clock, Authors: slices.Clone(d.Authors)}
    }
    """

  expect_report(code, 1, [
    "doc.go:19: Doc.Clone: Doc.Body is unknown: the copy has the original's bytes.Buffer, which may hold anything",
    "doc.go:19: Doc.Clone: Doc.Clock is shared: the copy has the original's *big.Int",
    "doc.go:19: Doc.Clone: Doc.Home is omitted: the copy leaves it empty",
    "doc.go:19: Doc.Clone: Doc.Authors[] is unknown: the copy has the original's uuid.UUID, which may hold anything",
    "Checked 1 copy method: 1 shared, 1 omitted, 2 unknown.",
  ])
}

test "an imported type is known by its path, and named as each file writes it" with scenarios {
  with_tool(() => {
    write_file(
      "a.go",
      """
        package editor
        import ("crypto/sha256"; "example.com/go-uuid/v2")
        //snapshot:immutable
        type ID = uuid.UUID
        type Doc struct\{ Owner ID; Readers uuid.List; Sum *[sha256.Size]byte; More }
        func (d Doc) Clone() Doc \{ return d }
        """,
    )

    write_file(
      "b.go",
      """
        package editor
        import (ids "example.com/go-uuid/v2"; "example.org/uuid"; . "net/url")
        type More struct\{ Author ids.UUID; Readers []ids.List; Other uuid.UUID; Home URL }
        """,
    )

    expect run_command("a.go b.go").stdout.replace("a.go:6: Doc.Clone: Doc.", "") == """
      Readers is unknown: the copy has the original's uuid.List, which may hold anything
      Sum is shared: the copy has the original's *[sha256.Size]byte
      More.Readers is shared: the copy has the original's []ids.List
      More.Other is unknown: the copy has the original's uuid.UUID, which may hold anything
      More.Home is unknown: the copy has the original's URL, which may hold anything
      Checked 1 copy method: 2 shared, 0 omitted, 3 unknown.

      """
  })
}

test "an alias declares one imported type unchanging" with scenarios {
  code = """

    import (
      "slices"

      "example.com/uuid"
    )

    //snapshot:immutable
    type ID = uuid.UUID

    type Doc struct \{
      Owner   ID
      Authors []uuid.UUID
      Readers uuid.List
    }

    func (d *Doc) Clone() *Doc \{
      c := *d
      c.Authors = slices.Clone(d.Authors)
      return &c
    }
    """

  expect_report(code, 3, [
    "doc.go:18: Doc.Clone: Doc.Readers is unknown: the copy has the original's uuid.List, which may hold anything",
    "Checked 1 copy method: 0 shared, 0 omitted, 1 unknown.",
  ])
}

test "an imported call leaves unknown only what it touches" with scenarios {
  code = """

    import (
      "fmt"
      "sort"

      "example.com/slices"
    )

    type Doc struct \{
      Title string
      Lines []string
      Tags  []string
      Marks []int
    }

    func (d *Doc) Clone() *Doc \{
      c := &Doc\{Title: fmt.Sprint(d.Title), Marks: d.Marks}
      c.Lines = slices.Clone(d.Lines)
      c.Tags = append(c.Tags, d.Tags...)
      sort.Strings(c.Tags)
      return c
    }
    """

  expect_report(code, 1, [
    "doc.go:17: Doc.Clone: Doc.Lines is unknown: can't follow a call of slices.Clone at doc.go:19",
    "doc.go:17: Doc.Clone: Doc.Tags is unknown: can't follow a call of sort.Strings at doc.go:21",
    "doc.go:17: Doc.Clone: Doc.Marks is shared: the copy has the original's []int",
    "Checked 1 copy method: 1 shared, 0 omitted, 2 unknown.",
  ])
}

// A package whose Clone runs these statements. It shares Marks, and forgets Rev.
fn importing(statements: Str) -> Text {
  """
    import "example.com/lib"
    type Para struct\{ Runs []int }
    type Doc struct\{ Marks []int; Rev int; Other lib.T; lib.Base }
    func pair(a, b int) int \{ if a > b \{ return a }; panic(lib.F()) }
    func each(first int, rest ...any) \{}
    func same[T lib.Kind](v T) T \{ v.Touch(); return v }
    func (d *Doc) Clone() *Doc \{ c := &Doc\{Marks: d.Marks}; {statements}; return c }
    """
}

// Each of these compiles for some lib, and may leave c.Other with something of the original's.
const uses_of_imports: List<Text> = [
  `c.Other = lib.F(d.Other)`,
  `c.Other, _ = d.Other.Clone()`,
  `c.Other = d.Inherited`,
  `c.Other = d.Inherited()`,
  `c.Other = lib.Usual`,
  `c.Other = lib.T(d.Marks)`,
  `c.Other = &Para{d.Marks}`,
  `v := lib.F(); c.Other = &v`,
  `c.Other = lib.T(uintptr(d.Other) + 8)`,
  `c.Other = same(d.Other)`,
  `c.Other = same(lib.F())`,
  `c.Other = d.Other[pair(lib.F()):]`,
  `c.Other = d.Other(Para{Runs: d.Marks}); each(lib.F())`,
  `c.Other = lib.T{Runs: d.Marks}`,
  `k := 1; c.Other = lib.T{k: {len(Para{Runs: nil}.Runs): d.Marks}}`,
  `c.Other = map[int]lib.T{lib.K: d.Other}[lib.K]`,
  `c.Other = append(c.Other, d.Other...)`,
  `n := len(d.Other); c.Other = make(lib.T, n); copy(c.Other, d.Other)`,
  `c.Other.Write(d.Other.Bytes())`,
  `c.Other.Inner.Set(d.Marks)`,
  `c.Other.Runs = d.Marks`,
  `c.Other[0] = d.Marks`,
  `c.Other.Rows[0] = d.Marks`,
  `copy(c.Other[:], d.Other[:])`,
  `lib.Decode(d.Marks, &c.Other)`,
  `var w lib.Writer = &c.Other; w.Write(d.Marks)`,
  `for _, c.Other = range d.Other {}`,
  `c.Other, _ = d.Other["k"]`,
  `c.Other = any(d.Other).(lib.T)`,
  `switch v := d.Other.(type) { case *Para, nil: c.Other = v; case lib.U: c.Other = v }`,
  `switch v := any(&Para{d.Marks}).(type) { case lib.T: c.Other = v }`,
  `if m := (lib.T{}); m != nil { c.Other = d.Other }`,
]

test "what's imported leaves its own field unknown, and hides no other's fault" {
  faults = faults_of(importing(each(uses_of_imports)))
  expect faults.map(as_listed)
    == [".Marks shared", ".Rev omitted", ".Other unknown", ".Base omitted"]
}

test "with imports, code that has a mistake isn't followed" {
  mistake = each(
    `c.Rev = Para{}.Rev`,
    "c.Rev = missing(d.Rev)",
    "c.Rev = other.F(d.Rev); lib.F()",
    "c.Rev = lib.F(missing)",
    "c.Other = missing",
    "c.Marks = d.Rev",
    "c.Rev = pair(d.Rev)",
    "c.Rev, c.Marks = d.Rev",
    `c = &Doc{Other: d.Other, Rev: d.Marks}`,
    "unused := d.Rev",
    "break",
  )

  faults = faults_of(importing(mistake))
  expect faults.map(as_listed) == ["unknown"]
  expect faults[0].reason == "can't follow code that doesn't seem to compile at doc.go:8"
}

// Code beside a Clone that shares its Label, and whether that may then hold something imported.
const label_uses: List<(Text, Bool)> = [
  (
    `func (d *Doc) show() { lib.Print(d.Label, d.Label.String()); d.Label = Name(lib.Text()) }`,
    false,
  ),
  (
    `type Guarded struct{ sync.Mutex; Body lib.Buffer }; func (d *Doc) clear() { d.Label = nil }`,
    false,
  ),
  (`func (d *Doc) drop() { _ = &d.Label }`, false),
  (`type Other interface{ String() string }; var other Other = lib.Usual`, false),
  (`func set[T Label](d *Doc, v T) { d.Label = v }; var _ = set[*lib.Buffer]`, true),
  (`func get[T any]() T { return lib.Usual.(T) }; var _ = Doc{get[Label]()}`, true),
  (`func set[T Label](d *Doc, v T) { d.Label = v; set(d, lib.Usual) }`, true),
  (`type Rich struct{ *lib.Buffer }`, true),
  (`func (d *Doc) set(b *lib.Buffer) { d.Label = b }`, true),
  (`func (d *Doc) set(t *time.Time) { d.Label = t }`, true),
  (`func (d *Doc) set() { d.Label, _ = lib.Parse() }`, true),
  (`func (d *Doc) set() { lib.Decode(&d.Label) }`, true),
  (`func (d *Doc) set() { var v any = lib.Usual; d.Label = v.(Label) }`, true),
  (`func usual() (Label, error) { return lib.Parse() }`, true),
  (`func with(...Label) { with(nil, lib.Usual) }`, true),
  (`var docs = []*Doc{{lib.Usual}}`, true),
]

test "an interface may be shared only if the package puts nothing imported in it" {
  (code, may_hold_imported) = each(label_uses)
  faults = faults_of("""
    import ("sync"; "time"; "example.com/lib")
    type Label interface\{ String() string }
    type Name string
    func (n Name) String() string \{ return string(n) }
    type Doc struct\{ Label Label }
    func (d Doc) Clone() Doc \{ return d }
    {code}
    """)

  expect faults.map(as_listed) == if may_hold_imported { [".Label unknown"] } else { [] }
}

test "bad syntax is refused, even with imports" with scenarios {
  code = """

    import "slices"

    type Doc struct\{ Tags []string }

    func (d *Doc) Clone() *Doc \{
      return &Doc\{Tags: slices.Clone(d.Tags}
    }
    """

  with_tool(() => {
    write_file("doc.go", "package editor\n{code}")
    ran = run_command("doc.go")
    expect ran.exit_code == 2 and ran.stdout == "" and ran.stderr.contains("doc.go:8")
  })
}
