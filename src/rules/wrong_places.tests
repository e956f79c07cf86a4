// A field that gets another's contents isn't fresh, and its reason says where they're from.
import server/scenarios
import ../main { expect_report, one_omitted, one_shared, one_unknown }
import ./faults { faults_of }

fn sections(last_statement: Str) -> Text {
  """
    func (d *Doc) Clone() *Doc \{
      c := *d
      c.Header.Runs = ints(d.Header.Runs)
      {last_statement}
      return &c
    }
    func ints(l []int) []int \{ return append([]int(nil), l...) }
    type Section struct\{ Runs []int }
    type Doc struct\{ Header, Footer Section }
    """
}

test "a list that's filled from one of the same name is unknown" with scenarios {
  expect_report(sections("c.Footer.Runs = ints(d.Header.Runs)"), 3, [
    "doc.go:2: Doc.Clone: Doc.Footer.Runs[] is unknown: it's filled from Doc.Header.Runs instead",
    one_unknown,
  ])
}

test "a field that's both misplaced and shared is reported as shared" with scenarios {
  expect_report(sections("c.Footer.Runs = d.Header.Runs"), 1, [
    "doc.go:2: Doc.Clone: Doc.Footer.Runs is shared: the copy has the original's []int",
    one_shared,
  ])
}

test "a source that isn't beside the field is named by its full path" with scenarios {
  name = each("Col", "Line")
  code = """
    func (s *Selection) Clone() *Selection \{
      return &Selection\{Pos\{s.Start.Line, s.Start.Col}, Pos\{s.End.Line, s.Start.{name}}}
    }
    type Pos struct\{ Line, Col int }
    type Selection struct\{ Start, End Pos }
    """

  reason = "it's filled from Selection.Start.{name} instead"
  line = "doc.go:2: Selection.Clone: Selection.End.Col is unknown: {reason}"
  expect_report(code, 3, [line, one_unknown])
}

test "an item's field that's filled from the document's is unknown" with scenarios {
  code = """
    func (d *Doc) Clone() *Doc \{
      c := &Doc\{ID: d.ID}
      for _, p := range d.Paras \{ c.Paras = append(c.Paras, Para\{ID: d.ID, Text: p.Text}) }
      return c
    }
    type Para struct\{ ID int; Text string }
    type Doc struct\{ ID int; Paras []Para }
    """

  expect_report(code, 3, [
    "doc.go:2: Doc.Clone: Doc.Paras[].ID is unknown: it's filled from Doc.ID instead",
    one_unknown,
  ])
}

test "a field that's filled from the one beside it on just one path is omitted" with scenarios {
  condition = each("d.Square", "d.Height == 0")
  code = """
    func (d *Page) Clone() *Page \{
      c := *d
      if {condition} \{ c.Height = d.Width }
      return &c
    }
    type Page struct\{ Width, Height int; Square bool }
    """

  expect_report(code, 1, [
    "doc.go:2: Page.Clone: Page.Height is omitted: it's filled from Width instead",
    one_omitted,
  ])
}

test "a link from a copied child back to the copy is fresh" with scenarios {
  code = """
    func (d *Doc) Clone() *Doc \{
      c := &Doc\{ID: d.ID}
      c.Header.Runs = ints(d.Header.Runs)
      c.Footer.Runs = ints(d.Footer.Runs)
      for _, p := range d.Paras \{ c.Paras = append(c.Paras, &Para\{p.ID, c}) }
      return c
    }
    func ints(l []int) []int \{ return append([]int(nil), l...) }
    type Section struct\{ Runs []int }
    type Para struct\{ ID int; Owner *Doc }
    type Doc struct\{ ID int; Header, Footer Section; Paras []*Para }
    """

  expect_report(code, 0, ["Checked 1 copy method: 0 shared, 0 omitted, 0 unknown."])
}

test "a slip in a helper is named from the type that the helper copies" with scenarios {
  code = """
    func (d Doc) Clone() Doc \{ return Doc\{d.Selection.dup()} }
    func (s *Selection) dup() *Selection \{ return &Selection\{s.Start, Pos\{s.Start.Col}} }
    type Pos struct\{ Col int }
    type Selection struct\{ Start, End Pos }
    type Doc struct\{ Selection *Selection }
    """

  reason = "it's filled from Selection.Start.Col instead (in Selection.dup)"
  line = "doc.go:2: Doc.Clone: Doc.Selection.End.Col is unknown: {reason}"
  expect_report(code, 3, [line, one_unknown])
}

test "--all calls nothing fresh that's inside a misplaced field" with scenarios {
  code = """
    func (s Selection) Clone() Selection \{ s.End = {each("s.Start", "s.Start.dup()")}; return s }
    func (p Pos) dup() Pos \{ return Pos\{p.Col} }
    type Pos struct\{ Col int }
    type Selection struct\{ Start, End Pos; Ended bool }
    """

  lines = [
    "doc.go:2: Selection.Clone: Selection.Start is fresh",
    "doc.go:2: Selection.Clone: Selection.Start.Col is fresh",
    "doc.go:2: Selection.Clone: Selection.End is omitted: it's filled from Start instead",
    "doc.go:2: Selection.Clone: Selection.Ended is fresh",
    one_omitted,
  ]

  expect_report(code, 1, lines, "--all")
}

// `helper` is the body of a Section's dup.
fn pointed_sections(body: Str, helper: Str) -> Text {
  """
    func (d *Doc) Clone() *Doc \{ {body} }
    func (s *Section) dup() *Section \{ {helper} }
    type Section struct\{ Runs []int }
    type Doc struct\{ Header, Footer *Section }
    """
}

const never_nil = "return &Section\{append([]int(nil), s.Runs...)}"

const keeps_nil = "if s == nil \{ return nil }; {never_nil}"

test "a pointer that's copied from the one beside it is told which" with scenarios {
  body = each(
    "return &Doc\{Header: d.Header.dup(), Footer: d.Header.dup()}",
    "c := &Doc\{Header: d.Header.dup()}; if d.Footer != nil \{ c.Footer = d.Header.dup() }; return c",
  )

  expect_report(pointed_sections(body, each(keeps_nil, never_nil)), 1, [
    "doc.go:2: Doc.Clone: Doc.Footer is omitted: it's filled from Header instead",
    one_omitted,
  ])
}

test "a pointer that's copied from its own place under the wrong test may be empty" with scenarios {
  body = "c := &Doc\{Header: d.Header.dup()}; if d.Header != nil \{ c.Footer = d.Footer.dup() }; return c"
  expect_report(pointed_sections(body, keeps_nil), 1, [
    "doc.go:2: Doc.Clone: Doc.Footer is omitted: the copy may leave it empty",
    one_omitted,
  ])
}

test "a pointer that's the very one beside it is shared" with scenarios {
  body = "return &Doc\{Header: d.Header.dup(), Footer: d.Header}"
  expect_report(pointed_sections(body, keeps_nil), 1, [
    "doc.go:2: Doc.Clone: Doc.Footer is shared: the copy has the original's *Section",
    one_shared,
  ])
}

test "a pointer to a number that's copied without a helper is told which" with scenarios {
  code = """
    func (r *Range) Clone() *Range \{
      c := &Range\{}
      if r.Min != nil \{ v := *r.Min; c.Min = &v }
      if r.Min != nil \{ v := *r.Min; c.Max = &v }
      return c
    }
    type Range struct\{ Min, Max *int }
    """

  expect_report(code, 1, [
    "doc.go:2: Range.Clone: Range.Max is omitted: it's filled from Min instead",
    one_omitted,
  ])
}

test "each of a tree's swapped sides is told the other" with scenarios {
  code = """
    func (r *Rope) Clone() *Rope \{
      if r == nil \{ return nil }
      return &Rope\{Text: r.Text, Left: r.Right.Clone(), Right: r.Left.Clone()}
    }
    type Rope struct\{ Text string; Left, Right *Rope }
    """

  expect_report(code, 1, [
    "doc.go:2: Rope.Clone: Rope.Left is omitted: it's filled from Right instead",
    "doc.go:2: Rope.Clone: Rope.Right is omitted: it's filled from Left instead",
    "Checked 1 copy method: 0 shared, 2 omitted, 0 unknown.",
  ])
}

test "a reason that names the field beside it names the helper that did so" with scenarios {
  code = """
    func (d Doc) Clone() Doc \{
      if d.Range.Max == nil \{ return Doc\{d.Range.open()} }
      return Doc\{d.Range.dup()}
    }
    func (r Range) open() Range \{ low := *r.Min; return Range\{Min: &low} }
    func (r Range) dup() Range \{ low, high := *r.Min, *r.Min; return Range\{&low, &high} }
    type Range struct\{ Min, Max *int }
    type Doc struct\{ Range Range }
    """

  expect_report(code, 1, [
    "doc.go:2: Doc.Clone: Doc.Range.Max is omitted: it's filled from Min instead (in Range.dup)",
    one_omitted,
  ])
}

// What ways_to_copy needs, besides a Doc that has a number N.
const positions = """
  type Pos struct\{ Line, Col int }
  type Span struct\{ Start, End *Pos }
  type Mark interface\{ twin() Mark }
  func (p *Pos) dup() *Pos \{ if p == nil \{ return nil }; return &Pos\{p.Line, p.Col} }
  func (p *Pos) twin() Mark \{ return p.dup() }
  func (d *Doc) shell() *Doc \{ return &Doc\{N: d.N} }
  """

// A field's type, and statements that copy to c.Last, in which `from` stands for a field.
const ways_to_copy: List<(Text, Text)> = [
  ("int", `c.Last = from`),
  ("Pos", `c.Last = from`),
  ("Pos", `c.Last = *from.dup()`),
  ("*int", `if from != nil { n := *from; c.Last = &n }`),
  ("**int", `n := **from; p := &n; c.Last = &p`),
  ("*[1]Pos", `c.Last = &[1]Pos{{from[0].Line, from[0].Col}}`),
  (`*struct{}`, `if from != nil { e := *from; c.Last = &e }`),
  ("*Pos", `c.Last = from.dup()`),
  ("*Pos", `c.Last = from.dup(); c.Last.Col = from.Col`),
  ("*Pos", `if from != nil { p := *from; c.Last = &p }`),
  ("*Pos", `if from != nil { c.Last = &Pos{from.Line, from.Col} }`),
  ("*Pos", `if from != nil { c.Last = &Pos{Line: from.Line} }`),
  ("*Span", `if from != nil { c.Last = &Span{from.Start.dup(), &Pos{from.End.Line, 1}} }`),
  ("*Doc", `c.Last = from.shell()`),
  ("[]Pos", `for _, p := range from { c.Last = append(c.Last, Pos{p.Line, p.Col}) }`),
  ("[]*Pos", `for _, p := range from { c.Last = append(c.Last, &Pos{p.Line, p.Col}) }`),
  ("[2]*Pos", `for i, p := range from { c.Last[i] = &Pos{p.Line, p.Col} }`),
  ("Mark", `if from != nil { c.Last = from.twin() }`),
  ("Mark", `if p, ok := from.(*Pos); ok { q := *p; c.Last = &q }`),
  ("Mark", `if p, ok := from.(*Pos); ok { c.Last = &Pos{p.Line, p.Col} }`),
]

test "an omitted field is told the one beside it exactly if it's filled from that" {
  (type_name, copying) = each(ways_to_copy)
  source = each("First", "Last")
  statements = "\{ {copying.replace("from", "d.{source}")} }"
  own = "\{ {copying.replace("from", "d.Last")} }"
  body = each(
    "if d.N > 1 {statements}",
    "if d.N > 1 {own} else if d.N < 1 {statements}",
    "if d.N > 1 \{ return c }; if d.N < 1 {statements} else {own}",
  )

  code = """
    {positions}
    type Doc struct\{ N int; First, Last {type_name} }
    func (d *Doc) Clone() (c Doc) \{ {body}; return c }
    """

  findings = faults_of(code)
  last = findings.first_where(finding => finding.field == ".Last") else panic("it may be empty")
  expect last.verdict == :omitted
  expect (last.reason == "it's filled from First instead") == (source == "First")
  expect source == "First" or not findings.any(finding => finding.reason.contains("filled from"))
}

test "a mark never hides that a field is filled from the one beside it" {
  // An empty struct has no contents to be filled from.
  (type_name, copying) = each(ways_to_copy.filter(way => way.0 != `*struct{}`))
  source = each("First", "Last")
  faults = faults_of("""
    {positions}
    type Doc struct \{
      N int
      First, Last {type_name} //snapshot:skip
    }
    func (d *Doc) Clone() (c Doc) \{
      if c.N = d.N; d.N > 1 \{ {copying.replace("from", "d.{source}")} }
      return c
    }
    """)

  expect faults.is_empty() == (source == "Last")
  expect faults.all(fault => fault.field.starts_with(".Last") and fault.reason.contains("First"))
}

test "a conversion doesn't hide the wrong field" with scenarios {
  code = """
    func (d *Page) Clone() *Page \{
      return &Page\{d.Width, int64(d.Width), []rune(string(d.Title)), []rune(string(d.Title))}
    }
    type Page struct\{ Width int32; Height int64; Title, Body []rune }
    """

  expect_report(code, 1, [
    "doc.go:2: Page.Clone: Page.Height is omitted: it's filled from Width instead",
    "doc.go:2: Page.Clone: Page.Body[] is unknown: it's filled from Title instead",
    "Checked 1 copy method: 0 shared, 1 omitted, 1 unknown.",
  ])
}

// A field's type, a plain copy of `from`, and one that's made by conversions.
const conversions: List<(Text, Text, Text)> = [
  ("int", "from", "int(int64(from))"),
  ("int", "from", "int(float64(uint8(from)))"),
  ("int", "from", "as[int](as[int64](from))"),
  ("rune", "from", "[]rune(string(from))[0]"),
  ("string", "from", "string([]rune(from))"),
  ("string", "from", "string(append([]byte(nil), from...))"),
  ("[]rune", "append([]rune(nil), from...)", "[]rune(string(from))"),
  ("[]byte", "append([]byte(nil), from...)", "append([]byte(nil), string(from[:])...)"),
]

test "a conversion makes no difference to what's reported" {
  (type_name, plain, converted) = each(conversions)
  from = each("d.Last", "d.First", "d.Inner.Last", "d.List[0]", "c.Last", "newDoc().Last")
  reports = [plain, converted].map(copying => faults_of("""
    type Doc struct\{ First, Last Kind; Inner struct\{ Last Kind }; List []Kind }
    type Kind = {type_name}
    func as[To, From int | int64](n From) To \{ return To(n) }
    func newDoc() Doc \{ return Doc\{Last: Kind{if type_name[0] == '[' { `{65}` } else { "(65)" }}} }
    func (d Doc) Clone() (c Doc) \{ c.Last = {copying.replace("from", from)}; return c }
    """))

  expect reports[1].any(fault => fault.field == ".Last") == (from != "d.Last")

  // The text for a zero rune isn't empty, so that's omitted as a constant.
  if (type_name, from) != ("rune", "c.Last") { expect reports[1] == reports[0] }
}
