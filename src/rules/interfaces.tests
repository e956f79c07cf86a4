// An interface has to hold the original's type, even if that's an empty struct.
import server/scenarios
import ../main { expect_report, one_omitted }
import ../report { Finding }
import ./faults { faults_of, listed }

test "a method that returns an interface passes only if that holds its own type" {
  receiver = each("Bold", "*Bold")
  returned = each("Span", "any")
  made = each("Bold\{b.Text}", "&Bold\{b.Text}", "Italic\{b.Text}", "&Italic\{b.Text}", "Rule\{}")
  body = each("return {made}", `if b.Text > "a" ` + "\{ return {made} }; return Bold\{b.Text}")
  faults = faults_of("""
    type Span interface\{ isSpan() }
    type Rule struct\{}
    type Bold struct\{ Text string }
    type Italic Bold
    func (Rule) isSpan() \{}
    func (Bold) isSpan() \{}
    func (Italic) isSpan() \{}
    func (b {receiver}) Clone() {returned} \{ {body} }
    """)

  expect faults.is_empty() == made.contains("Bold")
}

test "an empty struct doesn't hide a forgotten interface" with scenarios {
  code = """
    type Sel interface\{ sel() }

    type None struct\{}

    type Range struct\{ From, To int }

    func (None) sel()  \{}
    func (Range) sel() \{}

    type Doc struct \{
      Title string
      Sel   Sel
    }

    func New() *Doc \{ return &Doc\{Sel: None\{}} }

    func (d *Doc) Clone() *Doc \{
      c := New()
      c.Title = d.Title
      return c
    }
    """

  expect_report(code, 1, [
    "doc.go:18: Doc.Clone: Doc.Sel.(None) is omitted: the copy leaves it empty",
    one_omitted,
  ])
}

test "an empty struct may stand for itself or for nil, or be added" with scenarios {
  code = """
    type Sel interface\{ dup() Sel }

    type None struct\{}

    type Range struct\{ From, To int }

    func (None) dup() Sel    \{ return None\{} }
    func (r Range) dup() Sel \{ return r }

    type Doc struct \{
      Sel, Mark, Found Sel
      Past             []Sel
    }

    func (d *Doc) Clone() *Doc \{
      c := &Doc\{}
      if d.Sel == nil \{
        c.Sel = None\{}
      } else \{
        c.Sel = d.Sel.dup()
      }
      switch m := d.Mark.(type) \{
      case None:
        c.Mark = None\{}
      case Range:
        c.Mark = m
      }
      switch f := d.Found.(type) \{
      case Range:
        c.Found = f
      default:
        c.Found = None\{}
      }
      c.Past = append(c.Past, d.Past...)
      c.Past = append(c.Past, None\{})
      return c
    }
    """

  expect_report(code, 0, ["Checked 1 copy method: 0 shared, 0 omitted, 0 unknown."])
}

// A Sel is a Range, an Italic or a None, which has these fields. In `statements`, NONE is a value
// of that type, and TYPE is how a Sel holds it.
fn selecting(field: Str, fields: Str, star: Str, statements: Str) -> Text {
  code = """
    type Sel interface\{ dup() Sel; isNone() bool }
    type (Range struct\{ N int }; Italic struct\{}; None struct\{ {fields} })
    type Doc struct\{ N int; F {field} }
    func (r Range) dup() Sel \{ return r }
    func (Italic) dup() Sel \{ return Italic\{} }
    func (TYPE) dup() Sel \{ return NONE }
    func (Range) isNone() bool \{ return false }
    func (Italic) isNone() bool \{ return false }
    func (TYPE) isNone() bool \{ return true }
    func isSet(s Sel) bool \{ _, ok := s.(TYPE); return s != nil && !ok }
    func (d Doc) Clone() (c Doc) \{ c.N = d.N; {statements}; return c }
    """

  code.replace("TYPE", "{star}None").replace("NONE", "{star.replace("*", "&")}None\{}")
}

const blank_fields: List<Text> = ["", `inner struct{}`, "hits int //snapshot:skip\n"]

test "an empty struct in place of another type is omitted, just as one with a field is" {
  (field, statements) = each(
    ("Sel", "c.F = NONE"),
    ("any", "c.F = NONE"),
    ("[1]Sel", `c.F = [1]Sel{NONE}`),
    ("Sel", `if d.F != nil { c.F = NONE }`),
    ("Sel", `if d.N > 1 { c.F = NONE }`),
    ("Sel", `switch s := d.F.(type) { case Range: c.F = s; default: c.F = NONE }`),
    ("Sel", `switch d.F.(type) { case Italic: c.F = NONE; default: panic(0) }`),
    ("Sel", `switch d.F.(type) { case TYPE, Italic: c.F = NONE; default: panic(0) }`),
    ("Sel", `c.F = NONE; if r, ok := d.F.(Range); ok { c.F = r }`),
    ("Sel", `s := d.F; switch s.(type) { default: }; if s == (Italic{}) { panic(0) }; c.F = NONE`),
    ("Sel", `if d.F.isNone() { panic(0) }; c.F = NONE`),
    ("Sel", `if !d.F.isNone() && d.N > 1 { panic(0) }; c.F = NONE`),
    ("[]Sel", `for range d.F { c.F = append(c.F, NONE) }`),
    (
      "[]Sel",
      `for _, s := range d.F { switch s.(type) { case Range: default: s = NONE }; c.F = append(c.F, s) }`,
    ),
    ("[]Sel", `c.F = make([]Sel, len(d.F)); for i := range d.F { c.F[i] = NONE }`),
    ("map[int]Sel", `c.F = map[int]Sel{}; for k := range d.F { c.F[k] = NONE }`),
  )

  star = each("", "*")
  wanted = faults_of(selecting(field, "N int", star, statements))
  expect faults_of(selecting(field, each(blank_fields), star, statements)) == wanted
  expect wanted is [Finding { verdict: :omitted, .. }]
}

test "an empty struct passes where the original has that type or nil, or where it's only added" {
  (field, statements) = each(
    ("Sel", "c.F = d.F.dup()"),
    ("Sel", `c.F = NONE; if d.F != nil { c.F = d.F.dup() }`),
    ("Sel", `if d.F != nil { c.F = d.F.dup() }; if c.F == nil { c.F = NONE }`),
    ("Sel", `c.F = NONE; switch s := d.F.(type) { case Range, Italic: c.F = s }`),
    ("Sel", `switch s := d.F.(type) { case TYPE: c.F = s.dup(); default: c.F = s }`),
    ("any", `switch d.F.(type) { case nil, TYPE: c.F = NONE; default: panic(0) }`),
    ("Sel", `if _, ok := d.F.(TYPE); ok { c.F = NONE } else { c.F = d.F.dup() }`),
    (
      "Sel",
      `c.F = NONE; if r, ok := d.F.(Range); ok { c.F = r }; if i, ok := d.F.(Italic); ok { c.F = i }`,
    ),
    ("Sel", `if d.F.isNone() { c.F = NONE } else { c.F = d.F.dup() }`),
    ("Sel", `c.F = NONE; if isSet(d.F) { c.F = d.F.dup() }`),
    ("Sel", `if d.F == (Italic{}) { c.F = Italic{} } else { c.F = d.F.dup() }`),
    ("Sel", `if Sel(Italic{}) != d.F { c.F = d.F.dup() } else { c.F = Italic{} }`),
    (
      "Sel",
      `switch s := d.F.(type) { case interface{ dup() Sel }: c.F = s.dup(); default: c.F = NONE }`,
    ),
    ("Sel", `s := d.F; switch s.(type) { case TYPE: s = NONE; default: }; c.F = s.dup()`),
    ("Sel", "c.F = d.F.(Italic)"),
    ("[]Sel", `for _, s := range d.F { c.F = append(c.F, s.dup(), NONE) }`),
    (
      "[]Sel",
      `for _, s := range d.F { c.F = append(c.F, NONE); switch s.(type) { case TYPE: s = NONE; default: }; c.F = append(c.F, s) }`,
    ),
    ("map[int]Sel", `c.F = map[int]Sel{1: NONE}; for k, s := range d.F { c.F[k] = s.dup() }`),
  )

  expect faults_of(selecting(field, each(blank_fields), each("", "*"), statements)) == []
}

test "an empty struct passes untested exactly if the interface can hold nothing else" {
  (other, faults) = each(
    ("", ""),
    (`type All struct{ None }`, ".F.(None) omitted, .L[].(None) omitted"),
    (`type Of[T any] struct{ None }`, ".F.(None) omitted, .L[].(None) omitted"),
  )

  found = faults_of("""
    type Sel interface\{ sel() }
    type None struct\{}
    type Doc struct\{ F Sel; L []Sel }
    func (None) sel() \{}
    func (d Doc) Clone() (c Doc) \{ for range d.L \{ c.L = append(c.L, None\{}) }; return Doc\{None\{}, c.L} }
    {other}
    """)

  expect listed(found) == faults
}

test "each type's copier is checked through a recursive interface" with scenarios {
  code = """

    type Block interface\{ dup() Block }

    type Para struct\{ Runs []int }

    type Quote struct \{
      Blocks []Block
      Source string
    }

    func (p *Para) dup() Block \{ return &Para\{p.Runs} }

    func (q *Quote) dup() Block \{
      c := &Quote\{}
      for _, b := range q.Blocks \{
        c.Blocks = append(c.Blocks, b.dup())
      }
      return c
    }

    type Doc struct\{ Body Block }

    func (d *Doc) Clone() *Doc \{ return &Doc\{d.Body.dup()} }
    """

  expect_report(code, 1, [
    "doc.go:24: Doc.Clone: Doc.Body.(*Para).Runs is shared: the copy has the original's []int (in Block.dup)",
    "doc.go:24: Doc.Clone: Doc.Body.(*Quote).Source is omitted: the copy leaves it empty (in Block.dup)",
    "Checked 1 copy method: 1 shared, 1 omitted, 0 unknown.",
  ])
}

test "an empty struct that's chosen by a kind's name can't be told from a slip" with scenarios {
  code = """

    type Sel interface\{ kind() string }

    type None struct\{}

    type Range struct\{ From, To int }

    func (None) kind() string  \{ return "none" }
    func (Range) kind() string \{ return "range" }

    type Doc struct\{ Sel, Found Sel }

    func (d *Doc) Clone() *Doc \{
      c := *d
      if d.Sel.kind() == "none" \{
        c.Sel = None\{}
      }
      if _, ok := d.Found.(None); ok \{
        c.Found = None\{}
      }
      return &c
    }
    """

  expect_report(code, 1, [
    "doc.go:14: Doc.Clone: Doc.Sel.(None) is omitted: the copy leaves it empty",
    one_omitted,
  ])
}
