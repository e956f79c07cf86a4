// A field that's marked with //snapshot:skip may be left out or reset. Nothing else is excused.
import server/scenarios
import ../main { expect_report, one_shared }
import ./faults { as_listed, faults_of, listed }

test "a marked field may be left out or given a constant" with scenarios {
  code = """

    import "slices"

    type Doc struct \{
      Lines []string
      // layout has the breaks of each line.
      //snapshot:skip rebuilt on demand
      layout   map[int][]int
      Dirty    bool //snapshot:skip
      ReadOnly bool //snapshot:skip always set in a snapshot
    }

    func (d *Doc) Snapshot() *Doc \{
      return &Doc\{Lines: slices.Clone(d.Lines), ReadOnly: true}
    }

    func (d *Doc) Clone() *Doc \{
      return &Doc\{Lines: slices.Clone(d.Lines), layout: map[int][]int\{}, Dirty: d.Dirty}
    }
    """

  expect_report(code, 0, ["Checked 2 copy methods: 0 shared, 0 omitted, 0 unknown."])
}

// A type, and ways to give it nothing of the original's.
const resets: List<(Text, List<Text>)> = [
  ("int", ["0", "-1", "math.MaxInt"]),
  ("bool", ["false", "true"]),
  ("time.Duration", ["time.Second"]),
  ("fs.FileMode", ["0", "0o644", "fs.FileMode(1)", "usual"]),
  ("[]fs.FileMode", ["nil", `[]fs.FileMode{1}`, "make([]fs.FileMode, 3)"]),
  ("[]byte", [`[]byte("?")`, `[]byte{}`]),
  ("[2]int", [`[2]int{}`, `[2]int{1, 2}`, `[2]int{1: 2}`]),
  (`[]struct{}`, [`make([]struct{}, 2)`]),
  ("map[string]bool", ["nil", `map[string]bool{}`, `map[string]bool{"a": true, "b": false}`]),
  ("Pos", [`Pos{}`, `Pos{Line: 1}`, "start()"]),
  ("*Pos", ["nil", "new(Pos)", `&Pos{1, []int{8}}`]),
  ("*Doc", ["nil", `&Doc{}`]),
  ("any", ["nil", "1", `&Pos{}`]),
  ("chan int", ["nil", "make(chan int)"]),
  ("[]func() Pos", ["nil", `[]func() Pos{start}`]),
  ("big.Int", [`big.Int{}`]),
  ("*big.Int", ["nil", "new(big.Int)"]),
]

test "a marked field that's left out or reset is no fault, wherever its struct is" {
  (type_name, values) = each(resets)
  value = each(values)
  body =
    each(`c.N = p.N`, "c = p; c.Cache = {value}", "c.N = p.N; if p.N > 1 \{ c.Cache = {value} }")

  faults = faults_of("""
    import ("io/fs"; "math"; "math/big"; "time")
    const usual fs.FileMode = 0o600
    type Pos struct\{ Line int; Tabs []int }
    type Page struct \{
      Cache {type_name} //snapshot:skip
      N int
    }
    type Doc struct\{ First Page; Rest []Page; Cache bool }
    func start() Pos \{ return Pos\{Line: 1} }
    func (p Page) dup() (c Page) \{ {body}; return c }
    func (d Doc) Clone() (c Doc) \{
      for _, page := range d.Rest \{ c.Rest = append(c.Rest, page.dup()) }
      return Doc\{First: d.First.dup(), Rest: c.Rest}
    }
    """)

  expect faults.map(as_listed) == [".Cache omitted"]
}

test "a tree may leave out its marked parents" with scenarios {
  code = """

    type Node struct \{
      Text   string
      Kids   []*Node
      Parent *Node //snapshot:skip set when the snapshot is restored
    }

    func (n *Node) Clone() *Node \{
      c := &Node\{Text: n.Text}
      for _, kid := range n.Kids \{
        c.Kids = append(c.Kids, kid.Clone())
      }
      return c
    }
    """

  expect_report(code, 0, ["Checked 1 copy method: 0 shared, 0 omitted, 0 unknown."])
}

test "a mark excuses no field beside it" with scenarios {
  code = """

    type Doc struct \{
      Title string
      Dirty bool //snapshot:skip
      Rev   int
      //snapshot:skip
      words []string
      Tags  []string
    }

    func (d *Doc) Clone() *Doc \{
      return &Doc\{Tags: d.Tags}
    }
    """

  expect_report(code, 1, [
    "doc.go:12: Doc.Clone: Doc.Title is omitted: the copy leaves it empty",
    "doc.go:12: Doc.Clone: Doc.Rev is omitted: the copy leaves it empty",
    "doc.go:12: Doc.Clone: Doc.Tags is shared: the copy has the original's []string",
    "Checked 1 copy method: 1 shared, 2 omitted, 0 unknown.",
  ])
}

test "a mark holds in a helper, but not for a namesake in another type" with scenarios {
  code = """

    type Para struct \{
      Text  string
      Width int //snapshot:skip measured again when it's drawn
    }

    type Doc struct \{
      Paras []*Para
      Width int
    }

    func copyPara(p *Para) *Para \{
      return &Para\{Text: p.Text}
    }

    func (d *Doc) Clone() *Doc \{
      c := &Doc\{}
      for _, p := range d.Paras \{
        c.Paras = append(c.Paras, copyPara(p))
      }
      return c
    }
    """

  expect_report(code, 1, [
    "doc.go:17: Doc.Clone: Doc.Width is omitted: the copy leaves it empty",
    "Checked 1 copy method: 0 shared, 1 omitted, 0 unknown.",
  ])
}

test "only the exact mark counts, and only on a field" with scenarios {
  code = """

    //snapshot:skip
    type Stats struct\{ Words int }

    type Doc struct \{
      Stats Stats
      A     int // snapshot:skip
      B     int //snapshot:skipped
      C     int //snapshot:skip
    }

    //snapshot:skip
    func (d *Doc) Clone() *Doc \{
      return &Doc\{}
    }
    """

  expect_report(code, 1, [
    "doc.go:14: Doc.Clone: Doc.Stats is omitted: the copy leaves it empty",
    "doc.go:14: Doc.Clone: Doc.A is omitted: the copy leaves it empty",
    "doc.go:14: Doc.Clone: Doc.B is omitted: the copy leaves it empty",
    "Checked 1 copy method: 0 shared, 3 omitted, 0 unknown.",
  ])
}

test "a struct with only marked fields may be left out, but nothing else around one"
    with scenarios {
  code = """

    type Cache struct \{
      hits int            //snapshot:skip
      seen map[string]int //snapshot:skip
    }

    type View struct \{
      Zoom   int
      scroll int //snapshot:skip
    }

    type Doc struct \{
      Title  string
      Cache  Cache
      View   View
      Spare  *Cache
      Caches []Cache
    }

    func (d *Doc) Clone() *Doc \{
      return &Doc\{Title: d.Title}
    }
    """

  expect_report(code, 1, [
    "doc.go:21: Doc.Clone: Doc.View is omitted: the copy leaves it empty",
    "doc.go:21: Doc.Clone: Doc.Spare is omitted: the copy leaves it empty",
    "doc.go:21: Doc.Clone: Doc.Caches is omitted: the copy leaves it empty",
    "Checked 1 copy method: 0 shared, 3 omitted, 0 unknown.",
  ])
}

// A field's type, what it's given, and its fault.
const around_marks: List<(Text, Text, Text)> = [
  ("Cache", `Cache{}`, ""),
  ("Cache", `Cache{hits: 1}`, ""),
  ("Cache", "d.F", ".F.seen shared"),
  (`struct{ A, B Cache; mu [2]sync.Mutex }`, `Doc{}.F`, ""),
  (`struct{ A Cache; N int }`, `Doc{}.F`, ".F omitted"),
  (`struct{ A *Cache }`, `Doc{}.F`, ".F omitted"),
  ("*Cache", "nil", ".F omitted"),
  ("*Cache", "new(Cache)", ""),
  ("*Cache", "d.F", ".F shared"),
  ("[2]Cache", `Doc{}.F`, ".F omitted"),
  ("[2]Cache", `[2]Cache{}`, ""),  // A literal gives it items, which may be empty.
  ("map[int]Cache", "nil", ".F omitted"),
  ("[]Cache", "make([]Cache, len(d.F))", ""),
  ("[]Cache", "make([]Cache, 1)", ".F omitted"),
  ("[]Cache", `[]Cache{}`, ".F[] omitted"),
]

test "only a struct may be left out for its marks, and a list of them keeps its length" {
  (type_name, value, fault) = each(around_marks)
  faults = faults_of("""
    import "sync"
    type Cache struct \{
      sync.Mutex
      hits int //snapshot:skip
      seen []int //snapshot:skip
    }
    type Doc struct\{ F {type_name} }
    func (d Doc) Clone() Doc \{ return Doc\{{value}} }
    """)

  expect listed(faults) == fault
}

test "--all calls a marked field of any type fresh, and lists nothing below it" with scenarios {
  code = """

    import "bytes"

    type Stats struct\{ Words, Chars int }

    type Layout struct\{ Breaks []int }

    type Doc struct \{
      Stats //snapshot:skip
      Title string
      //snapshot:skip
      layout  *Layout
      X, Y    int          //snapshot:skip
      scratch bytes.Buffer //snapshot:skip
    }

    func (d *Doc) Clone() *Doc \{
      return &Doc\{Title: d.Title, layout: &Layout\{}, X: -1}
    }
    """

  expect_report(
    code,
    0,
    [
      "doc.go:18: Doc.Clone: Doc.Stats is fresh",
      "doc.go:18: Doc.Clone: Doc.Title is fresh",
      "doc.go:18: Doc.Clone: Doc.layout is fresh",
      "doc.go:18: Doc.Clone: Doc.X is fresh",
      "doc.go:18: Doc.Clone: Doc.Y is fresh",
      "doc.go:18: Doc.Clone: Doc.scratch is fresh",
      "Checked 1 copy method: 0 shared, 0 omitted, 0 unknown.",
    ],
    "--all",
  )
}

test "--all lists only the faults below a marked field, however it's reached" with scenarios {
  code = """
    type Pos struct\{ Line int; Tabs []int }
    type Node struct \{
      draft *Node //snapshot:skip
      spots []Pos //snapshot:skip
      At    Pos
    }
    func (n *Node) Clone() *Node \{
      c := &Node\{n.draft.Clone(), append([]Pos(nil), n.spots...), n.At}
      c.At.Tabs = append([]int(nil), n.At.Tabs...)
      return c
    }
    """

  expect_report(
    code,
    1,
    [
      "doc.go:8: Node.Clone: Node.draft is fresh",
      "doc.go:8: Node.Clone: Node.spots is fresh",
      "doc.go:8: Node.Clone: Node.spots[].Tabs is shared: the copy has the original's []int",
      "doc.go:8: Node.Clone: Node.At is fresh",
      "doc.go:8: Node.Clone: Node.At.Line is fresh",
      "doc.go:8: Node.Clone: Node.At.Tabs is fresh",
      one_shared,
    ],
    "--all",
  )
}

test "a mark excuses neither sharing nor a field that's filled from another" with scenarios {
  code = """

    type Doc struct \{
      Title  string
      layout map[int][]int //snapshot:skip
      words  []string      //snapshot:skip
      X, Y   int           //snapshot:skip
    }

    func (d *Doc) Clone() *Doc \{
      c := *d
      c.words = nil
      c.Y = d.X
      return &c
    }
    """

  expect_report(code, 1, [
    "doc.go:10: Doc.Clone: Doc.layout is shared: the copy has the original's map[int][]int",
    "doc.go:10: Doc.Clone: Doc.Y is omitted: it's filled from X instead",
    "Checked 1 copy method: 1 shared, 1 omitted, 0 unknown.",
  ])
}
