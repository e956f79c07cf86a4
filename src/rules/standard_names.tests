// The standard copiers, locks and times that are understood.
import server/scenarios
import ../main { expect_report }
import ./faults { as_listed, faults_of }

test "a lock and a time are fresh, and a standard copier copies one level" with scenarios {
  code = """

    import (
      "maps"
      "slices"
      "sync"
      "time"
    )

    type Para struct\{ Text []rune }

    type Doc struct \{
      mu    sync.RWMutex
      Saved time.Time
      Tags  []string
      Paras []*Para
      Meta  map[string][]string
      Rev   int
    }

    func (d *Doc) Snapshot() *Doc \{
      d.mu.RLock()
      defer d.mu.RUnlock()
      return &Doc\{Saved: d.Saved, Tags: slices.Clone(d.Tags), Paras: slices.Clone(d.Paras), Meta: maps.Clone(d.Meta)}
    }
    """

  expect_report(
    code,
    1,
    [
      "doc.go:21: Doc.Snapshot: Doc.mu is fresh",
      "doc.go:21: Doc.Snapshot: Doc.Saved is fresh",
      "doc.go:21: Doc.Snapshot: Doc.Tags is fresh",
      "doc.go:21: Doc.Snapshot: Doc.Paras[] is shared: the copy has the original's *Para",
      "doc.go:21: Doc.Snapshot: Doc.Meta[] is shared: the copy has the original's []string",
      "doc.go:21: Doc.Snapshot: Doc.Rev is omitted: the copy leaves it empty",
      "Checked 1 copy method: 2 shared, 1 omitted, 0 unknown.",
    ],
    "--all",
  )
}

test "a deep copy by standard copiers passes" with scenarios {
  code = """

    import (
      "bytes"
      "fmt"
      "maps"
      sl "slices"
      "strings"
      "sync"
    )

    type Doc struct \{
      sync.Mutex
      Title string
      Lines [][]byte
      Marks map[string]int
      Notes map[string][]string
    }

    func (d *Doc) Clone() *Doc \{
      d.Lock()
      defer d.Unlock()
      c := &Doc\{Title: strings.Clone(d.Title), Lines: sl.Clone(d.Lines), Marks: map[string]int\{}, Notes: maps.Clone(d.Notes)}
      for i, line := range d.Lines \{
        c.Lines[i] = bytes.Clone(line)
      }
      for name, notes := range d.Notes \{
        c.Notes[name] = sl.Clone(notes)
      }
      maps.Copy(c.Marks, d.Marks)
      return c
    }

    type printer struct\{ strings.Builder }

    func (d *Doc) String() string \{
      var p printer
      p.WriteString(d.Title)
      fmt.Fprintf(&p, " (%d lines)", len(d.Lines))
      return p.String()
    }
    """

  expect_report(code, 0, ["Checked 1 copy method: 0 shared, 0 omitted, 0 unknown."])
}

const list_loop = `if from != nil { to = make(Items, len(from)); for i := 0; i < len(from); i++ { to[i] = from[i] } }`

// A container's type, a use of a standard copier, and the loop that it stands for.
const standard_copies: List<(Text, Text, Text)> = [
  ("[]byte", "to = bytes.Clone(from)", list_loop),
  ("[]string", "to = slices.Clone(from)", list_loop),
  ("[]*int", "to = slices.Clone[Items](from)", list_loop),
  (`[]struct{ N int; Runs []int }`, "to = slices.Clone(from)", list_loop),
  (
    "map[int]int",
    "to = maps.Clone(from)",
    `if from != nil { to = Items{} }; for k, v := range from { to[k] = v }`,
  ),
  (
    "map[int][]int",
    "to = maps.Clone(from)",
    `if from != nil { to = Items{} }; for k, v := range from { to[k] = v }`,
  ),
  (
    "map[int]int",
    `to = Items{}; maps.Copy(to, from)`,
    `to = Items{}; for k := range from { to[k] = from[k] }`,
  ),
  (
    "map[*int]int",
    `to = Items{}; maps.Copy(to, from)`,
    `to = Items{}; for k := range from { to[k] = from[k] }`,
  ),
  (
    "map[int]int",
    "to = d.Last; maps.Copy(to, from)",
    `to = d.Last; for k, v := range from { to[k] = v }`,
  ),
  ("string", "to = strings.Clone(from)", "to = from"),
]

test "a standard copier gets the same verdicts and reasons as its loop" {
  (type_name, copier, plain) = each(standard_copies)
  from = each("d.Last", "d.First", "d.Inner.Last", "d.List[0]", "c.Last", "usual")
  condition = each("true", "len(d.Last) > 0", "len(d.First) > 0")
  reports = [copier, plain].map(copying => faults_of("""
    import ("bytes"; "maps"; "slices"; "strings")
    type Items = {type_name}
    type Doc struct\{ First, Last Items; Inner struct\{ Last Items }; List []Items }
    var usual Items
    func (d Doc) Clone() (c Doc) \{
      if {condition} \{ var to Items; from := {from}; {copying}; c.Last = to }
      return c
    }
    """))

  expect reports[0] == reports[1]
  if from != "usual" {
    shares = type_name.contains("*int") or type_name.contains("[]int") or copier.contains("d.Last")
    is_right = from == "d.Last" and not condition.contains("First") and not shares
    expect reports[0].any(fault => fault.field.starts_with(".Last")) != is_right
  }
}

test "no reason names a standard copier, even one that's given an imported type" {
  copying = each("bytes.Clone(d.Raw)", "slices.Clone(d.Raw)", "maps.Clone(maps.Clone(d.Raw))")
  faults = faults_of("""
    import ("bytes"; "maps"; "slices"; "example.com/lib")
    type Doc struct\{ Raw lib.Raw }
    func (d Doc) Clone() Doc \{ return Doc\{{copying}} }
    """)

  expect faults.map(as_listed) == [".Raw unknown"]
  expect not faults[0].reason.contains("Clone")
}

test "a pointer to a lock is shared, and a default hook is omitted" with scenarios {
  code = """

    import (
      "slices"
      "sync"
    )

    type Doc struct \{
      mu     *sync.Mutex
      Undo   []int
      Redo   []int
      OnSave func()
    }

    func ignore() \{}

    func (d *Doc) Clone() *Doc \{
      d.mu.Lock()
      defer d.mu.Unlock()
      return &Doc\{mu: d.mu, Undo: slices.Clone(d.Undo), Redo: slices.Clone(d.Undo), OnSave: ignore}
    }
    """

  expect_report(code, 1, [
    "doc.go:17: Doc.Clone: Doc.mu is shared: the copy has the original's *sync.Mutex",
    "doc.go:17: Doc.Clone: Doc.Redo[] is unknown: it's filled from Undo instead",
    "doc.go:17: Doc.Clone: Doc.OnSave is omitted: the copy has a constant instead",
    "Checked 1 copy method: 1 shared, 1 omitted, 1 unknown.",
  ])
}

// Bodies for Clone, in which LOCK stands for statements that lock `x`.
const lockable_bodies: List<Text> = [
  `x := d; LOCK; c := *x; return &c`,
  `x := &Doc{Tags: append([]int(nil), d.Tags...)}; LOCK; return x`,
  `x := d.shallow(); LOCK; x.Tags = nil; return x`,
  `x := d; return func(d *Doc) *Doc { LOCK; return &Doc{Tags: d.Tags} }(x)`,
  `x := &Doc{}; n, ok := d.Any.(int); LOCK; if !ok { panic(0) }; x.Any = n; return x`,
  `c := &Doc{}; for _, x := range d.Kids { LOCK; c.Kids = append(c.Kids, x.Clone()) }; return c`,
]

test "locking never changes a verdict" {
  body = each(lockable_bodies)
  locking = each(
    "x.Lock(); x.Unlock()",
    "x.mu.RLock(); defer x.mu.RUnlock()",
    "x.shared.Lock(); defer (*sync.RWMutex).Unlock(x.shared)",
  )

  reports = ["", "{locking};"].map(statements => faults_of("""
    import "sync"
    type Doc struct\{ sync.Mutex; mu sync.RWMutex; shared *sync.RWMutex; Tags []int; Any any; Kids []*Doc }
    func (d *Doc) shallow() *Doc \{ c := *d; return &c }
    func (d *Doc) Clone() *Doc \{ {body.replace("LOCK;", statements)} }
    """))

  expect reports[1] == reports[0]
  expect reports[1].any(fault => fault.field == ".shared")
}

test "times are judged as numbers, and imported names as constants" with scenarios {
  code = """

    import (
      "math"
      "regexp"
      "time"
    )

    type Doc struct \{
      Created time.Time
      Saved   time.Time
      Due     *time.Time
      Zone    *time.Location
      Search  *regexp.Regexp
      Pause   time.Duration
      Limit   int
    }

    func (d *Doc) Clone() *Doc \{
      return &Doc\{
        Created: d.Created, Saved: d.Created, Due: d.Due, Zone: d.Zone, Search: d.Search,
        Pause: 5 * time.Second, Limit: math.MaxInt,
      }
    }
    """

  expect_report(code, 1, [
    "doc.go:19: Doc.Clone: Doc.Saved is omitted: it's filled from Created instead",
    "doc.go:19: Doc.Clone: Doc.Due is shared: the copy has the original's *time.Time",
    "doc.go:19: Doc.Clone: Doc.Pause is omitted: the copy has a constant instead",
    "doc.go:19: Doc.Clone: Doc.Limit is omitted: the copy has a constant instead",
    "Checked 1 copy method: 1 shared, 3 omitted, 0 unknown.",
  ])
}

test "a time zone from an imported name passes" {
  faults = faults_of("""
    import "time"
    type Doc struct\{ Zone *time.Location }
    func (d *Doc) Clone() *Doc \{ c := &Doc\{d.Zone}; c.Zone = time.UTC; return c }
    """)

  expect faults == []
}
