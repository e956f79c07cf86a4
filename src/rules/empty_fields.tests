// A field may only be left empty if the original has nothing there to lose.
import ./faults { as_listed, faults_of }

test "a field is omitted however the method comes by its zero" {
  zero = each(
    "c.Size",
    "new(Doc).Size",
    "make([]int, 1)[0]",
    `[1]Doc{}[0].Size`,
    `map[int]int{}[0]`,
    `map[int]Doc{}[0].Size`,
    "map[int]int(nil)[0]",
    "map[int]Doc(nil)[0].Size",
    "map[int][1]int(nil)[0][0]",
    "map[int]map[int]int(nil)[0][0]",
    "len(map[int][]int(nil)[0])",
    `func() (n int) { return }()`,
  )

  faults = faults_of("""
    type Doc struct\{ Size int }
    func (d Doc) Clone() (c Doc) \{ return Doc\{{zero}} }
    """)

  expect faults.map(as_listed) == [".Size omitted"]
}

// A Clone that runs `otherwise` if the condition holds, and else makes a right copy.
fn copying_unless(condition: Str, otherwise: Str) -> Text {
  """
    type Node struct\{ ID int; Next *Node }
    type Mark interface\{ twin() Mark }
    type Flag bool
    type Doc struct\{ Node *Node; Size *int; Runs *[]int; Mark Mark; Tags []int }
    func (d Doc) Clone() (c Doc) \{
      c = Doc\{Node: d.Node.dup(), Tags: append(d.Tags[:0:0], d.Tags...)}
      if d.Size != nil \{ n := *d.Size; c.Size = &n }
      if d.Runs != nil \{ l := append([]int(nil), *d.Runs...); c.Runs = &l }
      if d.Mark != nil \{ c.Mark = d.Mark.twin() }
      if {condition} \{ {otherwise} }
      return c
    }
    func (f Flag) twin() Mark \{ return f }
    func (n *Node) twin() Mark \{ return n.dup() }
    func (n *Node) dup() *Node \{ if n == nil \{ return nil }; return &Node\{n.ID, n.Next.dup()} }
    func (n *Node) next() *Node \{ return n.Next }
    func (n *Node) rest() *Node \{ return n.Next.dup() }
    func (n *Node) live() *Node \{ if n.ID < 0 \{ return nil }; return n.dup() }
    func (n *Node) last() *Node \{ if l := n.Next.last(); l != nil \{ return l }; return n.live() }
    """
}

// A field, and a condition that may hold though the original has something there.
const misleading_tests: List<(Text, Text)> = [
  ("Node", "d.Node.ID == 0"),
  ("Node", "d.Node.next() == nil"),
  ("Node", "d.Node.rest() == nil"),
  ("Node", "d.Node.live() == nil"),
  ("Node", "d.Node.last() == nil"),
  ("Tags", "d.Tags[:0:0] != nil"),
  ("Tags", "len(d.Tags[1:]) == 0"),
  ("Size", "*d.Size == 0"),
  ("Runs", "*d.Runs == nil"),
  ("Runs", "len(*d.Runs) == 0"),
  ("Mark", "_, ok := d.Mark.(*Node); !ok"),
  ("Mark", "n, _ := d.Mark.(*Node); n == nil"),
  ("Mark", "n, ok := d.Mark.(*Node); n == nil && !ok"),
  ("Mark", "f, _ := d.Mark.(Flag); !f"),
]

test "no test excuses a field that may have something in it" {
  (field, condition) = each(misleading_tests)
  (value, verdict) = each(("nil", "omitted"), ("d.{field}", "shared"))
  faults = faults_of(copying_unless(condition, "c.{field} = {value}"))
  expect faults.map(as_listed) == [".{field} {verdict}"]
}

test "a field that's found to be nil may be left empty" {
  (field, condition) = each(
    ("Node", "d.Node.dup() == nil"),
    ("Size", "d.Size == nil"),
    ("Mark", "n, ok := d.Mark.(*Node); ok && n == nil"),
  )

  expect faults_of(copying_unless(condition, "c.{field} = nil")) == []
}

test "a field may be left out exactly if its type has just one value" {
  (inner, has_one_value) = each(
    (`struct{}`, true),
    ("[0]int", true),
    ("bool", false),
    (`*struct{}`, false),
    (`[]struct{}`, false),
  )

  around = [`struct{ A, B T }`, `struct{ A struct{}; B T }`, "[2]T"]
  type_name = each(around).replace("T", each(around).replace("T", inner))
  faults = faults_of("""
    type Doc struct\{ Guards {type_name} }
    func (d Doc) Clone() Doc \{ return Doc\{} }
    """)

  expect faults.map(as_listed) == if has_one_value { [] } else { [".Guards omitted"] }
}

test "a list of empty structs still has a length to lose" {
  (list, is_right) = each(
    ("append([]Guards(nil), d.List...)", true),
    ("make([]Guards, len(d.List))", true),
    ("append([]Guards(nil), d.List[1:]...)", false),
    ("make([]Guards, len(d.Title))", false),
    ("make([]Guards, 1)", false),
    (`[]Guards{}`, false),
  )

  faults = faults_of("""
    type Guards struct\{ A, B struct\{} }
    type Doc struct\{ Title string; List []Guards }
    func (d Doc) Clone() Doc \{ return Doc\{d.Title, {list}} }
    """)

  expect faults.is_empty() == is_right
}
