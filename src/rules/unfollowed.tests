// What can't be followed is never fresh.
import ../report { Finding }
import ./faults { faults_of, listed }

// A parameter's type, and a place inside the parameter `p` that holds a list.
const parameters: List<(Text, Text)> = [
  ("[]int", "p"),
  ("...int", "p"),
  ("*[]int", "*p"),
  ("Doc", "p.Runs"),
  ("*Doc", "p.Runs"),
  ("[]Doc", "p[0].Runs"),
  ("[1]Doc", "p[0].Runs"),
  ("map[int][]int", "p[0]"),
  ("any", "p.(*Doc).Runs"),
]

test "no list that comes by way of a parameter is fresh, since it may be the original's" {
  (type_name, place) = each(parameters)
  before = each("", "{place} = d.Runs")
  faults = faults_of("""
    type Doc struct\{ Runs []int }
    func (d *Doc) Clone(p {type_name}) *Doc \{ {before}; return &Doc\{{place}} }
    """)

  expect faults is [Finding { field: ".Runs", verdict: :shared | :unknown, .. }]
}

test "a closure that captures the copy leaves all of it unknown" {
  faults = faults_of("""
    import ("slices"; "sort")
    type Doc struct\{ Title string; Tags []string }
    func (d *Doc) Clone() *Doc \{
      c := &Doc\{d.Title, slices.Clone(d.Tags)}
      sort.Slice(c.Tags, func(i, j int) bool \{ return c.Tags[i] < c.Tags[j] })
      return c
    }
    """)

  expect listed(faults) == "unknown"
}

// A place in the original, and a statement that may empty it.
const emptyings: List<(Text, Text)> = [
  ("d.Node", "d.Node = nil"),
  ("d.Node.ID", "d.Node.ID = 0"),
  ("d.Node.Next.Next", "d.Node.Next.Next = nil"),
  ("*d.Node", `*d.Node = Node{}`),
  ("*d", `*d = Doc{}`),
  ("d.Runs[0]", "d.Runs[0] = 0"),
  ("d.Runs[0]", "copy(d.Runs, make([]int, 1))"),
  ("d.Runs[0]", "clear(d.Runs[:1])"),
  ("d.Marks[0]", "delete(d.Marks, 0)"),
]

test "a field isn't fresh if it's emptied while it's copied, and then put back" {
  (place, emptying) = each(emptyings)
  copying = """
    *c = *d
    c.Node, c.Runs, c.Marks = c.Node.dup(), append([]int(nil), c.Runs...), map[int]int\{}
    for k, n := range d.Marks \{ c.Marks[k] = n }
    """

  is_emptied_first = each(true, false)
  steps = if is_emptied_first { "{emptying}; {copying}" } else { "{copying}; {emptying}" }
  faults = faults_of("""
    type Node struct\{ ID int; Next *Node }
    type Doc struct\{ Node *Node; Runs []int; Marks map[int]int }
    func (n *Node) dup() *Node \{ if n == nil \{ return nil }; return &Node\{n.ID, n.Next.dup()} }
    func (d *Doc) Clone() *Doc \{ c, kept := new(Doc), {place}; {steps}; {place} = kept; return c }
    """)

  expect faults.is_empty() != is_emptied_first
}
