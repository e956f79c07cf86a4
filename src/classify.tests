// Each file in testdata/ is a Go package. Above each method to check is a line that lists all of
// its faults, such as `// want: .Tags shared, .Title omitted` or `// want: nothing`. If an
// omitted field's reason names the one that it's filled from, that follows, as in `omitted (Name)`.
// One that has a constant instead is `omitted (constant)`.
import ./go_source { GoSource, SourceFile }
import ./report { Heading, MethodReport }
import ./rules/faults { as_listed, faults_of, listed, worst_of }

const packages = embed "testdata/"

// Returns a line for each method whose faults aren't the ones that it lists.
fn surprises(file_name: Str) -> List<Text> {
  (_, code) = packages.first_where(((name, _)) => name == file_name) else panic("no such file")
  lines = (code.utf8() else panic("Go is UTF-8")).lines()
  var wanted = Map<Int, Text>(), names = List<Text>()
  for at, line in lines {
    faults = line.strip_prefix("// want: ") else continue
    (_, some(after_receiver)) = lines[at + 1].cut_text(") ") else panic("a method comes next")
    wanted[at + 2] = faults
    names.push(after_receiver.cut('(').0)
  }

  package = GoSource.load([SourceFile { name: file_name, text: copy code }], names)
  expect package.methods.size == wanted.size
  var classifier = Classifier(package, keeps_fresh: false)
  package.methods.filter_map(method => {
    heading = Heading { owner: method.owner, name: method.name, position: method.position }
    function = method.function else panic("not a copy")
    checked = MethodReport(heading, classifier.classify(function, method.owner))
    faults = checked.findings.map(as_listed)
    got = if faults.is_empty() { "nothing" } else { faults.join(", ") }
    if got == wanted[method.position.line] { none } else { heading.line(got) + checked.text() }
  })
}

expect surprises("assignments.go") == []
expect surprises("branches.go") == []
expect surprises("containers.go") == []
expect surprises("loops.go") == []
expect surprises("calls.go") == []
expect surprises("recursion.go") == []
expect surprises("interfaces.go") == []
expect surprises("generics.go") == []
expect surprises("places.go") == []
expect surprises("links.go") == []
expect surprises("neighbors.go") == []
expect surprises("unchanging.go") == []
expect surprises("constants.go") == []
expect surprises("hooks.go") == []
expect surprises("imported_types.go") == []
expect surprises("imported_code.go") == []
expect surprises("loans.go") == []
expect surprises("standard.go") == []
expect surprises("copiers.go") == []
expect surprises("limits.go") == []
expect surprises("marks.go") == []

test "a check ends, however many ways there are to go down a recursive type" {
  fields = ["A", "B", "C", "Kids[0]", "Any.(*Node)"][..each(2, 5)]
  step = "switch \{ {fields.map(field => "case n.ID > 1: n = n.{field}").join("; ")} }; "
  descent = each(
    step.repeat(40),
    "for n.ID > 1 \{ {step.repeat(8)} }",
    "for n.ID > 1 \{ {step} }; ".repeat(8),
    "for n.ID > 1 \{ {step}".repeat(3) + "}".repeat(3),
  )

  faults = faults_of("""
    type Node struct\{ ID int; A, B, C *Node; Kids []*Node; Any any }
    type Doc struct\{ Root *Node }
    func (d Doc) Clone() Doc \{ n := d.Root; {descent}; return Doc\{n} }
    """)

  expect faults.map(as_listed) == [".Root shared"]
}

// A parameter's type, and a place inside the parameter `p` that holds a list.
const parameters: List<(Text, Text)> = [
  ("[]int", "p"),
  ("...int", "p"),
  ("*[]int", "*p"),
  ("Doc", "p.Runs"),
  ("*Doc", "p.Runs"),
  ("[]Doc", "p[0].Runs"),
  ("[1]Doc", "p[0].Runs"),
  ("map[int][]int", "p[0]"),
  ("any", "p.(*Doc).Runs"),
]

test "no list that comes by way of a parameter is fresh, since it may be the original's" {
  (type_name, place) = each(parameters)
  before = each("", "{place} = d.Runs")
  faults = faults_of("""
    type Doc struct\{ Runs []int }
    func (d *Doc) Clone(p {type_name}) *Doc \{ {before}; return &Doc\{{place}} }
    """)

  expect faults is [Finding { field: ".Runs", verdict: :shared | :unknown, .. }]
}

// A Clone that runs `otherwise` if the condition holds, and else makes a right copy.
fn copying_unless(condition: Str, otherwise: Str) -> Text {
  """
    type Node struct\{ ID int; Next *Node }
    type Mark interface\{ twin() Mark }
    type Flag bool
    type Doc struct\{ Node *Node; Size *int; Runs *[]int; Mark Mark; Tags []int }
    func (d Doc) Clone() (c Doc) \{
      c = Doc\{Node: d.Node.dup(), Tags: append(d.Tags[:0:0], d.Tags...)}
      if d.Size != nil \{ n := *d.Size; c.Size = &n }
      if d.Runs != nil \{ l := append([]int(nil), *d.Runs...); c.Runs = &l }
      if d.Mark != nil \{ c.Mark = d.Mark.twin() }
      if {condition} \{ {otherwise} }
      return c
    }
    func (f Flag) twin() Mark \{ return f }
    func (n *Node) twin() Mark \{ return n.dup() }
    func (n *Node) dup() *Node \{ if n == nil \{ return nil }; return &Node\{n.ID, n.Next.dup()} }
    func (n *Node) next() *Node \{ return n.Next }
    func (n *Node) rest() *Node \{ return n.Next.dup() }
    func (n *Node) live() *Node \{ if n.ID < 0 \{ return nil }; return n.dup() }
    func (n *Node) last() *Node \{ if l := n.Next.last(); l != nil \{ return l }; return n.live() }
    """
}

// A field, and a condition that may hold though the original has something there.
const misleading_tests: List<(Text, Text)> = [
  ("Node", "d.Node.ID == 0"),
  ("Node", "d.Node.next() == nil"),
  ("Node", "d.Node.rest() == nil"),
  ("Node", "d.Node.live() == nil"),
  ("Node", "d.Node.last() == nil"),
  ("Tags", "d.Tags[:0:0] != nil"),
  ("Tags", "len(d.Tags[1:]) == 0"),
  ("Size", "*d.Size == 0"),
  ("Runs", "*d.Runs == nil"),
  ("Runs", "len(*d.Runs) == 0"),
  ("Mark", "_, ok := d.Mark.(*Node); !ok"),
  ("Mark", "n, _ := d.Mark.(*Node); n == nil"),
  ("Mark", "n, ok := d.Mark.(*Node); n == nil && !ok"),
  ("Mark", "f, _ := d.Mark.(Flag); !f"),
]

test "no test excuses a field that may have something in it" {
  (field, condition) = each(misleading_tests)
  (value, verdict) = each(("nil", "omitted"), ("d.{field}", "shared"))
  faults = faults_of(copying_unless(condition, "c.{field} = {value}"))
  expect faults.map(as_listed) == [".{field} {verdict}"]
}

test "a field that's found to be nil may be left empty" {
  (field, condition) = each(
    ("Node", "d.Node.dup() == nil"),
    ("Size", "d.Size == nil"),
    ("Mark", "n, ok := d.Mark.(*Node); ok && n == nil"),
  )

  expect faults_of(copying_unless(condition, "c.{field} = nil")) == []
}

test "a method that returns an interface passes only if that holds its own type" {
  receiver = each("Bold", "*Bold")
  returned = each("Span", "any")
  made = each("Bold\{b.Text}", "&Bold\{b.Text}", "Italic\{b.Text}", "&Italic\{b.Text}", "Rule\{}")
  body = each("return {made}", `if b.Text > "a" ` + "\{ return {made} }; return Bold\{b.Text}")
  faults = faults_of("""
    type Span interface\{ isSpan() }
    type Rule struct\{}
    type Bold struct\{ Text string }
    type Italic Bold
    func (Rule) isSpan() \{}
    func (Bold) isSpan() \{}
    func (Italic) isSpan() \{}
    func (b {receiver}) Clone() {returned} \{ {body} }
    """)

  expect faults.is_empty() == made.contains("Bold")
}

test "a field is omitted however the method comes by its zero" {
  zero = each(
    "c.Size",
    "new(Doc).Size",
    "make([]int, 1)[0]",
    `[1]Doc{}[0].Size`,
    `map[int]int{}[0]`,
    `map[int]Doc{}[0].Size`,
    "map[int]int(nil)[0]",
    "map[int]Doc(nil)[0].Size",
    "map[int][1]int(nil)[0][0]",
    "map[int]map[int]int(nil)[0][0]",
    "len(map[int][]int(nil)[0])",
    `func() (n int) { return }()`,
  )

  faults = faults_of("""
    type Doc struct\{ Size int }
    func (d Doc) Clone() (c Doc) \{ return Doc\{{zero}} }
    """)

  expect faults.map(as_listed) == [".Size omitted"]
}

// A place in the original, and a statement that may empty it.
const emptyings: List<(Text, Text)> = [
  ("d.Node", "d.Node = nil"),
  ("d.Node.ID", "d.Node.ID = 0"),
  ("d.Node.Next.Next", "d.Node.Next.Next = nil"),
  ("*d.Node", `*d.Node = Node{}`),
  ("*d", `*d = Doc{}`),
  ("d.Runs[0]", "d.Runs[0] = 0"),
  ("d.Runs[0]", "copy(d.Runs, make([]int, 1))"),
  ("d.Runs[0]", "clear(d.Runs[:1])"),
  ("d.Marks[0]", "delete(d.Marks, 0)"),
]

test "a field isn't fresh if it's emptied while it's copied, and then put back" {
  (place, emptying) = each(emptyings)
  copying = """
    *c = *d
    c.Node, c.Runs, c.Marks = c.Node.dup(), append([]int(nil), c.Runs...), map[int]int\{}
    for k, n := range d.Marks \{ c.Marks[k] = n }
    """

  is_emptied_first = each(true, false)
  steps = if is_emptied_first { "{emptying}; {copying}" } else { "{copying}; {emptying}" }
  faults = faults_of("""
    type Node struct\{ ID int; Next *Node }
    type Doc struct\{ Node *Node; Runs []int; Marks map[int]int }
    func (n *Node) dup() *Node \{ if n == nil \{ return nil }; return &Node\{n.ID, n.Next.dup()} }
    func (d *Doc) Clone() *Doc \{ c, kept := new(Doc), {place}; {steps}; {place} = kept; return c }
    """)

  expect faults.is_empty() != is_emptied_first
}

test "a field may be left out exactly if its type has just one value" {
  (inner, has_one_value) = each(
    (`struct{}`, true),
    ("[0]int", true),
    ("bool", false),
    (`*struct{}`, false),
    (`[]struct{}`, false),
  )

  around = [`struct{ A, B T }`, `struct{ A struct{}; B T }`, "[2]T"]
  type_name = each(around).replace("T", each(around).replace("T", inner))
  faults = faults_of("""
    type Doc struct\{ Guards {type_name} }
    func (d Doc) Clone() Doc \{ return Doc\{} }
    """)

  expect faults.map(as_listed) == if has_one_value { [] } else { [".Guards omitted"] }
}

test "a list of empty structs still has a length to lose" {
  (list, is_right) = each(
    ("append([]Guards(nil), d.List...)", true),
    ("make([]Guards, len(d.List))", true),
    ("append([]Guards(nil), d.List[1:]...)", false),
    ("make([]Guards, len(d.Title))", false),
    ("make([]Guards, 1)", false),
    (`[]Guards{}`, false),
  )

  faults = faults_of("""
    type Guards struct\{ A, B struct\{} }
    type Doc struct\{ Title string; List []Guards }
    func (d Doc) Clone() Doc \{ return Doc\{d.Title, {list}} }
    """)

  expect faults.is_empty() == is_right
}

test "a field that's given a constant is omitted, unless it's copied afterward" {
  (type_name, constant) = each(
    ("int", "100"),
    ("int", "-1"),
    ("uint64", "1 << 63"),
    ("float64", "0.5"),
    ("string", `"Untitled"`),
    ("bool", "true"),
  )

  giving = each(
    "c.Field = usual",
    `c = &Doc{d.N, usual}`,
    "c = newDoc(); c.N = d.N",
    "c.Field = newDoc().Field",
    "v, p := Kind(usual), &c.Field; *p = v",
    `c.Field = []Kind{usual}[0]`,
    `c.Field = map[int]Kind{1: usual}[1]`,
    "c.Field = any(Kind(usual)).(Kind)",
    `if d.N > 1 { c.Field = usual }`,
    `if d.N > 1 { c.Field = usual } else { c.Field = d.Field }`,
    `c.Field = d.Field; for range d.N { c.Field = usual }`,
  )

  (copying, wanted) = each(("", ".Field omitted (constant)"), ("c.Field = d.Field", ""))
  faults = faults_of("""
    const usual = {constant}
    type Kind {type_name}
    type Doc struct\{ N int; Field Kind }
    func newDoc() *Doc \{ return &Doc\{Field: usual} }
    func (d *Doc) Clone() *Doc \{ c := &Doc\{N: d.N}; {giving}; {copying}; return c }
    """)

  expect listed(faults) == wanted
}

test "true is fresh exactly where the original's own field was found to be true" {
  (holds, is_not) = each(
    ("FLAG", "!FLAG"),
    ("FLAG == true", "true != FLAG"),
    ("false != FLAG", "FLAG == false"),
    ("isSet(FLAG)", "!isSet(FLAG)"),
  )

  is_reversed = each(false, true)
  (yes, no) = if is_reversed { (is_not, holds) } else { (holds, is_not) }
  setting = each(
    "if {yes} \{ c.Own = true }",
    "c.Own = d.Own; if {yes} && d.N > 1 \{ c.Own = true }",
    "c.Own = true; if {no} \{ c.Own = false }",
    "if {no} \{ return c }; c.Own = true",
    "if {no} \{ panic(0) }; c.Own = true",
    "switch \{ case {no}: default: c.Own = true }",
  )

  flag = each("d.Own", "d.Other")
  faults = faults_of("""
    type Doc struct\{ N int; Own, Other bool }
    func isSet(flag bool) bool \{ switch flag \{ case true: return true }; return false }
    func (d Doc) Clone() Doc \{ c := Doc\{d.N, false, d.Other}; {setting.replace("FLAG", flag)}; return c }
    """)

  is_right = flag == "d.Own" and not is_reversed
  expect faults.map(as_listed) == if is_right { [] } else { [".Own omitted (constant)"] }
}

// An item's type, a copy of the item `v`, and a constant of that type.
const item_kinds: List<(Text, Text, Text)> = [
  ("int", "v", "7"),
  ("string", "v", `"saved"`),
  ("any", "v.(int)", "7"),
  ("Para", "v", `Para{Text: "end"}`),
  ("Para", `Para{v.ID, v.Text}`, `Para{1, "end"}`),
  ("*Para", `&Para{v.ID, v.Text}`, `&Para{Text: "end"}`),
  ("[]int", "append([]int(nil), v...)", `[]int{7}`),
]

// In `body`, OWN stands for a copy of `v`, and OTHER for a constant.
fn expect_items(container: Str, body: Str, has_all: Bool) {
  (item, own, other) = each(item_kinds)
  faults = faults_of("""
    type Para struct\{ ID int; Text string }
    type Items {container}{item}
    type Doc struct\{ N int; Items Items }
    func (d Doc) Clone() Doc \{
      c := {each("Items(nil)", `Items{}`)}
      {body.replace("OWN", own).replace("OTHER", other)}
      return Doc\{d.N, c}
    }
    """)

  lines = faults.map(fault => "{as_listed(fault)}: {fault.reason}")
  expect lines == if has_all { [] } else { [".Items[] omitted: the items aren't all copied"] }
}

test "constants make no difference to whether a list has all of its own items" {
  (step, has_all) = each(
    ("c = append(c, OWN)", true),
    ("c = append(c, OWN, OTHER)", true),
    ("c = append(c, OTHER); c = append(c, OWN)", true),
    ("c = append(c, OTHER)", false),
    (`if d.N > 1 { c = append(c, OWN) }; c = append(c, OTHER)`, false),
    (`if d.N > 1 { c = append(c, OWN) } else { c = append(c, OTHER) }`, false),
  )

  (before, after) = each(("", ""), (`c = Items{OTHER}`, ""), ("", "c = append(c, OTHER)"))
  expect_items("[]", "{before}; for _, v := range d.Items \{ _ = v; {step} }; {after}", has_all)
}

test "constants make no difference to whether a map has all of its own items" {
  (step, has_all) = each(
    ("c[k] = OWN", true),
    ("c[k] = OWN; c[-1] = OTHER", true),
    ("c[-1] = OTHER", false),
    (`if d.N > 1 { c[k] = OWN }`, false),
    (`if d.N > 1 { c[k] = OWN } else { c[-1] = OTHER }`, false),
  )

  (first, after) = each(("", ""), ("0: OTHER", ""), ("", "c[1] = OTHER"), ("", "c[d.N+1] = OTHER"))
  body = "c = Items\{{first}}; for k, v := range d.Items \{ _, _ = k, v; {step} }; {after}"
  expect_items("map[int]", body, has_all)
}

// A container's type, what makes one, and a statement that gives it the copy `&n` of item `k`.
const fillings: List<(Text, Text, Text)> = [
  ("[]*int", "make(Items, 0, len(d.Items))", "c.Items = append(c.Items, &n)"),
  ("[]*int", "make(Items, len(d.Items))", "c.Items[k] = &n"),
  ("map[int]*int", `Items{}`, "c.Items[k] = &n"),
]

test "a container may be made inside its loop exactly if that loses no items" {
  (type_name, making, adding) = each(fillings)
  (step, is_right) = each(
    (`if c.Items == nil { MAKE }; ADD`, true),
    (`if c.Items != nil { ADD; return }; MAKE; ADD`, true),
    ("MAKE; ADD", false),
    (`if c.Items == nil || n > 1 { MAKE }; ADD`, false),
    (`if c.Items != nil { MAKE }; if c.Items == nil { MAKE }; ADD`, false),
    (`if other := Items(nil); other == nil { MAKE }; ADD`, false),
    (`if n > 1 { c.Items = nil }; if c.Items == nil { MAKE }; ADD`, false),
    (`if c.Items == nil { MAKE; ADD }`, false),
    (`if c.Items == nil { MAKE } else { ADD }`, false),
    (`if c.Items == nil { MAKE; ADD } else if n > 1 { ADD }`, false),
    (`if n > 1 { if c.Items == nil { MAKE }; ADD }`, false),
  )

  faults = faults_of("""
    type Items {type_name}
    type Doc struct\{ Items Items }
    func (d Doc) Clone() (c Doc) \{
      for k, p := range d.Items \{ {each("", `if p == nil { continue }`)}; c.set(d, k, *p) }
      return c
    }
    func (c *Doc) set(d Doc, k, n int) \{
      {step.replace("MAKE", "c.Items = {making}").replace("ADD", adding)}
    }
    """)

  expect faults.is_empty() == is_right
}

test "a closure that captures the copy leaves all of it unknown" {
  faults = faults_of("""
    import ("slices"; "sort")
    type Doc struct\{ Title string; Tags []string }
    func (d *Doc) Clone() *Doc \{
      c := &Doc\{d.Title, slices.Clone(d.Tags)}
      sort.Slice(c.Tags, func(i, j int) bool \{ return c.Tags[i] < c.Tags[j] })
      return c
    }
    """)

  expect listed(faults) == "unknown"
}

// A Clone that runs `step` for each item `v`, at `k`. `making` declares its `item`.
fn looping(items: Str, making: Str, step: Str) -> Text {
  """
    import ("slices"; "strings")
    type Para struct\{ Text string; Runs []string }
    type Line struct\{ Text string; Owner *Doc }
    type Items {items}
    type Doc struct\{ Title string; Items Items }
    func row(cells []string) (r []string) \{ for _, s := range cells \{ r = append(r, s) }; return r }
    func (d *Doc) Clone(n int) *Doc \{
      var none Items
      c := &Doc\{d.Title, none}
      {step.replace("LOOP \{", "for k, v := range d.Items \{ _ = k; {making};")}
      return c
    }
    """
}

// A loop that's to give a list each `item`, and its verdict.
const list_loops: List<(Text, Text)> = [
  (`LOOP { c.Items = append(c.Items, item) }`, "fresh"),
  (`LOOP { c.Items = append(Items{item}, c.Items...) }`, "fresh"),
  (`LOOP { if c.Items == nil { c.Items = Items{} }; c.Items = append(c.Items, item) }`, "fresh"),
  (`c.Items = make(Items, len(d.Items)); LOOP { c.Items[k] = item }`, "fresh"),
  (
    `l := make(Items, len(d.Items)); LOOP { l[k] = item }; for _, x := range l { c.Items = append(c.Items, x) }`,
    "fresh",
  ),
  (`LOOP { c.Items = append(none, item) }`, "unknown"),
  (`LOOP { c.Items = Items{item} }`, "unknown"),
  (`LOOP { c = &Doc{d.Title, Items{item}} }`, "unknown"),
  (`LOOP { c.Items = nil; c.Items = append(c.Items, item) }`, "unknown"),
  (`LOOP { c.Items = append(c.Items, item); if n > 1 { break } }`, "unknown"),
  (`LOOP { c.Items = append(c.Items, item); return c }`, "unknown"),
  (`c.Items = Items{}; LOOP { if n > 1 { c.Items = append(c.Items, item) } }`, "omitted"),
  (`LOOP { if c.Items == nil { c.Items = Items{item} } }`, "omitted"),
]

test "an inner loop makes no difference to whether a list has all of its items" {
  (item, making) = each(
    ("[]string", "item := slices.Clone(v)"),
    ("[]string", "item := row(v)"),
    ("[]string", `var item []string; for _, s := range v { item = append(item, s) }`),
    ("[][]string", `var item [][]string; for _, r := range v { item = append(item, row(r)) }`),
    ("[]*int", `item := make([]*int, len(v)); for i, p := range v { m := *p; item[i] = &m }`),
    ("map[int][]string", `item := map[int][]string{}; for i, r := range v { item[i] = row(r) }`),
    ("Para", `item := Para{v.Text, row(v.Runs)}`),
    (
      "*Para",
      `item := &Para{v.Text, nil}; for _, s := range v.Runs { item.Runs = append(item.Runs, s) }`,
    ),
  )

  (step, verdict) = each(list_loops)
  expect worst_of(faults_of(looping("[]{item}", making, step))) == verdict
}

test "a link back to the copy doesn't keep a list's earlier items" {
  (step, verdict) = each(list_loops)
  expect worst_of(faults_of(looping("[]*Line", `item := &Line{v.Text, c}`, step))) == verdict
}

// An item's type, and a copy of `v` in which each TEXT(…) is either plain or computed.
const computable_items: List<(Text, Text)> = [
  ("string", "item := TEXT(v)"),
  ("any", "var item string = TEXT(v.(string))"),
  ("Para", `item := Para{TEXT(v.Text), append([]string{}, v.Runs...)}`),
  ("*Line", `item := &Line{TEXT(v.Text), c}`),
  ("[]string", `item := []string{}; for _, s := range v { item = append(item, TEXT(s)) }`),
]

// The faults of a loop whose texts are plain, and those of the same loop with computed ones.
fn plain_and_computed(container: Str, step: Str) -> (List<Finding>, List<Finding>) {
  (item, making) = each(computable_items)
  code = looping("{container}{item}", making, step)
  computing = each(`"" + `, "strings.TrimSpace")
  (faults_of(code.replace("TEXT", "")), faults_of(code.replace("TEXT", computing)))
}

test "a loop that fills a list gets the same report with computed items as with plain ones" {
  (step, verdict) = each(list_loops)
  (plain, computed) = plain_and_computed("[]", step)
  expect computed == plain and worst_of(computed) == verdict
}

test "a loop that fills a map gets the same report with computed entries as with plain ones" {
  (step, verdict) = each(
    (`c.Items = Items{}; LOOP { c.Items[KEY] = item }`, "fresh"),
    (`LOOP { if c.Items == nil { c.Items = Items{} }; c.Items[KEY] = item }`, "fresh"),
    (`LOOP { c.Items = Items{k: item} }`, "unknown"),  // The next test computes this key.
    (`c.Items = Items{}; LOOP { c.Items[KEY] = item; if n > 1 { break } }`, "unknown"),
    (`c.Items = Items{}; LOOP { if n > 1 { c.Items[KEY] = item } }`, "omitted"),
    (`LOOP { if c.Items == nil { c.Items = Items{KEY: item} } }`, "omitted"),
  )

  (plain, computed) = plain_and_computed("map[string]", step.replace("KEY", each("k", "TEXT(k)")))
  expect computed == plain and worst_of(computed) == verdict
}

test "a map that keeps only its last computed key is unknown wherever one with a plain key is" {
  (plain, computed) = plain_and_computed("map[string]", `LOOP { c.Items = Items{TEXT(k): item} }`)

  // With a plain key, a map of structs is told that it's omitted as well.
  expect computed == plain.filter(fault => fault.verdict == :unknown)
  expect worst_of(computed) == "unknown"
}

test "a loop of computed items may drop a nil pointer, but not a blank or an empty row" {
  (item, making, verdict) = each(
    ("*Line", `if v == nil { continue }; item := &Line{v.Text + "", c}`, "fresh"),
    ("string", `if v == "" { continue }; item := v + ""`, "omitted"),
    ("[]byte", `if v == nil { continue }; item := []byte(string(v) + "")`, "omitted"),
    ("[]string", `item := []string{strings.Join(v, "")}`, "omitted"),
  )

  (step, _) = each(list_loops[0], list_loops[2])
  expect worst_of(faults_of(looping("[]{item}", making, step))) == verdict
}

test "a list that's given a plain item, and then only a computed one, keeps only the last" {
  step = `LOOP { c.Items = append(c.Items, v); c.Items = Items{item} }`
  expect faults_of(looping("[]string", `item := v + ""`, step)).map(as_listed)
    == [".Items[] unknown"]
}

test "pointers to one variable keep only the last item, even if that's computed" {
  step = `var line Line; LOOP { c.Items = append(c.Items, &line) }`
  faults = faults_of(looping("[]*Line", "line = Line\{v.Text{each("", ` + ""`)}, c}", step))
  expect faults.map(as_listed) == [".Items[].Text unknown"]
}

// A Clone that's right but for what these statements do to `c`, its Items.
fn filling(items: Str, statements: Str) -> Text {
  """
    import ("maps"; "slices"; "strings"; "time")
    type Items {items}
    type Doc struct\{ Title string; Tags []string; Items Items }
    var usual Items
    func (d *Doc) Clone(label string, given Items) *Doc \{
      var c Items
      {statements}
      return &Doc\{d.Title, slices.Clone(d.Tags), c}
    }
    """
}

const computed_texts: List<Text> = [`"copy of " + d.Title`, "label", "time.Now().String()"]

test "computed items make no difference to whether a list has all of its own" {
  adding = each(
    "c = append(c, NEW)",
    `c = append(Items{NEW, "saved"}, c...)`,
    `c = append(c, slices.Clone(Items{NEW})...)`,
    `{ a := [1]string{NEW}; c = append(c, a[:]...) }`,
    `for range 2 { c = append(c, NEW) }`,
    `c = append(c, NEW); for _, t := range d.Tags { c = append(c, t + NEW) }`,
    "c = append(c, strings.Fields(NEW)...)",
    "c = append(append(c, usual...), given...)",
  ).replace("NEW", each(computed_texts))

  copying =
    each("", "c = append(c, d.Items...)", `for _, s := range d.Items { c = append(c, s + "") }`)
  expect listed(faults_of(filling("[]string", each("{adding}; {copying}", "{copying}; {adding}"))))
    == if copying == "" { ".Items[] omitted" } else { "" }
}

test "a computed key stands for the original's only if it differs from one entry to the next" {
  (statements, fault) = each(
    ("c[NEW] = len(NEW)", ".Items[] omitted"),
    (`for i, t := range d.Tags { c[t + NEW] = i + 1 }`, ".Items[] omitted"),
    (`for _, v := range d.Items { c[NEW] = v }`, ".Items[key] omitted"),
    (`for _, v := range d.Items { c[NEW] = v + 1 }`, ".Items[] omitted"),
    (`for k, v := range d.Items { c[NEW] = v; c[k] = v }`, ""),
    (`for k, v := range d.Items { c[k] = v; c[NEW] = v + 1 }`, ""),
    (
      `for k, v := range d.Items { var t time.Time; t, _ = time.Parse(NEW, k); c[t.String()] = v }`,
      "",
    ),
    (`for k, v := range d.Items { k += NEW; c[k] = v }`, ""),
    (`for k, v := range d.Items { c[strings.Split(k, NEW)[0]] = v }`, ""),
    (
      `for k, v := range d.Items { var b strings.Builder; b.WriteString(k); c[b.String()] = v }`,
      "",
    ),
    ("maps.Copy(c, d.Items); c[NEW]++", ""),
  )

  body = "c = Items\{}; {statements.replace("NEW", each(computed_texts))}"
  expect listed(faults_of(filling("map[string]int", body))) == fault
}

test "a list that's computed all at once stands only for one that it's computed from" {
  (items, statements, is_right) = each(
    ("[]byte", "c = []byte(label)", false),
    ("[]byte", `c = []byte(d.Title + "!")`, false),
    ("[]byte", "c = []byte(string(d.Items) + label)", true),
    ("[]byte", "c = append(c, strings.ToValidUTF8(string(d.Items), label)...)", true),
    ("[]string", "c = append(c, slices.Clip(d.Items)...)", true),
    ("[]string", "c = append(c, slices.Clip(d.Items[1:])...)", false),
    ("[]string", "c = append(c, slices.Clip(d.Tags)...)", false),
    ("[]string", "c = append(c, strings.Join(d.Items, label))", false),
    ("[]string", `l := d.Items; if len(l) == 0 { l = usual }; c = append(c, l...)`, true),
    ("[]string", `l := d.Items; if label == "" { l = usual }; c = append(c, l...)`, false),
  )

  expect listed(faults_of(filling(items, statements)))
    == if is_right { "" } else { ".Items[] omitted" }
}

test "a list that has all of its own items may get computed ones in any way" {
  statements = each(
    `c = slices.Clone(d.Items); copy(c, Items{label})`,
    `c = slices.Clone(d.Items); for i := range c { c[i] += label; break }`,
    `for _, s := range d.Items { c = append(c, s + label); break }; c = append(c, d.Items...)`,
    `c = slices.Clone(d.Items); if len(c) == 0 { c = Items{label} }`,
    `for _, s := range d.Items { c = append(c, s + "") }; if len(c) < 1 { c = Items{label} }`,
  )

  expect listed(faults_of(filling("[]string", statements))) == ""
}

// A Sel is a Range, an Italic or a None, which has these fields. In `statements`, NONE is a value
// of that type, and TYPE is how a Sel holds it.
fn selecting(field: Str, fields: Str, star: Str, statements: Str) -> Text {
  code = """
    type Sel interface\{ dup() Sel; isNone() bool }
    type (Range struct\{ N int }; Italic struct\{}; None struct\{ {fields} })
    type Doc struct\{ N int; F {field} }
    func (r Range) dup() Sel \{ return r }
    func (Italic) dup() Sel \{ return Italic\{} }
    func (TYPE) dup() Sel \{ return NONE }
    func (Range) isNone() bool \{ return false }
    func (Italic) isNone() bool \{ return false }
    func (TYPE) isNone() bool \{ return true }
    func isSet(s Sel) bool \{ _, ok := s.(TYPE); return s != nil && !ok }
    func (d Doc) Clone() (c Doc) \{ c.N = d.N; {statements}; return c }
    """

  code.replace("TYPE", "{star}None").replace("NONE", "{star.replace("*", "&")}None\{}")
}

const blank_fields: List<Text> = ["", `inner struct{}`, "hits int //snapshot:skip\n"]

test "an empty struct in place of another type is omitted, just as one with a field is" {
  (field, statements) = each(
    ("Sel", "c.F = NONE"),
    ("any", "c.F = NONE"),
    ("[1]Sel", `c.F = [1]Sel{NONE}`),
    ("Sel", `if d.F != nil { c.F = NONE }`),
    ("Sel", `if d.N > 1 { c.F = NONE }`),
    ("Sel", `switch s := d.F.(type) { case Range: c.F = s; default: c.F = NONE }`),
    ("Sel", `switch d.F.(type) { case Italic: c.F = NONE; default: panic(0) }`),
    ("Sel", `switch d.F.(type) { case TYPE, Italic: c.F = NONE; default: panic(0) }`),
    ("Sel", `c.F = NONE; if r, ok := d.F.(Range); ok { c.F = r }`),
    ("Sel", `s := d.F; switch s.(type) { default: }; if s == (Italic{}) { panic(0) }; c.F = NONE`),
    ("Sel", `if d.F.isNone() { panic(0) }; c.F = NONE`),
    ("Sel", `if !d.F.isNone() && d.N > 1 { panic(0) }; c.F = NONE`),
    ("[]Sel", `for range d.F { c.F = append(c.F, NONE) }`),
    (
      "[]Sel",
      `for _, s := range d.F { switch s.(type) { case Range: default: s = NONE }; c.F = append(c.F, s) }`,
    ),
    ("[]Sel", `c.F = make([]Sel, len(d.F)); for i := range d.F { c.F[i] = NONE }`),
    ("map[int]Sel", `c.F = map[int]Sel{}; for k := range d.F { c.F[k] = NONE }`),
  )

  star = each("", "*")
  wanted = faults_of(selecting(field, "N int", star, statements))
  expect faults_of(selecting(field, each(blank_fields), star, statements)) == wanted
  expect wanted is [Finding { verdict: :omitted, .. }]
}

test "an empty struct passes where the original has that type or nil, or where it's only added" {
  (field, statements) = each(
    ("Sel", "c.F = d.F.dup()"),
    ("Sel", `c.F = NONE; if d.F != nil { c.F = d.F.dup() }`),
    ("Sel", `if d.F != nil { c.F = d.F.dup() }; if c.F == nil { c.F = NONE }`),
    ("Sel", `c.F = NONE; switch s := d.F.(type) { case Range, Italic: c.F = s }`),
    ("Sel", `switch s := d.F.(type) { case TYPE: c.F = s.dup(); default: c.F = s }`),
    ("any", `switch d.F.(type) { case nil, TYPE: c.F = NONE; default: panic(0) }`),
    ("Sel", `if _, ok := d.F.(TYPE); ok { c.F = NONE } else { c.F = d.F.dup() }`),
    (
      "Sel",
      `c.F = NONE; if r, ok := d.F.(Range); ok { c.F = r }; if i, ok := d.F.(Italic); ok { c.F = i }`,
    ),
    ("Sel", `if d.F.isNone() { c.F = NONE } else { c.F = d.F.dup() }`),
    ("Sel", `c.F = NONE; if isSet(d.F) { c.F = d.F.dup() }`),
    ("Sel", `if d.F == (Italic{}) { c.F = Italic{} } else { c.F = d.F.dup() }`),
    ("Sel", `if Sel(Italic{}) != d.F { c.F = d.F.dup() } else { c.F = Italic{} }`),
    (
      "Sel",
      `switch s := d.F.(type) { case interface{ dup() Sel }: c.F = s.dup(); default: c.F = NONE }`,
    ),
    ("Sel", `s := d.F; switch s.(type) { case TYPE: s = NONE; default: }; c.F = s.dup()`),
    ("Sel", "c.F = d.F.(Italic)"),
    ("[]Sel", `for _, s := range d.F { c.F = append(c.F, s.dup(), NONE) }`),
    (
      "[]Sel",
      `for _, s := range d.F { c.F = append(c.F, NONE); switch s.(type) { case TYPE: s = NONE; default: }; c.F = append(c.F, s) }`,
    ),
    ("map[int]Sel", `c.F = map[int]Sel{1: NONE}; for k, s := range d.F { c.F[k] = s.dup() }`),
  )

  expect faults_of(selecting(field, each(blank_fields), each("", "*"), statements)) == []
}

test "an empty struct passes untested exactly if the interface can hold nothing else" {
  (other, faults) = each(
    ("", ""),
    (`type All struct{ None }`, ".F.(None) omitted, .L[].(None) omitted"),
    (`type Of[T any] struct{ None }`, ".F.(None) omitted, .L[].(None) omitted"),
  )

  found = faults_of("""
    type Sel interface\{ sel() }
    type None struct\{}
    type Doc struct\{ F Sel; L []Sel }
    func (None) sel() \{}
    func (d Doc) Clone() (c Doc) \{ for range d.L \{ c.L = append(c.L, None\{}) }; return Doc\{None\{}, c.L} }
    {other}
    """)

  expect listed(found) == faults
}

test "a loop has to give a list all of its items, even if they're empty structs" {
  (item, making) = each((`struct{}`, "item := v"), (`*struct{}`, `e := *v; item := &e`))
  (step, verdict) = each(list_loops)
  expect worst_of(faults_of(looping("[]{item}", making, step))) == verdict
}
