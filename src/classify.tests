// Each file in testdata/ is a Go package. Above each method to check is a line that lists all of
// its faults, such as `// want: .Tags shared, .Title omitted` or `// want: nothing`. If an
// omitted field's reason names the one that it's filled from, that follows, as in `omitted (Name)`.
// One that has a constant instead is `omitted (constant)`.
import ./go_source { GoSource, SourceFile }
import ./report { Heading, MethodReport }
import ./rules/faults { as_listed, faults_of, listed, worst_of }

const packages = embed "testdata/"

// Returns a line for each method whose faults aren't the ones that it lists.
fn surprises(file_name: Str) -> List<Text> {
  (_, code) = packages.first_where(((name, _)) => name == file_name) else panic("no such file")
  lines = (code.utf8() else panic("Go is UTF-8")).lines()
  var wanted = Map<Int, Text>(), names = List<Text>()
  for at, line in lines {
    faults = line.strip_prefix("// want: ") else continue
    (_, some(after_receiver)) = lines[at + 1].cut_text(") ") else panic("a method comes next")
    wanted[at + 2] = faults
    names.push(after_receiver.cut('(').0)
  }

  package = GoSource.load([SourceFile { name: file_name, text: copy code }], names)
  expect package.methods.size == wanted.size
  var classifier = Classifier(package, keeps_fresh: false)
  package.methods.filter_map(method => {
    heading = Heading { owner: method.owner, name: method.name, position: method.position }
    function = method.function else panic("not a copy")
    checked = MethodReport(heading, classifier.classify(function, method.owner))
    faults = checked.findings.map(as_listed)
    got = if faults.is_empty() { "nothing" } else { faults.join(", ") }
    if got == wanted[method.position.line] { none } else { heading.line(got) + checked.text() }
  })
}

expect surprises("assignments.go") == []
expect surprises("branches.go") == []
expect surprises("containers.go") == []
expect surprises("loops.go") == []
expect surprises("calls.go") == []
expect surprises("recursion.go") == []
expect surprises("interfaces.go") == []
expect surprises("generics.go") == []
expect surprises("places.go") == []
expect surprises("links.go") == []
expect surprises("neighbors.go") == []
expect surprises("unchanging.go") == []
expect surprises("constants.go") == []
expect surprises("hooks.go") == []
expect surprises("imported_types.go") == []
expect surprises("imported_code.go") == []
expect surprises("loans.go") == []
expect surprises("standard.go") == []
expect surprises("copiers.go") == []
expect surprises("limits.go") == []
expect surprises("marks.go") == []

test "a check ends, however many ways there are to go down a recursive type" {
  fields = ["A", "B", "C", "Kids[0]", "Any.(*Node)"][..each(2, 5)]
  step = "switch \{ {fields.map(field => "case n.ID > 1: n = n.{field}").join("; ")} }; "
  descent = each(
    step.repeat(40),
    "for n.ID > 1 \{ {step.repeat(8)} }",
    "for n.ID > 1 \{ {step} }; ".repeat(8),
    "for n.ID > 1 \{ {step}".repeat(3) + "}".repeat(3),
  )

  faults = faults_of("""
    type Node struct\{ ID int; A, B, C *Node; Kids []*Node; Any any }
    type Doc struct\{ Root *Node }
    func (d Doc) Clone() Doc \{ n := d.Root; {descent}; return Doc\{n} }
    """)

  expect faults.map(as_listed) == [".Root shared"]
}

// A container's type, what makes one, and a statement that gives it the copy `&n` of item `k`.
const fillings: List<(Text, Text, Text)> = [
  ("[]*int", "make(Items, 0, len(d.Items))", "c.Items = append(c.Items, &n)"),
  ("[]*int", "make(Items, len(d.Items))", "c.Items[k] = &n"),
  ("map[int]*int", `Items{}`, "c.Items[k] = &n"),
]

test "a container may be made inside its loop exactly if that loses no items" {
  (type_name, making, adding) = each(fillings)
  (step, is_right) = each(
    (`if c.Items == nil { MAKE }; ADD`, true),
    (`if c.Items != nil { ADD; return }; MAKE; ADD`, true),
    ("MAKE; ADD", false),
    (`if c.Items == nil || n > 1 { MAKE }; ADD`, false),
    (`if c.Items != nil { MAKE }; if c.Items == nil { MAKE }; ADD`, false),
    (`if other := Items(nil); other == nil { MAKE }; ADD`, false),
    (`if n > 1 { c.Items = nil }; if c.Items == nil { MAKE }; ADD`, false),
    (`if c.Items == nil { MAKE; ADD }`, false),
    (`if c.Items == nil { MAKE } else { ADD }`, false),
    (`if c.Items == nil { MAKE; ADD } else if n > 1 { ADD }`, false),
    (`if n > 1 { if c.Items == nil { MAKE }; ADD }`, false),
  )

  faults = faults_of("""
    type Items {type_name}
    type Doc struct\{ Items Items }
    func (d Doc) Clone() (c Doc) \{
      for k, p := range d.Items \{ {each("", `if p == nil { continue }`)}; c.set(d, k, *p) }
      return c
    }
    func (c *Doc) set(d Doc, k, n int) \{
      {step.replace("MAKE", "c.Items = {making}").replace("ADD", adding)}
    }
    """)

  expect faults.is_empty() == is_right
}

// A Clone that runs `step` for each item `v`, at `k`. `making` declares its `item`.
fn looping(items: Str, making: Str, step: Str) -> Text {
  """
    import ("slices"; "strings")
    type Para struct\{ Text string; Runs []string }
    type Line struct\{ Text string; Owner *Doc }
    type Items {items}
    type Doc struct\{ Title string; Items Items }
    func row(cells []string) (r []string) \{ for _, s := range cells \{ r = append(r, s) }; return r }
    func (d *Doc) Clone(n int) *Doc \{
      var none Items
      c := &Doc\{d.Title, none}
      {step.replace("LOOP \{", "for k, v := range d.Items \{ _ = k; {making};")}
      return c
    }
    """
}

// A loop that's to give a list each `item`, and its verdict.
const list_loops: List<(Text, Text)> = [
  (`LOOP { c.Items = append(c.Items, item) }`, "fresh"),
  (`LOOP { c.Items = append(Items{item}, c.Items...) }`, "fresh"),
  (`LOOP { if c.Items == nil { c.Items = Items{} }; c.Items = append(c.Items, item) }`, "fresh"),
  (`c.Items = make(Items, len(d.Items)); LOOP { c.Items[k] = item }`, "fresh"),
  (
    `l := make(Items, len(d.Items)); LOOP { l[k] = item }; for _, x := range l { c.Items = append(c.Items, x) }`,
    "fresh",
  ),
  (`LOOP { c.Items = append(none, item) }`, "unknown"),
  (`LOOP { c.Items = Items{item} }`, "unknown"),
  (`LOOP { c = &Doc{d.Title, Items{item}} }`, "unknown"),
  (`LOOP { c.Items = nil; c.Items = append(c.Items, item) }`, "unknown"),
  (`LOOP { c.Items = append(c.Items, item); if n > 1 { break } }`, "unknown"),
  (`LOOP { c.Items = append(c.Items, item); return c }`, "unknown"),
  (`c.Items = Items{}; LOOP { if n > 1 { c.Items = append(c.Items, item) } }`, "omitted"),
  (`LOOP { if c.Items == nil { c.Items = Items{item} } }`, "omitted"),
]

test "an inner loop makes no difference to whether a list has all of its items" {
  (item, making) = each(
    ("[]string", "item := slices.Clone(v)"),
    ("[]string", "item := row(v)"),
    ("[]string", `var item []string; for _, s := range v { item = append(item, s) }`),
    ("[][]string", `var item [][]string; for _, r := range v { item = append(item, row(r)) }`),
    ("[]*int", `item := make([]*int, len(v)); for i, p := range v { m := *p; item[i] = &m }`),
    ("map[int][]string", `item := map[int][]string{}; for i, r := range v { item[i] = row(r) }`),
    ("Para", `item := Para{v.Text, row(v.Runs)}`),
    (
      "*Para",
      `item := &Para{v.Text, nil}; for _, s := range v.Runs { item.Runs = append(item.Runs, s) }`,
    ),
  )

  (step, verdict) = each(list_loops)
  expect worst_of(faults_of(looping("[]{item}", making, step))) == verdict
}

test "a link back to the copy doesn't keep a list's earlier items" {
  (step, verdict) = each(list_loops)
  expect worst_of(faults_of(looping("[]*Line", `item := &Line{v.Text, c}`, step))) == verdict
}

// An item's type, and a copy of `v` in which each TEXT(…) is either plain or computed.
const computable_items: List<(Text, Text)> = [
  ("string", "item := TEXT(v)"),
  ("any", "var item string = TEXT(v.(string))"),
  ("Para", `item := Para{TEXT(v.Text), append([]string{}, v.Runs...)}`),
  ("*Line", `item := &Line{TEXT(v.Text), c}`),
  ("[]string", `item := []string{}; for _, s := range v { item = append(item, TEXT(s)) }`),
]

// The faults of a loop whose texts are plain, and those of the same loop with computed ones.
fn plain_and_computed(container: Str, step: Str) -> (List<Finding>, List<Finding>) {
  (item, making) = each(computable_items)
  code = looping("{container}{item}", making, step)
  computing = each(`"" + `, "strings.TrimSpace")
  (faults_of(code.replace("TEXT", "")), faults_of(code.replace("TEXT", computing)))
}

test "a loop that fills a list gets the same report with computed items as with plain ones" {
  (step, verdict) = each(list_loops)
  (plain, computed) = plain_and_computed("[]", step)
  expect computed == plain and worst_of(computed) == verdict
}

test "a loop that fills a map gets the same report with computed entries as with plain ones" {
  (step, verdict) = each(
    (`c.Items = Items{}; LOOP { c.Items[KEY] = item }`, "fresh"),
    (`LOOP { if c.Items == nil { c.Items = Items{} }; c.Items[KEY] = item }`, "fresh"),
    (`LOOP { c.Items = Items{k: item} }`, "unknown"),  // The next test computes this key.
    (`c.Items = Items{}; LOOP { c.Items[KEY] = item; if n > 1 { break } }`, "unknown"),
    (`c.Items = Items{}; LOOP { if n > 1 { c.Items[KEY] = item } }`, "omitted"),
    (`LOOP { if c.Items == nil { c.Items = Items{KEY: item} } }`, "omitted"),
  )

  (plain, computed) = plain_and_computed("map[string]", step.replace("KEY", each("k", "TEXT(k)")))
  expect computed == plain and worst_of(computed) == verdict
}

test "a map that keeps only its last computed key is unknown wherever one with a plain key is" {
  (plain, computed) = plain_and_computed("map[string]", `LOOP { c.Items = Items{TEXT(k): item} }`)

  // With a plain key, a map of structs is told that it's omitted as well.
  expect computed == plain.filter(fault => fault.verdict == :unknown)
  expect worst_of(computed) == "unknown"
}

test "a loop of computed items may drop a nil pointer, but not a blank or an empty row" {
  (item, making, verdict) = each(
    ("*Line", `if v == nil { continue }; item := &Line{v.Text + "", c}`, "fresh"),
    ("string", `if v == "" { continue }; item := v + ""`, "omitted"),
    ("[]byte", `if v == nil { continue }; item := []byte(string(v) + "")`, "omitted"),
    ("[]string", `item := []string{strings.Join(v, "")}`, "omitted"),
  )

  (step, _) = each(list_loops[0], list_loops[2])
  expect worst_of(faults_of(looping("[]{item}", making, step))) == verdict
}

test "a list that's given a plain item, and then only a computed one, keeps only the last" {
  step = `LOOP { c.Items = append(c.Items, v); c.Items = Items{item} }`
  expect faults_of(looping("[]string", `item := v + ""`, step)).map(as_listed)
    == [".Items[] unknown"]
}

test "pointers to one variable keep only the last item, even if that's computed" {
  step = `var line Line; LOOP { c.Items = append(c.Items, &line) }`
  faults = faults_of(looping("[]*Line", "line = Line\{v.Text{each("", ` + ""`)}, c}", step))
  expect faults.map(as_listed) == [".Items[].Text unknown"]
}

// A Clone that's right but for what these statements do to `c`, its Items.
fn filling(items: Str, statements: Str) -> Text {
  """
    import ("maps"; "slices"; "strings"; "time")
    type Items {items}
    type Doc struct\{ Title string; Tags []string; Items Items }
    var usual Items
    func (d *Doc) Clone(label string, given Items) *Doc \{
      var c Items
      {statements}
      return &Doc\{d.Title, slices.Clone(d.Tags), c}
    }
    """
}

const computed_texts: List<Text> = [`"copy of " + d.Title`, "label", "time.Now().String()"]

test "computed items make no difference to whether a list has all of its own" {
  adding = each(
    "c = append(c, NEW)",
    `c = append(Items{NEW, "saved"}, c...)`,
    `c = append(c, slices.Clone(Items{NEW})...)`,
    `{ a := [1]string{NEW}; c = append(c, a[:]...) }`,
    `for range 2 { c = append(c, NEW) }`,
    `c = append(c, NEW); for _, t := range d.Tags { c = append(c, t + NEW) }`,
    "c = append(c, strings.Fields(NEW)...)",
    "c = append(append(c, usual...), given...)",
  ).replace("NEW", each(computed_texts))

  copying =
    each("", "c = append(c, d.Items...)", `for _, s := range d.Items { c = append(c, s + "") }`)
  expect listed(faults_of(filling("[]string", each("{adding}; {copying}", "{copying}; {adding}"))))
    == if copying == "" { ".Items[] omitted" } else { "" }
}

test "a computed key stands for the original's only if it differs from one entry to the next" {
  (statements, fault) = each(
    ("c[NEW] = len(NEW)", ".Items[] omitted"),
    (`for i, t := range d.Tags { c[t + NEW] = i + 1 }`, ".Items[] omitted"),
    (`for _, v := range d.Items { c[NEW] = v }`, ".Items[key] omitted"),
    (`for _, v := range d.Items { c[NEW] = v + 1 }`, ".Items[] omitted"),
    (`for k, v := range d.Items { c[NEW] = v; c[k] = v }`, ""),
    (`for k, v := range d.Items { c[k] = v; c[NEW] = v + 1 }`, ""),
    (
      `for k, v := range d.Items { var t time.Time; t, _ = time.Parse(NEW, k); c[t.String()] = v }`,
      "",
    ),
    (`for k, v := range d.Items { k += NEW; c[k] = v }`, ""),
    (`for k, v := range d.Items { c[strings.Split(k, NEW)[0]] = v }`, ""),
    (
      `for k, v := range d.Items { var b strings.Builder; b.WriteString(k); c[b.String()] = v }`,
      "",
    ),
    ("maps.Copy(c, d.Items); c[NEW]++", ""),
  )

  body = "c = Items\{}; {statements.replace("NEW", each(computed_texts))}"
  expect listed(faults_of(filling("map[string]int", body))) == fault
}

test "a list that's computed all at once stands only for one that it's computed from" {
  (items, statements, is_right) = each(
    ("[]byte", "c = []byte(label)", false),
    ("[]byte", `c = []byte(d.Title + "!")`, false),
    ("[]byte", "c = []byte(string(d.Items) + label)", true),
    ("[]byte", "c = append(c, strings.ToValidUTF8(string(d.Items), label)...)", true),
    ("[]string", "c = append(c, slices.Clip(d.Items)...)", true),
    ("[]string", "c = append(c, slices.Clip(d.Items[1:])...)", false),
    ("[]string", "c = append(c, slices.Clip(d.Tags)...)", false),
    ("[]string", "c = append(c, strings.Join(d.Items, label))", false),
    ("[]string", `l := d.Items; if len(l) == 0 { l = usual }; c = append(c, l...)`, true),
    ("[]string", `l := d.Items; if label == "" { l = usual }; c = append(c, l...)`, false),
  )

  expect listed(faults_of(filling(items, statements)))
    == if is_right { "" } else { ".Items[] omitted" }
}

test "a list that has all of its own items may get computed ones in any way" {
  statements = each(
    `c = slices.Clone(d.Items); copy(c, Items{label})`,
    `c = slices.Clone(d.Items); for i := range c { c[i] += label; break }`,
    `for _, s := range d.Items { c = append(c, s + label); break }; c = append(c, d.Items...)`,
    `c = slices.Clone(d.Items); if len(c) == 0 { c = Items{label} }`,
    `for _, s := range d.Items { c = append(c, s + "") }; if len(c) < 1 { c = Items{label} }`,
  )

  expect listed(faults_of(filling("[]string", statements))) == ""
}

test "a loop has to give a list all of its items, even if they're empty structs" {
  (item, making) = each((`struct{}`, "item := v"), (`*struct{}`, `e := *v; item := &e`))
  (step, verdict) = each(list_loops)
  expect worst_of(faults_of(looping("[]{item}", making, step))) == verdict
}
