// A loop has to give a container each of the original's items, however those are built.
import server/scenarios
import ../main { expect_report, one_unknown }
import ../report { Finding }
import ./faults { as_listed, faults_of, worst_of }

test "a list that keeps only its last row is unknown, though a loop built the row" with scenarios {
  code = """
    import "slices"

    type Doc struct\{ Head, Body [][]string }

    func (d *Doc) Clone() *Doc \{
      c := &Doc\{}
      for _, cells := range d.Head \{
        var row []string
        for _, s := range cells \{
          row = append(row, s)
        }
        c.Head = append(c.Body, row)
      }
      for _, cells := range d.Body \{
        c.Body = append(c.Body, slices.Clone(cells))
      }
      return c
    }
    """

  expect_report(code, 3, [
    "doc.go:6: Doc.Clone: Doc.Head[][] is unknown: can't tell that all the items are copied",
    one_unknown,
  ])
}

// A container's type, what makes one, and a statement that gives it the copy `&n` of item `k`.
const fillings: List<(Text, Text, Text)> = [
  ("[]*int", "make(Items, 0, len(d.Items))", "c.Items = append(c.Items, &n)"),
  ("[]*int", "make(Items, len(d.Items))", "c.Items[k] = &n"),
  ("map[int]*int", `Items{}`, "c.Items[k] = &n"),
]

test "a container may be made inside its loop exactly if that loses no items" {
  (type_name, making, adding) = each(fillings)
  (step, is_right) = each(
    (`if c.Items == nil { MAKE }; ADD`, true),
    (`if c.Items != nil { ADD; return }; MAKE; ADD`, true),
    ("MAKE; ADD", false),
    (`if c.Items == nil || n > 1 { MAKE }; ADD`, false),
    (`if c.Items != nil { MAKE }; if c.Items == nil { MAKE }; ADD`, false),
    (`if other := Items(nil); other == nil { MAKE }; ADD`, false),
    (`if n > 1 { c.Items = nil }; if c.Items == nil { MAKE }; ADD`, false),
    (`if c.Items == nil { MAKE; ADD }`, false),
    (`if c.Items == nil { MAKE } else { ADD }`, false),
    (`if c.Items == nil { MAKE; ADD } else if n > 1 { ADD }`, false),
    (`if n > 1 { if c.Items == nil { MAKE }; ADD }`, false),
  )

  faults = faults_of("""
    type Items {type_name}
    type Doc struct\{ Items Items }
    func (d Doc) Clone() (c Doc) \{
      for k, p := range d.Items \{ {each("", `if p == nil { continue }`)}; c.set(d, k, *p) }
      return c
    }
    func (c *Doc) set(d Doc, k, n int) \{
      {step.replace("MAKE", "c.Items = {making}").replace("ADD", adding)}
    }
    """)

  expect faults.is_empty() == is_right
}

// A Clone that runs `step` for each item `v`, at `k`. `making` declares its `item`.
fn looping(items: Str, making: Str, step: Str) -> Text {
  """
    import ("slices"; "strings")
    type Para struct\{ Text string; Runs []string }
    type Line struct\{ Text string; Owner *Doc }
    type Items {items}
    type Doc struct\{ Title string; Items Items }
    func row(cells []string) (r []string) \{ for _, s := range cells \{ r = append(r, s) }; return r }
    func (d *Doc) Clone(n int) *Doc \{
      var none Items
      c := &Doc\{d.Title, none}
      {step.replace("LOOP \{", "for k, v := range d.Items \{ _ = k; {making};")}
      return c
    }
    """
}

// A loop that's to give a list each `item`, and its verdict.
const list_loops: List<(Text, Text)> = [
  (`LOOP { c.Items = append(c.Items, item) }`, "fresh"),
  (`LOOP { c.Items = append(Items{item}, c.Items...) }`, "fresh"),
  (`LOOP { if c.Items == nil { c.Items = Items{} }; c.Items = append(c.Items, item) }`, "fresh"),
  (`c.Items = make(Items, len(d.Items)); LOOP { c.Items[k] = item }`, "fresh"),
  (
    `l := make(Items, len(d.Items)); LOOP { l[k] = item }; for _, x := range l { c.Items = append(c.Items, x) }`,
    "fresh",
  ),
  (`LOOP { c.Items = append(none, item) }`, "unknown"),
  (`LOOP { c.Items = Items{item} }`, "unknown"),
  (`LOOP { c = &Doc{d.Title, Items{item}} }`, "unknown"),
  (`LOOP { c.Items = nil; c.Items = append(c.Items, item) }`, "unknown"),
  (`LOOP { c.Items = append(c.Items, item); if n > 1 { break } }`, "unknown"),
  (`LOOP { c.Items = append(c.Items, item); return c }`, "unknown"),
  (`c.Items = Items{}; LOOP { if n > 1 { c.Items = append(c.Items, item) } }`, "omitted"),
  (`LOOP { if c.Items == nil { c.Items = Items{item} } }`, "omitted"),
]

test "an inner loop makes no difference to whether a list has all of its items" {
  (item, making) = each(
    ("[]string", "item := slices.Clone(v)"),
    ("[]string", "item := row(v)"),
    ("[]string", `var item []string; for _, s := range v { item = append(item, s) }`),
    ("[][]string", `var item [][]string; for _, r := range v { item = append(item, row(r)) }`),
    ("[]*int", `item := make([]*int, len(v)); for i, p := range v { m := *p; item[i] = &m }`),
    ("map[int][]string", `item := map[int][]string{}; for i, r := range v { item[i] = row(r) }`),
    ("Para", `item := Para{v.Text, row(v.Runs)}`),
    (
      "*Para",
      `item := &Para{v.Text, nil}; for _, s := range v.Runs { item.Runs = append(item.Runs, s) }`,
    ),
  )

  (step, verdict) = each(list_loops)
  expect worst_of(faults_of(looping("[]{item}", making, step))) == verdict
}

test "a link back to the copy doesn't keep a list's earlier items" {
  (step, verdict) = each(list_loops)
  expect worst_of(faults_of(looping("[]*Line", `item := &Line{v.Text, c}`, step))) == verdict
}

test "a loop has to give a list all of its items, even if they're empty structs" {
  (item, making) = each((`struct{}`, "item := v"), (`*struct{}`, `e := *v; item := &e`))
  (step, verdict) = each(list_loops)
  expect worst_of(faults_of(looping("[]{item}", making, step))) == verdict
}

// An item's type, and a copy of `v` in which each TEXT(…) is either plain or computed.
const computable_items: List<(Text, Text)> = [
  ("string", "item := TEXT(v)"),
  ("any", "var item string = TEXT(v.(string))"),
  ("Para", `item := Para{TEXT(v.Text), append([]string{}, v.Runs...)}`),
  ("*Line", `item := &Line{TEXT(v.Text), c}`),
  ("[]string", `item := []string{}; for _, s := range v { item = append(item, TEXT(s)) }`),
]

// The faults of a loop whose texts are plain, and those of the same loop with computed ones.
fn plain_and_computed(container: Str, step: Str) -> (List<Finding>, List<Finding>) {
  (item, making) = each(computable_items)
  code = looping("{container}{item}", making, step)
  computing = each(`"" + `, "strings.TrimSpace")
  (faults_of(code.replace("TEXT", "")), faults_of(code.replace("TEXT", computing)))
}

test "a loop that fills a list gets the same report with computed items as with plain ones" {
  (step, verdict) = each(list_loops)
  (plain, computed) = plain_and_computed("[]", step)
  expect computed == plain and worst_of(computed) == verdict
}

test "a loop that fills a map gets the same report with computed entries as with plain ones" {
  (step, verdict) = each(
    (`c.Items = Items{}; LOOP { c.Items[KEY] = item }`, "fresh"),
    (`LOOP { if c.Items == nil { c.Items = Items{} }; c.Items[KEY] = item }`, "fresh"),
    (`LOOP { c.Items = Items{k: item} }`, "unknown"),  // The next test computes this key.
    (`c.Items = Items{}; LOOP { c.Items[KEY] = item; if n > 1 { break } }`, "unknown"),
    (`c.Items = Items{}; LOOP { if n > 1 { c.Items[KEY] = item } }`, "omitted"),
    (`LOOP { if c.Items == nil { c.Items = Items{KEY: item} } }`, "omitted"),
  )

  (plain, computed) = plain_and_computed("map[string]", step.replace("KEY", each("k", "TEXT(k)")))
  expect computed == plain and worst_of(computed) == verdict
}

test "a map that keeps only its last computed key is unknown wherever one with a plain key is" {
  (plain, computed) = plain_and_computed("map[string]", `LOOP { c.Items = Items{TEXT(k): item} }`)

  // With a plain key, a map of structs is told that it's omitted as well.
  expect computed == plain.filter(fault => fault.verdict == :unknown)
  expect worst_of(computed) == "unknown"
}

test "a loop of computed items may drop a nil pointer, but not a blank or an empty row" {
  (item, making, verdict) = each(
    ("*Line", `if v == nil { continue }; item := &Line{v.Text + "", c}`, "fresh"),
    ("string", `if v == "" { continue }; item := v + ""`, "omitted"),
    ("[]byte", `if v == nil { continue }; item := []byte(string(v) + "")`, "omitted"),
    ("[]string", `item := []string{strings.Join(v, "")}`, "omitted"),
  )

  (step, _) = each(list_loops[0], list_loops[2])
  expect worst_of(faults_of(looping("[]{item}", making, step))) == verdict
}

test "a list that's given a plain item, and then only a computed one, keeps only the last" {
  step = `LOOP { c.Items = append(c.Items, v); c.Items = Items{item} }`
  expect faults_of(looping("[]string", `item := v + ""`, step)).map(as_listed)
    == [".Items[] unknown"]
}

test "pointers to one variable keep only the last item, even if that's computed" {
  step = `var line Line; LOOP { c.Items = append(c.Items, &line) }`
  faults = faults_of(looping("[]*Line", "line = Line\{v.Text{each("", ` + ""`)}, c}", step))
  expect faults.map(as_listed) == [".Items[].Text unknown"]
}
