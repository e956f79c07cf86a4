// A constant never hides a forgotten field or item.
import server/scenarios
import ../main { expect_report, one_omitted }
import ./faults { as_listed, faults_of, listed }

test "a default doesn't hide a forgotten field" with scenarios {
  code = """
    func (d *Doc) Clone() *Doc \{ c := NewDoc(); c.Title = d.Title; return c }
    func NewDoc() *Doc \{ return &Doc\{Title: "Untitled", Zoom: 100} }
    type Doc struct\{ Title string; Zoom int }
    """

  expect_report(code, 1, [
    "doc.go:2: Doc.Clone: Doc.Zoom is omitted: the copy has a constant instead",
    one_omitted,
  ])
}

test "a field that's given a constant is omitted, unless it's copied afterward" {
  (type_name, constant) = each(
    ("int", "100"),
    ("int", "-1"),
    ("uint64", "1 << 63"),
    ("float64", "0.5"),
    ("string", `"Untitled"`),
    ("bool", "true"),
  )

  giving = each(
    "c.Field = usual",
    `c = &Doc{d.N, usual}`,
    "c = newDoc(); c.N = d.N",
    "c.Field = newDoc().Field",
    "v, p := Kind(usual), &c.Field; *p = v",
    `c.Field = []Kind{usual}[0]`,
    `c.Field = map[int]Kind{1: usual}[1]`,
    "c.Field = any(Kind(usual)).(Kind)",
    `if d.N > 1 { c.Field = usual }`,
    `if d.N > 1 { c.Field = usual } else { c.Field = d.Field }`,
    `c.Field = d.Field; for range d.N { c.Field = usual }`,
  )

  (copying, wanted) = each(("", ".Field omitted (constant)"), ("c.Field = d.Field", ""))
  faults = faults_of("""
    const usual = {constant}
    type Kind {type_name}
    type Doc struct\{ N int; Field Kind }
    func newDoc() *Doc \{ return &Doc\{Field: usual} }
    func (d *Doc) Clone() *Doc \{ c := &Doc\{N: d.N}; {giving}; {copying}; return c }
    """)

  expect listed(faults) == wanted
}

test "true is fresh exactly where the original's own field was found to be true" {
  (holds, is_not) = each(
    ("FLAG", "!FLAG"),
    ("FLAG == true", "true != FLAG"),
    ("false != FLAG", "FLAG == false"),
    ("isSet(FLAG)", "!isSet(FLAG)"),
  )

  is_reversed = each(false, true)
  (yes, no) = if is_reversed { (is_not, holds) } else { (holds, is_not) }
  setting = each(
    "if {yes} \{ c.Own = true }",
    "c.Own = d.Own; if {yes} && d.N > 1 \{ c.Own = true }",
    "c.Own = true; if {no} \{ c.Own = false }",
    "if {no} \{ return c }; c.Own = true",
    "if {no} \{ panic(0) }; c.Own = true",
    "switch \{ case {no}: default: c.Own = true }",
  )

  flag = each("d.Own", "d.Other")
  faults = faults_of("""
    type Doc struct\{ N int; Own, Other bool }
    func isSet(flag bool) bool \{ switch flag \{ case true: return true }; return false }
    func (d Doc) Clone() Doc \{ c := Doc\{d.N, false, d.Other}; {setting.replace("FLAG", flag)}; return c }
    """)

  is_right = flag == "d.Own" and not is_reversed
  expect faults.map(as_listed) == if is_right { [] } else { [".Own omitted (constant)"] }
}

test "an index or a constant doesn't hide a list's missing items" with scenarios {
  filling = each(
    `for b := range d.Breaks { c.Breaks = append(c.Breaks, b) }`,
    """
      for _, b := range d.Breaks \{ if b != 7 \{ c.Breaks = append(c.Breaks, b) } }
      c.Breaks = append(c.Breaks, 80)
      """,
  )

  code = """
    func (d *Doc) Clone() *Doc \{ c := &Doc\{make([]int, 0, len(d.Breaks))}; {filling}; return c }
    type Doc struct\{ Breaks []int }
    """

  expect_report(code, 1, [
    "doc.go:2: Doc.Clone: Doc.Breaks[] is omitted: the items aren't all copied",
    one_omitted,
  ])
}

// An item's type, a copy of the item `v`, and a constant of that type.
const item_kinds: List<(Text, Text, Text)> = [
  ("int", "v", "7"),
  ("string", "v", `"saved"`),
  ("any", "v.(int)", "7"),
  ("Para", "v", `Para{Text: "end"}`),
  ("Para", `Para{v.ID, v.Text}`, `Para{1, "end"}`),
  ("*Para", `&Para{v.ID, v.Text}`, `&Para{Text: "end"}`),
  ("[]int", "append([]int(nil), v...)", `[]int{7}`),
]

// In `body`, OWN stands for a copy of `v`, and OTHER for a constant.
fn expect_items(container: Str, body: Str, has_all: Bool) {
  (item, own, other) = each(item_kinds)
  faults = faults_of("""
    type Para struct\{ ID int; Text string }
    type Items {container}{item}
    type Doc struct\{ N int; Items Items }
    func (d Doc) Clone() Doc \{
      c := {each("Items(nil)", `Items{}`)}
      {body.replace("OWN", own).replace("OTHER", other)}
      return Doc\{d.N, c}
    }
    """)

  lines = faults.map(fault => "{as_listed(fault)}: {fault.reason}")
  expect lines == if has_all { [] } else { [".Items[] omitted: the items aren't all copied"] }
}

test "constants make no difference to whether a list has all of its own items" {
  (step, has_all) = each(
    ("c = append(c, OWN)", true),
    ("c = append(c, OWN, OTHER)", true),
    ("c = append(c, OTHER); c = append(c, OWN)", true),
    ("c = append(c, OTHER)", false),
    (`if d.N > 1 { c = append(c, OWN) }; c = append(c, OTHER)`, false),
    (`if d.N > 1 { c = append(c, OWN) } else { c = append(c, OTHER) }`, false),
  )

  (before, after) = each(("", ""), (`c = Items{OTHER}`, ""), ("", "c = append(c, OTHER)"))
  expect_items("[]", "{before}; for _, v := range d.Items \{ _ = v; {step} }; {after}", has_all)
}

test "constants make no difference to whether a map has all of its own items" {
  (step, has_all) = each(
    ("c[k] = OWN", true),
    ("c[k] = OWN; c[-1] = OTHER", true),
    ("c[-1] = OTHER", false),
    (`if d.N > 1 { c[k] = OWN }`, false),
    (`if d.N > 1 { c[k] = OWN } else { c[-1] = OTHER }`, false),
  )

  (first, after) = each(("", ""), ("0: OTHER", ""), ("", "c[1] = OTHER"), ("", "c[d.N+1] = OTHER"))
  body = "c = Items\{{first}}; for k, v := range d.Items \{ _, _ = k, v; {step} }; {after}"
  expect_items("map[int]", body, has_all)
}
