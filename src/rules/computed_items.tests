// A computed item or key is only added, unless it stands for one of the original's. loops.tests has
// the loops that store one for each.
import server/scenarios
import ../main { expect_report }
import ./faults { faults_of, listed }

test "a computed item doesn't hide a forgotten list" with scenarios {
  code = """
    import "time"

    type Doc struct \{
      Title string
      Log   []string
      Saved []int64
      Lines []string
    }

    func New() *Doc \{ return &Doc\{Saved: []int64\{time.Now().Unix()}} }

    func (d *Doc) Clone() *Doc \{
      c := New()
      c.Title = d.Title
      c.Log = append(c.Log, "copy of "+d.Title)
      for _, l := range d.Lines \{
        c.Lines = append(c.Lines, l+"\\n")
        if l == "" \{
          break
        }
      }
      return c
    }
    """

  expect_report(code, 1, [
    "doc.go:13: Doc.Clone: Doc.Log[] is omitted: the items aren't all copied",
    "doc.go:13: Doc.Clone: Doc.Saved[] is omitted: the items aren't all copied",
    "doc.go:13: Doc.Clone: Doc.Lines[] is unknown: can't tell that all the items are copied",
    "Checked 1 copy method: 0 shared, 2 omitted, 1 unknown.",
  ])
}

test "computed items may be added, or stored for each of the original's" with scenarios {
  code = """
    import (
      "slices"
      "strings"
    )

    var defaultTags = []string\{"draft"}

    type Doc struct \{
      Title  string
      Log    []string
      Tags   []string
      Lines  []string
      Counts map[string]int
      Rows   [][]string
    }

    func row(cells []string) (r []string) \{
      for _, s := range cells \{
        r = append(r, s)
      }
      return r
    }

    func (d *Doc) Clone() *Doc \{
      c := &Doc\{Title: d.Title, Counts: map[string]int\{}}
      c.Log = append(slices.Clone(d.Log), "copy of "+d.Title)
      c.Tags = append(slices.Clone(d.Tags), defaultTags...)
      for _, l := range d.Lines \{
        c.Lines = append(c.Lines, strings.TrimSpace(l))
      }
      for k, n := range d.Counts \{
        c.Counts[strings.ToLower(k)] = n + 1
      }
      for _, r := range d.Rows \{
        c.Rows = append(c.Rows, row(r))
      }
      return c
    }
    """

  expect_report(code, 0, ["Checked 1 copy method: 0 shared, 0 omitted, 0 unknown."])
}

// A Clone that's right but for what these statements do to `c`, its Items.
fn filling(items: Str, statements: Str) -> Text {
  """
    import ("maps"; "slices"; "strings"; "time")
    type Items {items}
    type Doc struct\{ Title string; Tags []string; Items Items }
    var usual Items
    func (d *Doc) Clone(label string, given Items) *Doc \{
      var c Items
      {statements}
      return &Doc\{d.Title, slices.Clone(d.Tags), c}
    }
    """
}

const computed_texts: List<Text> = [`"copy of " + d.Title`, "label", "time.Now().String()"]

test "computed items make no difference to whether a list has all of its own" {
  adding = each(
    "c = append(c, NEW)",
    `c = append(Items{NEW, "saved"}, c...)`,
    `c = append(c, slices.Clone(Items{NEW})...)`,
    `{ a := [1]string{NEW}; c = append(c, a[:]...) }`,
    `for range 2 { c = append(c, NEW) }`,
    `c = append(c, NEW); for _, t := range d.Tags { c = append(c, t + NEW) }`,
    "c = append(c, strings.Fields(NEW)...)",
    "c = append(append(c, usual...), given...)",
  ).replace("NEW", each(computed_texts))

  copying =
    each("", "c = append(c, d.Items...)", `for _, s := range d.Items { c = append(c, s + "") }`)
  expect listed(faults_of(filling("[]string", each("{adding}; {copying}", "{copying}; {adding}"))))
    == if copying == "" { ".Items[] omitted" } else { "" }
}

test "a computed key stands for the original's only if it differs from one entry to the next" {
  (statements, fault) = each(
    ("c[NEW] = len(NEW)", ".Items[] omitted"),
    (`for i, t := range d.Tags { c[t + NEW] = i + 1 }`, ".Items[] omitted"),
    (`for _, v := range d.Items { c[NEW] = v }`, ".Items[key] omitted"),
    (`for _, v := range d.Items { c[NEW] = v + 1 }`, ".Items[] omitted"),
    (`for k, v := range d.Items { c[NEW] = v; c[k] = v }`, ""),
    (`for k, v := range d.Items { c[k] = v; c[NEW] = v + 1 }`, ""),
    (
      `for k, v := range d.Items { var t time.Time; t, _ = time.Parse(NEW, k); c[t.String()] = v }`,
      "",
    ),
    (`for k, v := range d.Items { k += NEW; c[k] = v }`, ""),
    (`for k, v := range d.Items { c[strings.Split(k, NEW)[0]] = v }`, ""),
    (
      `for k, v := range d.Items { var b strings.Builder; b.WriteString(k); c[b.String()] = v }`,
      "",
    ),
    ("maps.Copy(c, d.Items); c[NEW]++", ""),
  )

  body = "c = Items\{}; {statements.replace("NEW", each(computed_texts))}"
  expect listed(faults_of(filling("map[string]int", body))) == fault
}

test "a list that's computed all at once stands only for one that it's computed from" {
  (items, statements, is_right) = each(
    ("[]byte", "c = []byte(label)", false),
    ("[]byte", `c = []byte(d.Title + "!")`, false),
    ("[]byte", "c = []byte(string(d.Items) + label)", true),
    ("[]byte", "c = append(c, strings.ToValidUTF8(string(d.Items), label)...)", true),
    ("[]string", "c = append(c, slices.Clip(d.Items)...)", true),
    ("[]string", "c = append(c, slices.Clip(d.Items[1:])...)", false),
    ("[]string", "c = append(c, slices.Clip(d.Tags)...)", false),
    ("[]string", "c = append(c, strings.Join(d.Items, label))", false),
    ("[]string", `l := d.Items; if len(l) == 0 { l = usual }; c = append(c, l...)`, true),
    ("[]string", `l := d.Items; if label == "" { l = usual }; c = append(c, l...)`, false),
  )

  expect listed(faults_of(filling(items, statements)))
    == if is_right { "" } else { ".Items[] omitted" }
}

test "a list that has all of its own items may get computed ones in any way" {
  statements = each(
    `c = slices.Clone(d.Items); copy(c, Items{label})`,
    `c = slices.Clone(d.Items); for i := range c { c[i] += label; break }`,
    `for _, s := range d.Items { c = append(c, s + label); break }; c = append(c, d.Items...)`,
    `c = slices.Clone(d.Items); if len(c) == 0 { c = Items{label} }`,
    `for _, s := range d.Items { c = append(c, s + "") }; if len(c) < 1 { c = Items{label} }`,
  )

  expect listed(faults_of(filling("[]string", statements))) == ""
}

test "computed items may drop nil pointers, but nothing else" with scenarios {
  code = """

    import "strings"

    type Para struct\{ Text string }

    type Doc struct \{
      Paras  []*Para
      Lines  []string
      Body   []byte
      Draft  []byte
      Counts map[string]int
    }

    func (d *Doc) Snapshot(label string) *Doc \{
      c := &Doc\{Lines: []string\{}, Counts: map[string]int\{}}
      for _, p := range d.Paras \{
        if p != nil \{
          c.Paras = append(c.Paras, &Para\{strings.TrimSpace(p.Text)})
        }
      }
      for _, l := range d.Lines \{
        if l != "" \{
          c.Lines = append(c.Lines, strings.TrimSpace(l))
        }
      }
      c.Body = []byte(string(d.Body) + label)
      c.Draft = []byte(label)
      for _, n := range d.Counts \{
        c.Counts[label] = n
      }
      return c
    }
    """

  expect_report(code, 1, [
    "doc.go:15: Doc.Snapshot: Doc.Lines[] is omitted: the items aren't all copied",
    "doc.go:15: Doc.Snapshot: Doc.Draft[] is omitted: the items aren't all copied",
    "doc.go:15: Doc.Snapshot: Doc.Counts[key] is omitted: the items aren't all copied",
    "Checked 1 copy method: 0 shared, 3 omitted, 0 unknown.",
  ])
}

test "of two reasons why a field is unknown, the one that was traced first is given"
    with scenarios {
  code = """
    import ("bytes"; "example.com/lib")
    type Doc struct\{ First, Last []string; Body bytes.Buffer }
    func (d *Doc) Clone() *Doc \{
      c := &Doc\{Last: []string\{lib.Usual.Name}}
      for _, s := range d.First \{ c.First = append(c.First, s+".", lib.Usual.Name); break }
      for _, s := range d.Last \{ c.Last = append(c.Last, s+"."); break }
      var b bytes.Buffer
      for _, s := range d.Last \{ b.WriteString(s) }
      c.Body = b
      return c
    }
    """

  expect_report(code, 3, [
    "doc.go:4: Doc.Clone: Doc.First[] is unknown: can't tell that all the items are copied",
    "doc.go:4: Doc.Clone: Doc.Last[] is unknown: can't follow a use of lib.Usual.Name at doc.go:5",
    "doc.go:4: Doc.Clone: Doc.Body is unknown: can't tell what the copy's bytes.Buffer holds",
    "Checked 1 copy method: 0 shared, 0 omitted, 3 unknown.",
  ])
}
