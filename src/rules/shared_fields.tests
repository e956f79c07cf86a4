// What later typing could alter is shared, or at least unknown.
import server/scenarios
import ../main { expect_report }

test "a map's pointer keys and a channel are shared, and an any is unknown" with scenarios {
  code = """

    //snapshot:immutable
    type Font struct\{ Names []string }

    type User struct\{ Name string }

    type Doc struct \{
      Cursors map[*User]int
      Fonts   map[*Font]int
      Edits   chan string
      Extra   any
    }

    func copyMap[K comparable, V any](m map[K]V) map[K]V \{
      c := make(map[K]V, len(m))
      for k, v := range m \{
        c[k] = v
      }
      return c
    }

    func (d *Doc) Clone() *Doc \{
      return &Doc\{copyMap(d.Cursors), copyMap(d.Fonts), d.Edits, d.Extra}
    }
    """

  expect_report(code, 1, [
    "doc.go:23: Doc.Clone: Doc.Cursors[key] is shared: the copy has the original's *User",
    "doc.go:23: Doc.Clone: Doc.Edits is shared: the copy has the original's chan string",
    "doc.go:23: Doc.Clone: Doc.Extra is unknown: the copy has the original's any, which may hold anything",
    "Checked 1 copy method: 2 shared, 0 omitted, 1 unknown.",
  ])
}

test "what's in the original or given to it is shared, and what's from outside is unknown"
    with scenarios {
  code = """

    type Pos struct\{ Line int }

    var usualTabs = []int\{8}

    type Doc struct \{
      Cursor Pos
      Anchor *Pos
      Saved  *Pos
      Tabs   []int
      Notes  []string
    }

    func (d *Doc) Snapshot(notes []string) *Doc \{
      saved := *d.Saved
      d.Saved = &saved
      return &Doc\{d.Cursor, &d.Cursor, &saved, usualTabs, notes}
    }
    """

  expect_report(code, 1, [
    "doc.go:15: Doc.Snapshot: Doc.Anchor is shared: it points into the original",
    "doc.go:15: Doc.Snapshot: Doc.Saved is shared: the original is given it at doc.go:17",
    "doc.go:15: Doc.Snapshot: Doc.Tabs is unknown: can't follow the package variable usualTabs at doc.go:18",
    "doc.go:15: Doc.Snapshot: Doc.Notes is unknown: can't follow what's passed to Doc.Snapshot at doc.go:15",
    "Checked 1 copy method: 2 shared, 0 omitted, 2 unknown.",
  ])
}
