# Reviews

## 2027-01-08, at f664737
I read most of the code and ran the built program on about 170 hand-written copy methods: the usual
slips, interfaces, generics, imports, unchanging types, and marks in odd places and on many kinds of
field. I also tried CRLF with a BOM, a linked folder, a pipe, a file that's cut short or named twice, ten
packages of Go's own source, and types with 200 fields or 80 kinds of node (about 1 s at most), and ran
test/oracle.sh with seeds 701 to 704. I saw no panic, and no missed sharing beyond the gaps below.

### Bugs, worst first
**1. A list that's forgotten passes, if the copy's has one computed item.**

    type Doc struct { Log []string; Title string }

    func (d *Doc) Clone() *Doc {
        c := &Doc{Title: d.Title}
        c.Log = append(c.Log, "copy of "+d.Title)
        return c
    }

`Doc.Log[]` should be omitted (rule 4): `d.Log` is never read, and in Go a log of `[a b]` becomes
`[copy of T]`. NOTES.md says that what's only added "makes up for nothing that the container lacks".
The program says `Doc.Log is fresh`, and exits with 0. With the constant `"copy"`, it does report it.
These lose items too, and pass:
- The copy starts from a constructor that sets `Saved: []time.Time{time.Now()}`, and forgets `Saved`.
- `Snapshot(label string)` returns `&Doc{[]string{label}, d.Title}`.
- `for _, l := range d.Log { c.Log = []string{l + "\n"} }` keeps only the last item.
- `for _, l := range d.Log { c.Log = append(c.Log, fmt.Sprint(l)); if l == "" { break } }` stops early.
  With a plain `l` as the item, both loops are reported.
- `Snapshot(key string)` does `for _, v := range d.M { c.M[key] = v }`, which leaves one entry.

**2. A marked field that's reset to a constant can fail the run.**

    type Para struct {
        Text  string
        Dirty bool //snapshot:skip
    }
    type Doc struct{ Paras []*Para }

    func (d *Doc) Clone() *Doc {
        c := &Doc{}
        for _, p := range d.Paras { q := *p; c.Paras = append(c.Paras, &q) }
        for _, p := range c.Paras { p.Dirty = false }
        return c
    }

It should pass, by rule 14 and the ticket's first "must hold". `Dirty` can only be its own value or a
constant. The program says `Doc.Paras[].Dirty is unknown: can't follow which places are written`, and
exits with 3. It does the same for:
- a `[]Para` that's built from `Para{Text: p.Text}`, and then `for i := range c.Paras { c.Paras[i].Dirty = true }`
- a marked `Sel [2]int` that's left out of the literal, and then `c.Sel[0], c.Sel[1] = -1, -1`

**3. A marked field of a recursive type that's filled from another field can pass.**

    type N struct {
        K    int
        L, R *N //snapshot:skip
    }

    func (d *N) Clone() *N {
        if d == nil { return nil }
        c := &N{d.K, d.L.Clone(), d.R.Clone()}
        if d.R != nil { c.R.L = c.L }
        return c
    }

It should say `N.R.L is unknown: it's filled from N.L instead`, as it does without the mark. Rule 7 and
README.md both say that a mark doesn't excuse this. The program reports nothing, and exits with 0.
test/oracle.sh fails on it with `SEEDS=701` (recursive, marked, T10).

**4. A recursive helper's zero is missed after a call that passes a computed number.** README.md gives
this as a limit, but it breaks rule 4.

    type N struct { L, R *N; K int }

    func (n *N) Clone() *N { return n.with(n.K) }
    func (n *N) with(k int) *N {
        c := &N{K: k}
        if n.L != nil { c.L = n.L.with(k + 1) }
        if n.R != nil { c.R = n.R.with(0) }
        return c
    }

`N.R.K` should be reported, since it's always 0 in the copy. The program exits with 0. With the two
arguments swapped, it reports `N.L.K`.

### Gaps, for the owner to decide
Each was tried. These pass with no fault:
- A slice of `Block` interfaces is only cloned, and the package's own blocks are plain values. But
  `Add(b Block)` is exported, so a caller's pointer would be shared. So would one in an `error` field, if
  the package's only error type is a string.
- `Snapshot() (*Doc, error)` returns `d` itself. It's listed as not checked, but the exit code is 0 if
  another method passes, so a check before a merge lets it through.
- `c := *d` under `d.mu.Lock()`, which leaves the snapshot locked.
- A field is forgotten, and has `time.Now()` from a constructor, a string from a package variable, a
  number that the method is passed, `time.UTC`, or just `c.Version++`.
- `for k := range d.M { c.M[k] = true }`, which turns `bold: false` into `bold: true`.
- A list is copied backward, or its items are copied twice, or each row also gets the rows before it.
- `c.Left = c`, and `c.Anchor = &c.Point` wherever the original's points.

These are right, but are unknown even with the mark, so the check can't be required of them:
- A marked field is reset to `time.January`, `fs.ModeDir` or `list.New()`, or by `clear(c.a[:])`.
- A marked flag is set inside a helper's copy, as in `c.Body.Paras[i].Dirty = true` after
  `d.Body.Clone()`, or by a recursive `c.invalidate()`. The field around it is then unknown.
- A marked parent is set through an interface, by `x := k.Clone(); x.setParent(c)`. The whole copy is.
