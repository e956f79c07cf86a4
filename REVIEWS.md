# Reviews

## 2027-01-08, at f664737
I read most of the code and ran the built program on about 170 hand-written copy methods: the usual
slips, interfaces, generics, imports, unchanging types, and marks in odd places and on many kinds of
field. I also tried CRLF with a BOM, a linked folder, a pipe, a file that's cut short or named twice, ten
packages of Go's own source, and types with 200 fields or 80 kinds of node (about 1 s at most), and ran
test/oracle.sh with seeds 701 to 704. I saw no panic, and no missed sharing beyond the gaps below.

### Bugs, worst first
**1. A list that's forgotten passes, if the copy's has one computed item.**

    type Doc struct { Log []string; Title string }

    func (d *Doc) Clone() *Doc {
        c := &Doc{Title: d.Title}
        c.Log = append(c.Log, "copy of "+d.Title)
        return c
    }

`Doc.Log[]` should be omitted (rule 4): `d.Log` is never read, and in Go a log of `[a b]` becomes
`[copy of T]`. NOTES.md says that what's only added "makes up for nothing that the container lacks".
The program says `Doc.Log is fresh`, and exits with 0. With the constant `"copy"`, it does report it.
These lose items too, and pass:
- The copy starts from a constructor that sets `Saved: []time.Time{time.Now()}`, and forgets `Saved`.
- `Snapshot(label string)` returns `&Doc{[]string{label}, d.Title}`.
- `for _, l := range d.Log { c.Log = []string{l + "\n"} }` keeps only the last item.
- `for _, l := range d.Log { c.Log = append(c.Log, fmt.Sprint(l)); if l == "" { break } }` stops early.
  With a plain `l` as the item, both loops are reported.
- `Snapshot(key string)` does `for _, v := range d.M { c.M[key] = v }`, which leaves one entry.

**2. A marked field that's reset to a constant can fail the run.**

    type Para struct {
        Text  string
        Dirty bool //snapshot:skip
    }
    type Doc struct{ Paras []*Para }

    func (d *Doc) Clone() *Doc {
        c := &Doc{}
        for _, p := range d.Paras { q := *p; c.Paras = append(c.Paras, &q) }
        for _, p := range c.Paras { p.Dirty = false }
        return c
    }

It should pass, by rule 14 and the ticket's first "must hold". `Dirty` can only be its own value or a
constant. The program says `Doc.Paras[].Dirty is unknown: can't follow which places are written`, and
exits with 3. It does the same for:
- a `[]Para` that's built from `Para{Text: p.Text}`, and then `for i := range c.Paras { c.Paras[i].Dirty = true }`
- a marked `Sel [2]int` that's left out of the literal, and then `c.Sel[0], c.Sel[1] = -1, -1`

**3. A marked field of a recursive type that's filled from another field can pass.**

    type N struct {
        K    int
        L, R *N //snapshot:skip
    }

    func (d *N) Clone() *N {
        if d == nil { return nil }
        c := &N{d.K, d.L.Clone(), d.R.Clone()}
        if d.R != nil { c.R.L = c.L }
        return c
    }

It should say `N.R.L is unknown: it's filled from N.L instead`, as it does without the mark. Rule 7 and
README.md both say that a mark doesn't excuse this. The program reports nothing, and exits with 0.
test/oracle.sh fails on it with `SEEDS=701` (recursive, marked, T10).

**4. A recursive helper's zero is missed after a call that passes a computed number.** README.md gives
this as a limit, but it breaks rule 4.

    type N struct { L, R *N; K int }

    func (n *N) Clone() *N { return n.with(n.K) }
    func (n *N) with(k int) *N {
        c := &N{K: k}
        if n.L != nil { c.L = n.L.with(k + 1) }
        if n.R != nil { c.R = n.R.with(0) }
        return c
    }

`N.R.K` should be reported, since it's always 0 in the copy. The program exits with 0. With the two
arguments swapped, it reports `N.L.K`.

### Gaps, for the owner to decide
Each was tried. These pass with no fault:
- A slice of `Block` interfaces is only cloned, and the package's own blocks are plain values. But
  `Add(b Block)` is exported, so a caller's pointer would be shared. So would one in an `error` field, if
  the package's only error type is a string.
- `Snapshot() (*Doc, error)` returns `d` itself. It's listed as not checked, but the exit code is 0 if
  another method passes, so a check before a merge lets it through.
- `c := *d` under `d.mu.Lock()`, which leaves the snapshot locked.
- A field is forgotten, and has `time.Now()` from a constructor, a string from a package variable, a
  number that the method is passed, `time.UTC`, or just `c.Version++`.
- `for k := range d.M { c.M[k] = true }`, which turns `bold: false` into `bold: true`.
- A list is copied backward, or its items are copied twice, or each row also gets the rows before it.
- `c.Left = c`, and `c.Anchor = &c.Point` wherever the original's points.

These are right, but are unknown even with the mark, so the check can't be required of them:
- A marked field is reset to `time.January`, `fs.ModeDir` or `list.New()`, or by `clear(c.a[:])`.
- A marked flag is set inside a helper's copy, as in `c.Body.Paras[i].Dirty = true` after
  `d.Body.Clone()`, or by a recursive `c.invalidate()`. The field around it is then unknown.
- A marked parent is set through an interface, by `x := k.Clone(); x.setParent(c)`. The whole copy is.

## 2027-01-08, a second look, at 1dbe009
The code hasn't changed, so the bugs above stand. I made about 29,000 small random edits to 24 copy methods
of different styles, and ran those that passed (about 6,000) in Go. None of them shared anything, and
their losses led to bugs 3 and 5. I also tried about 90 hand-written cases, mostly on what an interface
may hold, several folders at once, build constraints, and all 720 packages of Go's own source. I saw no
panic. Each of those packages took under 10 s with the usual method names. With 79 of its other methods
named by `--method`, math/big was stopped after a minute. Each bug's main example was also run in Go.

### Bugs, worst first
**1. A shared pointer in an interface passes, if a method spells an imported type by its alias.**

    import ("io/fs"; "os")

    type Part interface{ mode() fs.FileMode }
    type Link string
    type File struct{ Data []byte }
    func (Link) mode() fs.FileMode  { return 0 }
    func (*File) mode() os.FileMode { return 0 } // the same type, to Go

    type Doc struct{ Cover Part }
    func New() *Doc { return &Doc{&File{}} }
    func (d *Doc) Clone() *Doc { c := *d; return &c }

`Doc.Cover` should be shared, or at least unknown (rules 1 and 11): a write to the original's `Data` shows
in the copy. The program says that it's fresh, and exits with 0. With `fs.FileMode` in both methods, it
says shared. These pass too:
- `[32]byte` in the interface, and `[sha256.Size]byte` in the pointer's method.
- The copy is made by the interface's own `dup()`, and the `dup` of the type with the alias shares its bytes.

**2. A forgotten interface passes, if an empty struct stands in its place.**

    type Sel interface{ sel() }
    type None struct{}
    type Range struct{ From, To int }
    func (None) sel()  {}
    func (Range) sel() {}

    type Doc struct { Title string; Sel Sel }
    func New() *Doc { return &Doc{Sel: None{}} }
    func (d *Doc) Clone() *Doc { c := New(); c.Title = d.Title; return c }

`Doc.Sel` should be omitted (rule 4): `d.Sel` is never read, and `Range{1, 2}` becomes `None{}`. The
program says that it's fresh, and exits with 0. If the default is `Range{}` or a number, it's reported.
These pass too:
- The default is `&None{}`, or a pointer to a struct that has only a marked field.
- A type switch over a list of blocks forgets `*Image`, and ends with `default: return Blank{}`.
- A type switch over empty structs makes a `Bold{}` under `case Italic:`.

**3. A list that keeps only its last row passes, if an inner loop builds the row by `append`.**

    type Doc struct{ Head, Body [][]string }

    func row(cells []string) (r []string) {
        for _, s := range cells { r = append(r, s) }
        return r
    }
    func (d *Doc) Clone() *Doc {
        c := &Doc{}
        for _, r := range d.Head { c.Head = append(c.Body, row(r)) } // c.Body is the slip
        for _, r := range d.Body { c.Body = append(c.Body, row(r)) }
        return c
    }

`Doc.Head[]` should be reported (rule 4): `[[a] [b] [c]]` becomes `[[c]]`. Unlike the first review's bug 1,
nothing here is computed. The program says `Doc.Head is fresh`, and exits with 0. With `slices.Clone(r)`
for `row(r)` it says unknown, so rule 12 is broken too. It also passes with the inner loop written in
place, with `c.Rows = append(rows, r)` where `rows` stays nil, and with `c.Paras = []*Para{q}` where an
inner loop has filled `q.Runs`.

**4. Two packages of the same name are checked as one, which can hide sharing.**

    // edit/a.go
    package main
    import "time"
    type Meta struct{ Saved time.Time }
    type Doc struct{ Meta Meta }
    func (d Doc) Clone() Doc { return d }
    func main() {}

    // sheet/a.go
    package main
    type Meta struct{ Tags []string }
    type Sheet struct{ Meta Meta }
    func (s Sheet) Clone() Sheet { return s }
    func main() {}

`snapcheck edit sheet` should exit with 2, since NOTES.md says that files of two packages are refused. A
user would get here by `snapcheck cmd/*`. The program says that it checked 2 methods, and exits with 0,
and `--all` lists a `Sheet.Meta.Saved` that doesn't exist. `snapcheck sheet` says that `Sheet.Meta.Tags` is
shared. Where neither package has an import, a name that both declare is refused.

**5. A helper's write to the original is missed when the method then reads that place.**

    type Para struct{ Runs []int }
    func (p *Para) take() *Para { c := *p; p.Runs = nil; return &c }

    type Doc struct{ P *Para }
    func (d *Doc) Clone() *Doc {
        p := d.P.take()
        p.Runs = append([]int(nil), d.P.Runs...)
        return &Doc{p}
    }

The copy's `Runs` is always empty, and by NOTES.md what's read from the original after a write there is
unknown. The program says `Doc.P.Runs is fresh`, and exits with 0. With `take` written in place, it says
unknown.

### More gaps, for the owner to decide
Each was tried. These pass with no fault:
- `Heading` embeds `Para` and has no `Clone` of its own, so Go gives it `Para`'s, which drops its `Level`.
  That's only reported if another copy method calls it through an interface.
- A misspelled `--method` name matches nothing, and nothing says so if another method is checked.
- A generic `List[T]` is declared unchanging, and the copy shares a `List[*Para]`, whose paragraphs can change.
- `Pos` is declared unchanging, `d.Active = &d.Cursor` is set elsewhere, and the method does `c := *d`.
  The snapshot's `Active` then follows the live cursor.
- `Current *Para` points to one of `Paras`, and is cloned apart, so it's no longer in the copy's list.
- One map is made before the loop, filled from each item's, and given to every item of the copy.
- The method empties a list of the original's after copying it.
- A `[]*Cell` loses its nils, so the cells after them move to other columns.
- `c.Meta["title"] = "untitled"` writes over a copied entry.
- Of two fields of type `Box[struct{ N int }]`, only the first marks `N`, and both are left out. README.md
  gives this as a limit, but it goes against rule 15.

These are right, but fail even with the mark:
- `d.Dirty = false; c := *d`, which clears the flag on the original first, is unknown. NOTES.md's rule on
  writes to the original allows that, but rule 14 seems not to.
- `if p == d.Current { c.Current = q }`, which points the cursor at the copy's own paragraph, is said to be
  omitted, as "filled from Paras". Without the mark it's unknown.
- An index that's rebuilt, by `c.ByTitle[q.Title] = q`, is unknown.
