package links

type Style struct{ Size int }

type Para struct {
	ID    int
	Owner *Doc
}

type Doc struct {
	ID         int
	Style      Style
	Undo, Redo []*Para
}

func paras(list []*Para, owner *Doc) (c []*Para) {
	for _, p := range list {
		c = append(c, &Para{p.ID, owner})
	}
	return c
}

// want: nothing
func (d *Doc) Clone() *Doc {
	c := &Doc{ID: d.ID, Style: d.Style}
	c.Undo, c.Redo = paras(d.Undo, c), paras(d.Redo, c)
	return c
}

// want: nothing
func (d Doc) ByValue() Doc {
	d.Undo, d.Redo = paras(d.Undo, &d), paras(d.Redo, &d)
	return d
}

// want: .Redo omitted (Undo), .Redo[].ID unknown
func (d *Doc) OneList() *Doc {
	c := d.Clone()
	c.Redo = c.Undo
	return c
}

type Desk struct {
	Open  *Doc
	Saved Doc
}

// want: nothing
func (d Desk) Nested() Desk {
	open := d.Open.Clone()
	open.ID = d.Open.ID
	return Desk{open, *d.Saved.Clone()}
}

// want: nothing
func (d Desk) Relinked() Desk {
	open := d.Open.Clone()
	open.Undo = paras(d.Open.Undo, open)
	return Desk{open, d.Saved.ByValue()}
}

type Group struct {
	ID, Size int
	Root     *Group
}

type Layer struct {
	ID   int
	Root *Group
}

// want: nothing
func (l Layer) OwnRoot() Layer {
	root := &Group{ID: l.Root.ID, Size: l.Root.Size}
	root.Root = root
	return Layer{l.ID, root}
}

// want: .Root.ID unknown
func (l Layer) OwnRootWithASlip() Layer {
	root := &Group{ID: l.ID, Size: l.Root.Size}
	root.Root = root
	return Layer{l.ID, root}
}

type Holder interface{ holds() }

type Cell struct {
	ID     int
	Holder Holder
}

type Row []Cell

func (Row) holds() {}

// want: nothing
func (r Row) ThroughAnInterface() Row {
	c := make(Row, len(r))
	for i, cell := range r {
		c[i] = Cell{cell.ID, c}
	}
	return c
}

type Ring struct {
	ID   int
	Open *Ring
}

// A ring that's closed on itself leads back along the path `.Open`, as a link to a Stack would.
type Stack struct {
	ID           int
	Open, Closed *Ring
}

func ring(id int) *Ring {
	r := &Ring{ID: id}
	r.Open = r
	return r
}

// want: nothing
func (s Stack) OwnRings() Stack { return Stack{s.ID, ring(s.Open.ID), ring(s.Closed.ID)} }

// want: .Open.ID unknown
func (s Stack) OtherRing() Stack { return Stack{s.ID, ring(s.Closed.ID), ring(s.Closed.ID)} }

// want: .Open.ID unknown
func (s Stack) RingOfTheStack() Stack { return Stack{s.ID, ring(s.ID), ring(s.Closed.ID)} }

type Pair struct {
	ID          int
	Left, Right *Pair
}

// want: .Right omitted, .Left.ID unknown
func (p Pair) OtherSide() Pair {
	side := &Pair{ID: p.Right.ID}
	side.Left = side
	return Pair{ID: p.ID, Left: side}
}

func (c *Cell) holds() {}

type Frame struct {
	Holder Holder
	Spare  Cell
}

// want: .Holder.(*Cell).ID unknown, .Spare.Holder omitted
func (f Frame) OtherCell() Frame {
	cell := &Cell{ID: f.Spare.ID}
	cell.Holder = cell
	return Frame{cell.Holder, Cell{ID: f.Spare.ID}}
}

type Bead struct {
	ID          int
	Size, Spare *Style
	Next        *Bead
}

// The next bead is like this one, but for what its Size points to.
//
// want: .Next.ID unknown, .Next.Size.Size unknown, .Next.Spare.Size unknown
func (b Bead) NearlyTheSame() Bead {
	next := &Bead{ID: b.ID, Size: &Style{b.Spare.Size}, Spare: &Style{b.Spare.Size}}
	next.Next = next
	return Bead{b.ID, &Style{b.Size.Size}, next.Spare, next}
}
