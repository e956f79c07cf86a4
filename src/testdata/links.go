package links

type Style struct{ Size int }

type Para struct {
	ID    int
	Owner *Doc
}

type Doc struct {
	ID         int
	Style      Style
	Undo, Redo []*Para
}

func paras(list []*Para, owner *Doc) (c []*Para) {
	for _, p := range list {
		c = append(c, &Para{p.ID, owner})
	}
	return c
}

// want: nothing
func (d *Doc) Clone() *Doc {
	c := &Doc{ID: d.ID, Style: d.Style}
	c.Undo, c.Redo = paras(d.Undo, c), paras(d.Redo, c)
	return c
}

// want: nothing
func (d Doc) ByValue() Doc {
	d.Undo, d.Redo = paras(d.Undo, &d), paras(d.Redo, &d)
	return d
}

// want: .Redo omitted (Undo), .Redo[].ID unknown
func (d *Doc) OneList() *Doc {
	c := d.Clone()
	c.Redo = c.Undo
	return c
}

type Desk struct {
	Open  *Doc
	Saved Doc
}

// want: nothing
func (d Desk) Nested() Desk {
	open := d.Open.Clone()
	open.ID = d.Open.ID
	return Desk{open, *d.Saved.Clone()}
}

// want: nothing
func (d Desk) Relinked() Desk {
	open := d.Open.Clone()
	open.Undo = paras(d.Open.Undo, open)
	return Desk{open, d.Saved.ByValue()}
}

type Group struct {
	ID, Size int
	Root     *Group
}

type Layer struct {
	ID   int
	Root *Group
}

// want: nothing
func (l Layer) OwnRoot() Layer {
	root := &Group{ID: l.Root.ID, Size: l.Root.Size}
	root.Root = root
	return Layer{l.ID, root}
}

// want: .Root.ID unknown
func (l Layer) OwnRootWithASlip() Layer {
	root := &Group{ID: l.ID, Size: l.Root.Size}
	root.Root = root
	return Layer{l.ID, root}
}

type Holder interface{ holds() }

type Cell struct {
	ID     int
	Holder Holder
}

type Row []Cell

func (Row) holds() {}

// want: nothing
func (r Row) ThroughAnInterface() Row {
	c := make(Row, len(r))
	for i, cell := range r {
		c[i] = Cell{cell.ID, c}
	}
	return c
}
