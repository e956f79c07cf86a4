package constants

type View struct {
	Zoom, Width      int
	IsShown, IsFixed bool
}

// want: .Zoom omitted (constant)
func (v View) OnPurpose() View {
	if v.Zoom == 0 {
		v.Zoom = 100
	}
	return v
}

// want: .Zoom omitted (Width)
func (v View) OrItsNeighbor() View {
	v.Zoom = 100
	if v.IsFixed {
		v.Zoom = v.Width
	}
	return v
}

// want: nothing
func (v View) Recounted() View {
	c := View{100, len([]int{v.Width}), v.IsShown, v.IsFixed}
	c.Zoom++
	return c
}

// want: .Zoom omitted (constant)
func (v *View) ThroughTheOriginal() View {
	zoom := v.Zoom
	v.Zoom = 100
	c := *v
	v.Zoom = zoom
	return c
}

type Para struct {
	Text   string
	IsBold bool
}

type Doc struct{ Paras []Para }

// want: nothing
func (d Doc) EachItemsOwnFlag() (c Doc) {
	for _, p := range d.Paras {
		q := Para{p.Text, true}
		if !p.IsBold {
			q.IsBold = false
		}
		c.Paras = append(c.Paras, q)
	}
	return c
}

// want: .Paras[].IsBold unknown
func (d Doc) AnEarlierItemsFlag() (c Doc) {
	isBold := false
	for _, p := range d.Paras {
		if p.IsBold {
			isBold = true
		}
		c.Paras = append(c.Paras, Para{p.Text, isBold})
	}
	return c
}

// want: nothing
func (d *Doc) MarksTheOriginalAfterward() (c Doc) {
	for i := range d.Paras {
		c.Paras = append(c.Paras, d.Paras[i])
		d.Paras[i].IsBold = true
	}
	return c
}

type Format struct{ IsBold *bool }

// want: .IsBold omitted (constant)
func (f Format) OnlyFoundToBeThere() (c Format) {
	if isBold := true; f.IsBold != nil {
		c.IsBold = &isBold
	}
	return c
}

type Tree struct {
	ID   int
	Kids []Tree
}

func (t Tree) withID(id int) Tree {
	c := Tree{ID: id}
	for _, kid := range t.Kids {
		c.Kids = append(c.Kids, kid.withID(-1))
	}
	return c
}

// want: .Kids[].ID omitted (constant)
func (t Tree) PassesAConstant() Tree { return t.withID(t.ID) }
