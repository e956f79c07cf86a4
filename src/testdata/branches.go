package branches

type Point struct{ Line, Column int }

type Doc struct {
	Dirty  bool
	Kind   int
	Cursor *Point
	Anchor *Point
}

// want: nothing
func (d *Doc) Guarded() *Doc {
	if d == nil {
		return nil
	}
	c := *d
	if d.Cursor != nil {
		p := *d.Cursor
		c.Cursor = &p
	}
	if p := c.Anchor; nil != p {
		c.Anchor = &Point{p.Line, p.Column}
	}
	return &c
}

// want: nothing
func (d *Doc) EarlyReturns() *Doc {
	if d.Cursor == nil && d.Anchor == nil {
		shallow := *d
		return &shallow
	}
	c := &Doc{Kind: d.Kind}
	if d.Dirty {
		c.Dirty = true
	}
	switch {
	case d.Cursor == nil:
		break
	default:
		p := *d.Cursor
		c.Cursor = &p
	}
	if !(d.Anchor != nil) {
		return c
	}
	p := *d.Anchor
	c.Anchor = &p
	return c
}

// want: .Cursor shared, .Anchor shared
func (d *Doc) WrongGuards() *Doc {
	c := *d
	if d.Anchor != nil {
		p := *d.Cursor
		c.Cursor = &p
	}
	if d.Anchor != nil && d.Dirty {
		p := *d.Anchor
		c.Anchor = &p
	}
	return &c
}

// want: .Anchor omitted
func (d *Doc) ReturnsTooSoon() *Doc {
	c := &Doc{Dirty: d.Dirty, Kind: d.Kind}
	if d.Cursor == nil {
		return c
	}
	cursor, anchor := *d.Cursor, *d.Anchor
	c.Cursor, c.Anchor = &cursor, &anchor
	return c
}

// want: .Anchor shared
func (d *Doc) OneCase() *Doc {
	cursor, anchor := *d.Cursor, *d.Anchor
	c := &Doc{d.Dirty, d.Kind, &cursor, &anchor}
	switch d.Kind {
	case 1, 2:
		c.Anchor = d.Anchor
	case 3:
		c.Cursor = d.Cursor
		panic("never returned")
	}
	return c
}

// want: .Cursor unknown, .Cursor.Line omitted (constant), .Cursor.Column omitted (constant), .Anchor unknown, .Anchor.Line omitted (constant), .Anchor.Column omitted (constant)
func (d *Doc) EitherField() *Doc {
	c := *d
	field := &c.Cursor
	if d.Dirty {
		field = &c.Anchor
	}
	p := Point{1, 1}
	*field = &p
	return &c
}

// want: .Cursor shared, .Cursor.Line omitted (constant), .Cursor.Column omitted (constant)
func (d *Doc) FillsTheOriginal() *Doc {
	anchor := *d.Anchor
	c := &Doc{d.Dirty, d.Kind, &Point{1, 1}, &anchor}
	if d.Cursor == nil {
		d.Cursor = &Point{}
		c.Cursor = d.Cursor
	}
	return c
}

// want: unknown
func (d *Doc) Unwritten() *Doc { panic("todo") }

// want: unknown
func (d *Doc) FallsThrough() *Doc {
	switch d.Kind {
	case 1:
		fallthrough
	default:
	}
	return &Doc{}
}

type Run struct {
	Marks []int
	Next  *Run
}

func (r *Run) next() *Run { return r.Next }

func (r *Run) dup() *Run {
	if r == nil {
		return nil
	}
	c := &Run{Marks: append([]int(nil), r.Marks...)}
	if next := r.Next.dup(); next != nil {
		c.Next = next
	}
	return c
}

type Line struct{ First *Run }

// want: .First.Marks shared, .First.Next shared
func (l Line) TestsAGetter() Line {
	if l.First.next() == nil {
		only := *l.First
		return Line{&only}
	}
	return Line{l.First.dup()}
}

// want: nothing
func (l Line) TestsACopy() (c Line) {
	if first := l.First.dup(); first != nil {
		c.First = first
	}
	return c
}

// want: .Marks shared
func (r *Run) TestsAnEmptySlice() *Run {
	c := r.dup()
	if r.Marks[:0:0] != nil {
		c.Marks = r.Marks
	}
	return c
}

type Format struct {
	IsBold *bool
	Extra  any
}

// want: .IsBold omitted, .Extra omitted
func (f Format) TestsWhatIsInside() (c Format) {
	if f.IsBold != nil && *f.IsBold {
		isBold := *f.IsBold
		c.IsBold = &isBold
	}
	if run, _ := f.Extra.(*Run); run != nil {
		c.Extra = run.dup()
	}
	return c
}

func (r Run) byValue() *Run { return r.dup() }

// want: nothing
func (l Line) CopiesWhatIsInside() (c Line) {
	if l.First != nil {
		c.First = l.First.byValue()
	}
	return c
}
