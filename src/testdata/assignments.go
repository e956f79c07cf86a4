package assignments

//snapshot:immutable
type Font struct{ Names []string }

type Point struct{ Line, Column int }

type Layout struct {
	Width, Height int
	Tabs          []int
}

type Doc struct {
	Title  string
	Font   *Font
	Cursor *Point
	Layout Layout
}

// want: .Cursor shared, .Layout.Tabs shared
func (d *Doc) Shallow() *Doc { c := *d; return &c }

// want: .Cursor shared, .Layout.Tabs shared
func (d Doc) ByValue() Doc { return d }

// want: shared
func (d *Doc) Itself() *Doc { return d }

// want: .Title omitted, .Font omitted, .Cursor omitted, .Layout omitted
func (d *Doc) Empty() *Doc { return &Doc{} }

// want: .Cursor.Column omitted, .Layout.Height omitted (Width), .Layout.Tabs omitted
func (d *Doc) Slips() *Doc {
	return &Doc{d.Title, d.Font, &Point{Line: d.Cursor.Line}, Layout{Width: d.Layout.Width, Height: d.Layout.Width}}
}

// want: .Layout.Tabs omitted
func (d Doc) Patched() (c Doc) {
	c = d
	cursor := *d.Cursor
	c.Cursor, c.Layout.Tabs = &cursor, nil
	c.Title += " (copy)"
	return
}

// want: .Cursor shared, .Layout.Tabs shared
func (d *Doc) Undone() *Doc {
	c, cursor := *d, *d.Cursor
	c.Cursor = &cursor
	alias := &c
	alias.Cursor = d.Cursor
	return &c
}

// want: .Cursor shared, .Layout.Tabs shared
func (d *Doc) GivenBack() *Doc {
	c, cursor := *d, *d.Cursor
	c.Cursor = &cursor
	d.Cursor = &cursor
	return &c
}

type Selection struct {
	Point
	Anchor *Point
}

// want: .Anchor shared
func (s *Selection) Inside() *Selection { return &Selection{s.Point, &s.Point} }

// want: nothing
func (s *Selection) InsideItself() *Selection {
	c := &Selection{}
	c.Line, c.Column = s.Line, s.Column
	c.Anchor = &c.Point
	return c
}

var spare Point

// want: .Anchor unknown
func (s *Selection) Global() *Selection { return &Selection{s.Point, &spare} }

// want: nothing
func (f *Font) Same() *Font { return f }

// want: nothing
func (f *Font) Rebuilt() *Font { return &Font{f.Names} }

// want: .Names omitted
func (f *Font) Forgetful() *Font { return &Font{} }

type Ring struct {
	Next *Ring
	Tags []string
}

// want: .Tags shared
func (r *Ring) Closed() *Ring { c := *r; c.Next = &c; return &c }

type noCopy struct{}

type guards struct{ a, b noCopy }

type Buffer struct {
	guards guards
	Text   string
}

// want: nothing
func (b *Buffer) WithoutItsGuards() *Buffer { return &Buffer{Text: b.Text} }
