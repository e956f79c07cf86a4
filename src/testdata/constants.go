package constants

type View struct {
	Zoom, Width      int
	IsShown, IsFixed bool
}

// want: .Zoom omitted (constant)
func (v View) OnPurpose() View {
	if v.Zoom == 0 {
		v.Zoom = 100
	}
	return v
}

// want: .Zoom omitted (Width)
func (v View) OrItsNeighbor() View {
	v.Zoom = 100
	if v.IsFixed {
		v.Zoom = v.Width
	}
	return v
}

// want: nothing
func (v View) Recounted() View {
	c := View{100, len([]int{v.Width}), v.IsShown, v.IsFixed}
	c.Zoom++
	return c
}

// want: .Zoom omitted (constant)
func (v *View) ThroughTheOriginal() View {
	zoom := v.Zoom
	v.Zoom = 100
	c := *v
	v.Zoom = zoom
	return c
}

type Para struct {
	Text   string
	IsBold bool
}

type Doc struct{ Paras []Para }

// want: nothing
func (d Doc) EachItemsOwnFlag() (c Doc) {
	for _, p := range d.Paras {
		q := Para{p.Text, true}
		if !p.IsBold {
			q.IsBold = false
		}
		c.Paras = append(c.Paras, q)
	}
	return c
}

// want: .Paras[].IsBold unknown
func (d Doc) AnEarlierItemsFlag() (c Doc) {
	isBold := false
	for _, p := range d.Paras {
		if p.IsBold {
			isBold = true
		}
		c.Paras = append(c.Paras, Para{p.Text, isBold})
	}
	return c
}

// want: nothing
func (d *Doc) MarksTheOriginalAfterward() (c Doc) {
	for i := range d.Paras {
		c.Paras = append(c.Paras, d.Paras[i])
		d.Paras[i].IsBold = true
	}
	return c
}

type Format struct{ IsBold *bool }

// want: .IsBold omitted (constant)
func (f Format) OnlyFoundToBeThere() (c Format) {
	if isBold := true; f.IsBold != nil {
		c.IsBold = &isBold
	}
	return c
}

type Tree struct {
	ID   int
	Kids []Tree
}

func (t Tree) withID(id int) Tree {
	c := Tree{ID: id}
	for _, kid := range t.Kids {
		c.Kids = append(c.Kids, kid.withID(-1))
	}
	return c
}

// want: .Kids[].ID omitted (constant)
func (t Tree) PassesAConstant() Tree { return t.withID(t.ID) }

type Notes struct {
	Tags  []string
	Marks map[string]int
	Sizes [2]int
}

func (n Notes) filtered(isKept func(string) bool) Notes {
	c := Notes{[]string{}, map[string]int{}, n.Sizes}
	for _, tag := range n.Tags {
		if isKept(tag) {
			c.Tags = append(c.Tags, tag)
		}
	}
	for name, at := range n.Marks {
		if isKept(name) {
			c.Marks[name] = at
		}
	}
	return c
}

func all(string) bool       { return true }
func some(text string) bool { return text != "draft" }

// want: .Tags[] omitted, .Marks[] omitted, .Sizes[] omitted
func (n Notes) OnlyConstants() Notes {
	return Notes{[]string{"new"}, map[string]int{"top": 1}, [2]int{1, 2}}
}

// want: .Tags[] omitted, .Marks[] omitted, .Sizes[] omitted
func (n Notes) WrittenOver() Notes {
	c := n.filtered(all)
	c.Tags[0] = "new"
	for name := range n.Marks {
		c.Marks[name] = 1
	}
	for i := range n.Sizes {
		c.Sizes[i] = i
	}
	return c
}

// want: .Tags[] omitted, .Marks[] omitted
func (n Notes) SomeAndAComputedOne(name string) Notes {
	c := n.filtered(some)
	c.Tags = append(c.Tags, name+"!")
	c.Marks[name]++
	return c
}

// want: nothing
func (n Notes) AllAndAComputedOne(name string) Notes {
	c := n.filtered(all)
	c.Tags = append(c.Tags, name+"!", "")
	c.Marks[name]++
	return c
}

// want: .Tags[] omitted, .Marks[key] omitted
func (n Notes) IntoTooLittleRoom() Notes {
	c := Notes{[]string{"new"}, map[string]int{}, n.Sizes}
	copy(c.Tags, n.Tags)
	for _, at := range n.Marks {
		c.Marks["last"] = at
	}
	return c
}

// want: .Tags[] omitted
func (n Notes) AppendedOverTheFirst() Notes {
	c := n.filtered(all)
	_ = append(c.Tags[:0], "new")
	return c
}

type Words map[string]bool

func (w Words) add(word string) { w[word] = true }

// want: nothing
func (w Words) AsASet() Words {
	c := Words{"a": true}
	for word := range w {
		c.add(word)
	}
	return c
}

// want: [] omitted
func (w Words) OnlyNewKeys(word string) Words { return Words{"a": true, word: true} }

type Line struct {
	Number, Indent int
	Page           *Page
}

type Page struct{ Lines []*Line }

// want: nothing
func (p *Page) Numbered() *Page {
	c := &Page{}
	for i, line := range p.Lines {
		c.Lines = append(c.Lines, &Line{i, line.Indent, c})
	}
	last := &Line{-1, 0, c}
	c.Lines = append(c.Lines, last)
	return c
}

// want: .Lines[].Indent omitted (constant)
func (p *Page) FilledAfterward() *Page {
	c := &Page{}
	for _, line := range p.Lines {
		added := &Line{Number: 1, Indent: 4}
		c.Lines = append(c.Lines, added)
		added.Number, added.Page = line.Number, c
	}
	return c
}

type Outline struct {
	Tags []string
	Kids []Outline
}

func (o Outline) tagged(tag string) Outline {
	c := Outline{Tags: append([]string{tag}, o.Tags...)}
	for _, kid := range o.Kids {
		c.Kids = append(c.Kids, kid.tagged(tag))
	}
	return c
}

// want: nothing
func (o Outline) AddsAConstantAtEachLevel() Outline { return o.tagged("saved") }
