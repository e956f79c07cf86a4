package containers

type Para struct{ Text string }

type List struct {
	Tags  []string
	Paras []*Para
}

// want: .Paras[] shared
func (l *List) Appended() *List {
	return &List{append([]string(nil), l.Tags...), append([]*Para{}, l.Paras...)}
}

// want: .Paras[] shared
func (l *List) Copied() *List {
	n := len(l.Tags)
	c := &List{make([]string, n, 2*n), make([]*Para, len(l.Paras))}
	copy(c.Tags, l.Tags[:n])
	copy(c.Paras[:], l.Paras)
	return c
}

// want: .Tags shared, .Paras[] shared
func (l *List) Resliced() *List {
	return &List{append(l.Tags[:0], l.Tags...), append(l.Paras[:0:0], l.Paras...)}
}

// want: .Tags[] omitted, .Paras[] omitted
func (l *List) NeverFilled() *List {
	c := &List{make([]string, 0, len(l.Tags)), make([]*Para, len(l.Paras))}
	copy(c.Tags, l.Tags)
	return c
}

// want: .Tags[] unknown, .Paras[] shared, .Paras[].Text unknown
func (l *List) Partly() *List {
	c := &List{append([]string(nil), l.Tags[1:]...), append([]*Para(nil), l.Paras...)}
	c.Paras[0] = &Para{l.Paras[0].Text}
	return c
}

// The result of append may have the array that was passed to it.
//
// want: .Paras[] shared
func (l *List) ThroughAppend() *List {
	first := append(make([]*Para, 0, 2), &Para{"a"})
	second := append(first, &Para{"b"})
	first[0] = l.Paras[0]
	return &List{append([]string(nil), l.Tags...), second}
}

type Notes struct {
	Tags []string
	Body []byte
}

// want: nothing
func (n Notes) IfAny() (c Notes) {
	if len(n.Tags) > 0 {
		c.Tags = append(c.Tags, n.Tags...)
	}
	if len(n.Body) >= 1 {
		c.Body = []byte(string(n.Body))
	}
	return c
}

// An empty slice may have room to append into.
//
// want: .Tags shared
func (n Notes) UnlessEmpty() Notes {
	if len(n.Tags) != 0 {
		n.Tags = append([]string(nil), n.Tags...)
	}
	if n.Body != nil {
		n.Body = append([]byte(nil), n.Body...)
	}
	return n
}

type Grid struct {
	Sizes [4]int
	Cells [2]*Para
	Rows  [][]int
	Names map[string]int
	View  []int
}

// want: .Cells[] shared, .Rows[] shared, .Names shared, .View shared
func (g *Grid) OneLevel() *Grid {
	c := *g
	c.Rows = append([][]int(nil), g.Rows...)
	c.View = g.Sizes[:]
	return &c
}

// want: .Cells omitted, .Rows omitted, .Names[] omitted
func (g *Grid) Sparse() *Grid {
	c := new(Grid)
	copy(c.Sizes[:], g.Sizes[:])
	c.Names = make(map[string]int, len(g.Names))
	
	c.View = append([]int(nil), g.View...)
	return c
}

type Page struct{ Paras []*Para }

func (p *Para) dup() *Para { return &Para{p.Text} }

func rebuilt(paras []*Para) []*Para {
	c := make([]*Para, len(paras))
	for i, p := range paras {
		c[i] = &Para{p.Text}
	}
	return c
}

// want: nothing
func (p Page) AllTheCopies() (c Page) {
	for _, para := range rebuilt(p.Paras) {
		c.Paras = append(c.Paras, para)
	}
	return c
}

// want: .Paras[].Text unknown
func (p Page) OneOfTheCopies() Page { return Page{[]*Para{rebuilt(p.Paras)[0]}} }

// want: .Paras[].Text unknown
func (p Page) ACopyOfOne() Page { return Page{[]*Para{rebuilt(p.Paras)[0].dup()}} }

// want: .Paras[] unknown
func (p Page) MostOfTheCopies() (c Page) {
	for _, para := range p.Paras {
		c.Paras = append(c.Paras, para.dup())
	}
	return Page{append([]*Para(nil), c.Paras[1:]...)}
}

type Column struct{ Paras []Para }

// want: .Paras[] unknown
func (p Column) OneByValue() (c Column) {
	for i := range p.Paras {
		c.Paras = append(c.Paras, *p.Paras[i].dup())
	}
	return Column{[]Para{c.Paras[0]}}
}

// want: .Paras shared
func (p *Page) CutAndGivenBack() *Page {
	p.Paras = rebuilt(p.Paras)
	return &Page{p.Paras[1:]}
}

func fill(to, from []string) { to = append(to, from...) }

// The array is filled, but the copy's slice of it is still empty.
//
// want: .Tags unknown, .Body unknown
func (n Notes) DropsWhatAppendReturns() Notes {
	body := make([]byte, 0, len(n.Body))
	c := Notes{make([]string, 0, len(n.Tags)), body}
	fill(c.Tags, n.Tags)
	for _, b := range n.Body {
		body = append(body, b)
	}
	return c
}
