package calls

type Style struct{ Fonts []string }

func (s *Style) copyInto(out *Style) {
	*out = *s
	if s.Fonts != nil {
		in, out := &s.Fonts, &out.Fonts
		*out = make([]string, len(*in))
		copy(*out, *in)
	}
}

type Doc struct {
	Style
	Tags   []string
	Styles []Style
	Hook   func([]string) []string
}

func cloneStrings(list []string) []string {
	if list == nil {
		return list
	}
	return append([]string{}, list...)
}

func same(list ...string) []string { return list }

func (d *Doc) shallow() (*Doc, bool) {
	c := *d
	c.Hook = func(list []string) []string { return list }
	return &c, true
}

// want: .Hook omitted (constant)
func (d *Doc) Helpers() *Doc {
	c, _ := d.shallow()
	d.copyInto(&c.Style)
	c.Tags = cloneStrings(c.Tags)
	c.Styles = make([]Style, len(d.Styles))
	for i := range d.Styles {
		(*Style).copyInto(&d.Styles[i], &c.Styles[i])
	}
	return c
}

// want: .Style.Fonts[] unknown, .Tags shared, .Styles shared, .Hook unknown
func (d *Doc) Careless() *Doc {
	return &Doc{Style{cloneStrings(d.Tags)}, same(d.Tags...), d.Styles, d.Hook}
}

// want: .Style.Fonts unknown, .Tags unknown, .Styles omitted, .Hook omitted
func (d *Doc) ThroughAHook() *Doc {
	c := &Doc{Tags: cloneStrings(d.Tags)}
	c.Fonts = d.Hook(c.Tags)
	return c
}

// want: unknown
func (s *Style) Closure() *Style {
	c := Style{cloneStrings(s.Fonts)}
	undo := func() { c.Fonts = s.Fonts }
	undo()
	return &c
}

// want: nothing
func (s *Style) Literal() *Style {
	clone := func(list []string) []string { return cloneStrings(list) }
	return &Style{clone(s.Fonts)}
}

func (s *Style) restore(from *Style) { s.Fonts = from.Fonts }

// want: unknown
func (s *Style) Deferred() (c *Style) {
	c = &Style{cloneStrings(s.Fonts)}
	defer c.restore(s)
	return c
}

// want: unknown
func (s *Style) MethodValue() *Style {
	c := &Style{cloneStrings(s.Fonts)}
	restore := c.restore
	restore(s)
	return c
}

func (s *Style) fill(from *Style) bool { s.Fonts = cloneStrings(from.Fonts); return true }

// want: .Fonts shared
func (s *Style) ShortCircuit() *Style {
	c := *s
	_ = len(s.Fonts) > 9 && c.fill(s)
	return &c
}

type Node struct{ Next *Node }

func (n *Node) cloneWith(seen map[*Node]*Node) *Node {
	c := &Node{}
	seen[n] = c
	c.Next = n.Next.cloneWith(seen)
	return c
}

// want: unknown
func (n *Node) Remembering() *Node { return n.cloneWith(map[*Node]*Node{}) }

// want: unknown
func (s *Style) IntoTheCallers(out *Style) *Style { *out = *s; return out }

// want: .Fonts unknown
func (s *Style) FromTheLast(last *Style) *Style { return &Style{last.Fonts} }

type Options struct{ Title string }

type Draft struct {
	Title string
	Tags  []string
}

// want: nothing
func (d Draft) Renamed(o Options) Draft { return Draft{o.Title, cloneStrings(d.Tags)} }

func (s *Style) take(fonts []string) int { s.Fonts = fonts; return len(fonts) }

// want: .Fonts shared
func (s *Style) InOrder() (c Style) {
	if c.take(cloneStrings(s.Fonts)) > c.take(s.Fonts) {
		panic("it grew")
	}
	return c
}

// want: .Tags[] unknown
func (d *Draft) Detached() *Draft {
	tags := d.Tags
	d.Tags = nil
	c := &Draft{d.Title, append([]string(nil), d.Tags...)}
	d.Tags = tags
	return c
}

// want: .Tags shared
func (d *Draft) TestedWhileDetached() *Draft {
	c, tags := *d, d.Tags
	d.Tags = nil
	if d.Tags != nil {
		c.Tags = cloneStrings(d.Tags)
	}
	d.Tags = tags
	return &c
}

func (d *Draft) prepare() { defer println(); d.Tags = []string{"new"} }

// want: .Tags shared
func (d *Draft) PreparedLate() Draft {
	if d.Tags == nil {
		d.prepare()
		return *d
	}
	return Draft{d.Title, cloneStrings(d.Tags)}
}

func (d *Draft) dup() *Draft { return &Draft{d.Title, cloneStrings(d.Tags)} }

type Outbox struct {
	IsDirty bool
	Drafts  []*Draft
}

// want: nothing
func (o *Outbox) ClearedAfterward() *Outbox {
	c := &Outbox{IsDirty: o.IsDirty}
	for i := range o.Drafts {
		c.Drafts = append(c.Drafts, o.Drafts[i].dup())
		o.Drafts[i].Tags = nil
	}
	o.IsDirty = false
	return c
}
