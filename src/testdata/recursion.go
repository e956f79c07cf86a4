package recursion

type Node struct {
	Tags        []string
	Left, Right *Node
}

// want: nothing
func (n *Node) Clone() *Node {
	if n == nil {
		return nil
	}
	return &Node{append([]string(nil), n.Tags...), n.Left.Clone(), n.Right.Clone()}
}

// want: .Tags shared
func (n *Node) Sharing() *Node {
	if n == nil {
		return nil
	}
	return &Node{n.Tags, n.Left.Sharing(), n.Right.Sharing()}
}

// want: .Right omitted
func (n *Node) Lopsided() *Node {
	return &Node{Tags: append([]string(nil), n.Tags...), Left: n.Left.Lopsided()}
}

// want: .Right omitted (Left)
func (n *Node) Mirrored() *Node {
	return &Node{append([]string(nil), n.Tags...), n.Left.Clone(), n.Left.Clone()}
}

// want: .Left.Tags shared
func (n *Node) OnlyTheRoot() *Node {
	return &Node{append([]string(nil), n.Tags...), n.Left.Sharing(), n.Right.Sharing()}
}

// want: unknown
func (n *Node) Forever() *Node { return n.Forever() }

// want: .Left unknown
func (n *Node) ReachesInside() *Node {
	c := &Node{append([]string(nil), n.Tags...), n.Left.Clone(), n.Right.Clone()}
	c.Left.Left.Tags = n.Tags
	return c
}

func (n *Node) itself() *Node { return n }

// want: .Left shared, .Right.Tags shared
func (n *Node) NotACopier() *Node {
	right := *n.Right.itself()
	right.Right = n.Right.Right.Clone()
	return &Node{append([]string(nil), n.Tags...), n.Left.itself(), &right}
}

// want: unknown
func (n *Node) LinksTheOriginal() *Node {
	c := n.Clone()
	n.Left.itself().Right = c
	return c
}

type Counter struct{ Count int }

func (c *Counter) itself() *Counter { return c }

type Tally struct {
	Counter *Counter
	Count   *int
}

// want: .Counter omitted, .Count unknown
func (t Tally) PointsInside() Tally { return Tally{Count: &t.Counter.itself().Count} }

type Doc struct{ Body, Trash *Node }

// want: .Body.Tags shared, .Trash.Tags shared
func (d Doc) Both() Doc { return Doc{d.Body.Sharing(), d.Trash.Sharing()} }

// want: nothing
func (d Doc) Mended() Doc {
	body := d.Body.Clone()
	body.Tags = append([]string(nil), d.Body.Tags...)
	return Doc{body, d.Trash.Clone()}
}

// want: .Body.Tags shared
func (d Doc) Spoiled() Doc {
	body := d.Body.Clone()
	body.Tags = d.Body.Tags
	return Doc{body, d.Trash.Clone()}
}

type Tree struct {
	Parent   *Tree
	Children []*Tree
}

// The copy of the tree's root is left with no parent.
//
// want: .Parent omitted
func (t *Tree) Relinked() *Tree {
	c := &Tree{}
	for _, child := range t.Children {
		copied := child.Relinked()
		copied.Parent = c
		c.Children = append(c.Children, copied)
	}
	return c
}

type Section struct {
	Marks map[string]int
	Items []Item
}

type Item struct {
	Sections []Section
	Notes    []string
}

func copySections(sections []Section, depth int) (copies []Section) {
	for _, s := range sections {
		c := Section{Marks: s.Marks}
		for _, item := range s.Items {
			c.Items = append(c.Items, Item{Sections: copySections(item.Sections, depth+1)})
		}
		copies = append(copies, c)
	}
	return copies
}

// want: .Sections[].Marks shared, .Sections[].Items[].Notes omitted
func (i Item) Mutual() Item {
	return Item{copySections(i.Sections, 0), append([]string(nil), i.Notes...)}
}

type Outline struct{ Entries []Outline }

// want: nothing
func (o *Outline) ByValue() *Outline {
	c := new(Outline)
	for _, entry := range o.Entries {
		c.Entries = append(c.Entries, *entry.ByValue())
	}
	return c
}

type Nest []Nest

// want: nothing
func (n Nest) Bare() Nest {
	c := make(Nest, len(n))
	for i := range n {
		c[i] = n[i].Bare()
	}
	return c
}

type Part interface{ Duplicate() Part }

type Frame struct{ Panes []Pane }

type Pane struct{ Inner []Pane }

func (p Pane) Duplicate() Part { return p.Nested() }

func (f Frame) Duplicate() Part {
	var c Frame
	for _, pane := range f.Panes {
		c.Panes = append(c.Panes, *pane.Nested())
	}
	return c
}

// want: nothing
func (p *Pane) Nested() *Pane {
	c := &Pane{}
	for _, pane := range p.Inner {
		c.Inner = append(c.Inner, *pane.Nested())
	}
	return c
}

type Window struct{ Content Part }

// Nested is found to be recursive through Frame, and can still be entered through Pane.
//
// want: nothing
func (w Window) Whole() Window { return Window{w.Content.Duplicate()} }

type Chain struct {
	ID   int
	Next *Chain
}

// Each of these returns a part of its own result, which is a part of that part, and so on.
//
// want: unknown
func (c *Chain) Skipping() *Chain { return c.Next.Skipping().Next }

// want: unknown
func (c *Chain) SometimesSkipping() *Chain {
	if c.ID > 3 {
		return c.Next.SometimesSkipping().Next
	}
	return &Chain{c.ID, c.Next.SometimesSkipping()}
}

func (c *Chain) rest() *Chain { return c.Next.SkippingInAHelper().Next }

// want: unknown
func (c *Chain) SkippingInAHelper() *Chain { return c.Next.rest() }

type Layer interface{ Peeled() Layer }

type Wrapper struct{ Inner Layer }

// want: unknown
func (w Wrapper) Peeled() Layer { return w.Inner.Peeled().(Wrapper).Inner }

type Fork struct {
	ID          int
	Left, Right *Fork
}

func (f *Fork) faithful() *Fork { return &Fork{f.ID, f.Left.faithful(), f.Right.faithful()} }
func (f *Fork) slipping() *Fork { return &Fork{f.Left.ID, f.Left.faithful(), f.Right.faithful()} }

// The helper's slip isn't lost with the wrong place that its result is found at first.
//
// want: .Left omitted (Right), .Right.ID unknown
func (f *Fork) TwoSlips() *Fork {
	right := f.Right.slipping()
	return &Fork{f.ID, right, right}
}

// want: .Left omitted (Right), .Left.ID unknown
func (f *Fork) SometimesTwoSlips() *Fork {
	c := &Fork{f.ID, f.Left.slipping(), f.Right.slipping()}
	if f.ID > 3 {
		c.Left = f.Right.faithful()
	}
	return c
}

func (f *Fork) itself() *Fork { return f }

// want: .Left shared, .Right shared
func (f *Fork) SharedTwice() *Fork {
	left := f.Left.itself()
	return &Fork{f.ID, left, left}
}

type Word struct {
	Text            string
	Up, Left, Right *Word
}

type Lexicon struct{ Root *Word }

func (l *Lexicon) insert(text string) {
	var up *Word
	at := &l.Root
	for *at != nil {
		if up = *at; text < up.Text {
			at = &up.Left
		} else {
			at = &up.Right
		}
	}
	*at = &Word{Text: text, Up: up}
}

// want: .Root unknown
func (l *Lexicon) InOrder() *Lexicon {
	c, w := &Lexicon{}, l.Root
	for w != nil && w.Left != nil {
		w = w.Left
	}
	for w != nil {
		c.insert(w.Text)
		if w.Right != nil {
			for w = w.Right; w.Left != nil; {
				w = w.Left
			}
			continue
		}
		for w.Up != nil && w.Up.Right == w {
			w = w.Up
		}
		w = w.Up
	}
	return c
}
