package neighbors

func ints(l []int) []int { return append([]int(nil), l...) }

type Section struct {
	Size int
	Runs []int
}

func (s *Section) dup() *Section { return &Section{s.Size, ints(s.Runs)} }

func (s *Section) dupIfBig() *Section {
	if s.Size < 9 {
		return nil
	}
	return s.dup()
}

type Page struct{ Header, Footer *Section }

// want: .Footer omitted (Header), .Footer.Size unknown, .Footer.Runs[] unknown
func (p Page) FieldByField() Page {
	c := Page{Header: p.Header.dup()}
	if p.Header != nil {
		s := *p.Header
		s.Runs = ints(s.Runs)
		c.Footer = &s
	}
	return c
}

// want: .Footer omitted (Header), .Footer.Size unknown, .Footer.Runs[] unknown
func (p Page) AsAFallback() Page {
	c, from := Page{Header: p.Header.dup()}, p.Footer
	if from == nil {
		from = p.Header
	}
	if from.Size > 9 {
		c.Footer = &Section{from.Size, ints(from.Runs)}
	}
	return c
}

// want: .Footer omitted (Header), .Footer.Size unknown, .Footer.Runs[] unknown
func (p Page) OrByAHelperThatDropsIt() Page {
	if p.Header.Size > 9 {
		return Page{p.Header.dup(), &Section{p.Header.Size, ints(p.Header.Runs)}}
	}
	return Page{p.Header.dup(), p.Footer.dupIfBig()}
}

// want: .Footer omitted, .Footer.Size unknown
func (p Page) ItsOwnWithASlipInside() Page {
	c := Page{Header: p.Header.dup()}
	if p.Header != nil {
		c.Footer = &Section{p.Header.Size, ints(p.Footer.Runs)}
	}
	return c
}

// want: .Footer omitted
func (p Page) OverwrittenWithItsOwn() Page {
	c := Page{Header: p.Header.dup()}
	if p.Header != nil {
		s := *p.Header
		s.Size, s.Runs = p.Footer.Size, ints(p.Footer.Runs)
		c.Footer = &s
	}
	return c
}

func (s *Section) blank() *Section { return &Section{Size: 1} }

// want: .Footer omitted, .Footer.Size omitted (constant), .Footer.Runs omitted
func (p Page) ByAHelperThatTakesNothing() Page { return Page{p.Header.dup(), p.Header.blank()} }

type Book struct {
	Cover Page
	Blurb *Section
}

// want: .Blurb omitted, .Blurb.Size unknown, .Blurb.Runs[] unknown
func (b Book) FromInsideIt() Book {
	c := Book{Cover: Page{b.Cover.Header.dup(), b.Cover.Footer.dup()}}
	if from := b.Cover.Header; from != nil {
		c.Blurb = &Section{from.Size, ints(from.Runs)}
	}
	return c
}

type Edit struct{ At int }

type History struct{ Undo, Redo []Edit }

// want: .Redo omitted (Undo), .Redo[].At unknown
func (h History) Appended() (c History) {
	for _, e := range h.Undo {
		c.Undo, c.Redo = append(c.Undo, e), append(c.Redo, Edit{e.At})
	}
	return c
}

// want: .Redo[] omitted (Undo), .Redo[].At unknown
func (h History) Made() History {
	c := History{[]Edit{}, []Edit{}}
	for _, e := range h.Undo {
		c.Undo, c.Redo = append(c.Undo, e), append(c.Redo, Edit{e.At})
	}
	return c
}

// want: .Redo[] omitted
func (h History) OnlyItsLength() History {
	return History{append([]Edit(nil), h.Undo...), make([]Edit, len(h.Undo))}
}

type Block interface{ block() }

type Rule int

type Heading struct{ Text string }

func (Rule) block()     {}
func (*Heading) block() {}

type Body struct{ First, Last Block }

// want: .First omitted (Last), .Last omitted (First), .Last.(*Heading).Text unknown
func (b Body) Boxed() (c Body) {
	if rule, ok := b.Last.(Rule); ok && rule > 0 {
		c.First = rule
	}
	if heading, ok := b.First.(*Heading); ok && heading.Text > "a" {
		c.Last = &Heading{heading.Text}
	}
	return c
}

type Range struct{ Min, Max **int }

func twice(p **int) **int {
	if p == nil {
		return nil
	}
	n := **p
	q := &n
	return &q
}

func (r Range) withoutMax() Range { return Range{Min: twice(r.Min)} }
func (r Range) minTwice() Range   { return Range{twice(r.Min), twice(r.Min)} }

type Slider struct {
	IsFixed bool
	Range   Range
}

// want: .Range.Max omitted (Min)
func (s Slider) ByEitherHelper() Slider {
	if s.IsFixed {
		return Slider{s.IsFixed, s.Range.withoutMax()}
	}
	return Slider{s.IsFixed, s.Range.minTwice()}
}

type Node struct {
	ID          int
	Left, Right *Node
}

func (n *Node) dup() *Node { return &Node{n.ID, n.Left.dup(), n.Right.dup()} }

func (n *Node) rightTwice() *Node { return &Node{n.ID, n.Right.rightTwice(), n.Right.rightTwice()} }

// The Left that's reported isn't the one that's filled from a Right.
// want: .Left omitted
func (n *Node) OnlyFurtherDown() *Node { return &Node{ID: n.ID, Right: n.Right.rightTwice()} }

type Tree struct {
	ID           int
	Kids, Hidden []Tree
}

func kidsOf(t Tree) (kids []Tree) {
	for _, kid := range t.Kids {
		kids = append(kids, Tree{kid.ID, kidsOf(kid), kidsOf(kid)})
	}
	return kids
}

// want: .Hidden omitted (Kids), .Hidden[].ID unknown
func (t Tree) ByARecursiveHelper() Tree { return Tree{t.ID, kidsOf(t), kidsOf(t)} }

type Caret struct {
	Point  Edit
	Anchor *Edit
}

// want: .Anchor omitted (Point)
func (k Caret) IntoAWholeField() *Caret {
	c := &Caret{Point: k.Point}
	if k.Point.At > 9 {
		c.Anchor = &c.Point
	}
	return c
}

// want: .Anchor omitted
func (k Caret) AsALink() *Caret {
	c := &Caret{Point: Edit{k.Point.At}}
	if k.Point.At > 9 {
		c.Anchor = &c.Point
	}
	return c
}

func (e Edit) reset() Edit { return Edit{} }

type Selection struct{ Start, End Edit }

// want: .End omitted (Start), .End.At omitted
func (s Selection) ByAHelperThatResetsIt() Selection { return Selection{s.Start, s.Start.reset()} }
