package places

func ints(l []int) []int { return append([]int(nil), l...) }

type Section struct {
	Size int
	Runs []int
}

func (s *Section) dup() *Section { return &Section{s.Size, ints(s.Runs)} }

type Page struct{ Header, Footer *Section }

// want: .Footer.Size unknown, .Footer.Runs[] unknown
func (p Page) OneForBoth() Page {
	s := &Section{p.Header.Size, ints(p.Header.Runs)}
	return Page{s, s}
}

// want: .Footer omitted (Header), .Footer.Runs shared
func (p Page) WholeStruct() Page {
	s := *p.Header
	return Page{p.Header.dup(), &s}
}

// want: .Footer omitted (Header)
func (p Page) Patched() Page {
	s := p.Header.dup()
	s.Size = p.Footer.Size
	return Page{p.Header.dup(), s}
}

// want: .Footer omitted (Header)
func (p Page) FallsBack() Page {
	if p.Footer == nil {
		p.Footer = p.Header
	}
	return Page{p.Header.dup(), p.Footer.dup()}
}

type Edit struct{ At int }

type History struct{ Undo, Redo []Edit }

// want: .Redo[].At unknown
func (h History) Items() History {
	c := History{append([]Edit(nil), h.Undo...), make([]Edit, len(h.Undo))}
	for i, e := range h.Undo {
		c.Redo[i] = Edit{e.At}
	}
	return c
}

type Renames map[string]string

// want: [key] unknown
func (r Renames) Inverted() Renames {
	c := Renames{}
	for from, to := range r {
		c[to] = from
	}
	return c
}

//snapshot:immutable
type Font struct{ Names, Aliases []string }

// want: .Aliases omitted (Names)
func (f Font) Resliced() Font { return Font{f.Names, f.Names[1:]} }

type Block interface{ twin() Block }

type Heading struct{ Text string }

type Quote struct{ Text string }

func (h *Heading) twin() Block { return &Heading{h.Text} }
func (q *Quote) twin() Block   { return &Heading{q.Text} }

type Body struct{ First Block }

// want: .First.(*Heading).Text unknown
func (b Body) OtherType() Body { return Body{b.First.twin()} }

type Node struct {
	ID                  int
	Left, Middle, Right *Node
}

func (n *Node) dup() *Node { return &Node{n.ID, n.Left.dup(), n.Middle.dup(), n.Right.dup()} }

// want: .Middle omitted (Left), .Right omitted (Left)
func (n *Node) OneForAll() *Node {
	left := n.Left.dup()
	return &Node{n.ID, left, left, left}
}

// want: .Left unknown
func (n *Node) SkipsALevel() *Node {
	return &Node{n.ID, n.Left.Left.dup(), n.Middle.dup(), n.Right.dup()}
}

type Tree struct {
	ID   int
	Kids []Tree
}

// This doesn't return a copy of what it's given, but of a part of that.
func kidsOf(t Tree) []Tree {
	kids := make([]Tree, len(t.Kids))
	for i, kid := range t.Kids {
		kids[i] = Tree{kid.ID, kidsOf(kid)}
	}
	return kids
}

// want: nothing
func (t Tree) ByParts() Tree { return Tree{t.ID, kidsOf(t)} }

func heirsOf(t Tree) []Tree {
	kids := make([]Tree, len(t.Kids))
	for i, kid := range t.Kids {
		kids[i] = Tree{t.ID, heirsOf(kid)}
	}
	return kids
}

// want: .Kids[].ID unknown
func (t Tree) Inheriting() Tree { return Tree{t.ID, heirsOf(t)} }

func treeOf(kids []Tree) Tree {
	c := Tree{Kids: make([]Tree, len(kids))}
	for i, kid := range kids {
		c.Kids[i] = treeOf(kid.Kids)
		c.Kids[i].ID = kid.ID
	}
	return c
}

// want: nothing
func (t Tree) FromParts() Tree { return Tree{t.ID, treeOf(t.Kids).Kids} }

type Step struct {
	At   int
	Next *Step
}

func steps(s *Step) *Step {
	head := &Step{At: s.At}
	tail := head
	for s = s.Next; s != nil; s = s.Next {
		tail.Next = &Step{At: s.At}
		tail = tail.Next
	}
	return head
}

// want: .Next unknown
func (s *Step) Iterated() *Step { return steps(s) }

// want: .At unknown, .Next.Next unknown
func (s *Step) TakesTheLast() *Step {
	last := s
	for last.Next != nil {
		last = last.Next
	}
	return &Step{last.At, steps(s.Next)}
}

type Margin struct {
	IsShown bool
	Edits   []Edit
}

type Margins struct{ Left, Right Margin }

// want: .Right.IsShown omitted (constant), .Right.Edits omitted
func (m Margins) TestsTheWrongPlace() (c Margins) {
	if m.Left.IsShown {
		c.Left.IsShown, c.Right.IsShown = true, true
	}
	if m.Left.Edits != nil {
		c.Left.Edits = append([]Edit(nil), m.Left.Edits...)
		c.Right.Edits = append([]Edit(nil), m.Right.Edits...)
	}
	return c
}

// want: .Right.Edits[].At unknown
func (m Margins) LoopsOverTheWrongPlace() (c Margins) {
	c.Left.IsShown, c.Right.IsShown = m.Left.IsShown, m.Right.IsShown
	for _, e := range m.Left.Edits {
		c.Left.Edits = append(c.Left.Edits, Edit{e.At})
		c.Right.Edits = append(c.Right.Edits, Edit{e.At})
	}
	return c
}

func (t Tree) withID(id int) Tree {
	c := Tree{ID: id}
	for _, kid := range t.Kids {
		c.Kids = append(c.Kids, kid.withID(kid.ID))
	}
	return c
}

// want: nothing
func (t Tree) PassesItsOwn() Tree { return t.withID(t.ID) }

func (t Tree) allWithID(id int) Tree {
	c := Tree{ID: id}
	for _, kid := range t.Kids {
		c.Kids = append(c.Kids, kid.allWithID(id))
	}
	return c
}

// want: .Kids[].ID unknown
func (t Tree) PassesTheRoots() Tree { return t.allWithID(t.ID) }

func kidsWithID(list []Tree, id, depth int) (kids []Tree) {
	for _, kid := range list {
		if depth != 0 {
			kid.ID = id
		}
		kids = append(kids, Tree{kid.ID, kidsWithID(kid.Kids, id, depth+1)})
	}
	return kids
}

// want: .Kids[].Kids[].ID unknown
func (t Tree) PassesItFurther() Tree { return Tree{t.ID, kidsWithID(t.Kids, t.ID, 0)} }

// want: .Kids[].ID unknown
func (t Tree) PassesThePreviousOnes() Tree {
	c, id := Tree{ID: t.ID}, t.ID
	for _, kid := range t.Kids {
		copied := kid.withID(id)
		c.Kids, id = append(c.Kids, copied), copied.ID
	}
	return c
}

func (t Tree) withoutKidsIDs(id int) Tree {
	c := Tree{ID: id}
	for _, kid := range t.Kids {
		c.Kids = append(c.Kids, kid.withoutKidsIDs(0))
	}
	return c
}

// want: .Kids[].ID unknown
func (t Tree) PassesZero() Tree { return t.withoutKidsIDs(t.ID) }

type Note struct {
	Size       int
	Title      string
	Head, Body []byte
}

func (n Note) dup() Note {
	return Note{n.Size, n.Title, []byte(string(n.Head)), []byte(string(n.Body))}
}

// want: nothing
func (n Note) ThroughABuffer() Note {
	c, buffer := n.dup(), make([]byte, len(n.Title))
	copy(buffer, n.Title)
	c.Title = string(append(buffer, " (copy)"...))
	return c
}

// A conversion may give zero for what isn't.
//
// want: .Size omitted
func (n Note) TestsAConversion() Note {
	c := n.dup()
	if uint8(n.Size) == 0 {
		c.Size = 0
	}
	return c
}

func (n Note) headTwice() Note { n.Body = append([]byte(nil), n.Head...); return n }

type Pad struct{ Note Note }

// want: .Note.Body[] unknown
func (p Pad) ConvertsAHelpersSlip() Pad { return Pad{p.Note.headTwice().dup()} }

type Box[T ~int32] struct {
	Width  T
	Height int64
}

// want: .Width unknown, .Height omitted (Width)
func (b Box[T]) ConvertsAParameter() Box[T] { return Box[T]{b.Width, int64(b.Width)} }
