package marks

import (
	"bytes"
	"io"
	"maps"
	"slices"
	"sort"
)

type Layout struct {
	Width  int
	Breaks []int
}

type Doc struct {
	Lines  []string
	Rev    int
	seen   int           //snapshot:skip
	layout *Layout       //snapshot:skip
	widths map[int][]int //snapshot:skip
	recent []string      //snapshot:skip
	out    io.Writer     //snapshot:skip
	buffer bytes.Buffer  //snapshot:skip
	onSave func()        //snapshot:skip
}

func (d *Doc) bare() *Doc { return &Doc{Lines: slices.Clone(d.Lines), Rev: d.Rev} }

// want: nothing
func (d *Doc) LeftOut() *Doc { return d.bare() }

// want: .Lines omitted, .Rev omitted
func (d *Doc) Blank() *Doc { return &Doc{} }

// want: nothing
func (d *Doc) Reset() *Doc {
	c := *d
	c.Lines = slices.Clone(d.Lines)
	c.seen, c.layout, c.widths, c.recent = -1, &Layout{Width: 80}, map[int][]int{0: nil}, make([]string, 8)
	c.out, c.buffer, c.onSave = nil, bytes.Buffer{}, func() {}
	return &c
}

// want: nothing
func (d *Doc) WithSomeItems() *Doc {
	c := d.bare()
	c.recent = append(c.recent, d.recent[1:]...)
	c.widths = map[int][]int{}
	for line, widths := range d.widths {
		if line > 9 {
			c.widths[line] = slices.Clone(widths)[:1]
		}
	}
	return c
}

// The mark only excuses what's missing. Later typing could alter these snapshots.
//
// want: .layout shared, .widths shared, .recent shared, .out unknown, .buffer unknown, .onSave unknown
func (d *Doc) Shallow() *Doc {
	c := *d
	c.Lines = slices.Clone(d.Lines)
	return &c
}

// want: .layout.Breaks shared, .widths[] shared, .recent shared
func (d *Doc) OneLevel() *Doc {
	c := d.bare()
	if d.Rev > 1 {
		c.layout, c.widths, c.recent = &Layout{Breaks: d.layout.Breaks}, maps.Clone(d.widths), d.recent[:0]
	}
	return c
}

var usual *Layout

// want: .layout unknown, .recent unknown, .out unknown
func (d *Doc) Unfollowed() *Doc {
	c := d.bare()
	c.layout, c.recent, c.out = usual, slices.Clone(d.recent)[1:], io.Discard
	sort.Strings(c.recent)
	return c
}

// want: .seen omitted (Rev), .recent[] unknown
func (d *Doc) Misplaced() *Doc {
	c := d.bare()
	if d.Rev > 1 {
		c.seen, c.recent = d.Rev, slices.Clone(d.Lines)
	}
	return c
}

// want: .Rev omitted (seen)
func (d *Doc) FromAMarkedField() *Doc { return &Doc{Lines: slices.Clone(d.Lines), Rev: d.seen} }

type Node struct {
	draft *Node //snapshot:skip
	Text  string
	Next  *Node
}

func (n *Node) empty() *Node { return &Node{} }

// want: nothing
func (n *Node) BlankDrafts() *Node {
	if n == nil {
		return nil
	}
	return &Node{n.draft.empty(), n.Text, n.Next.BlankDrafts()}
}

// What's in a marked field first is still judged where it's put next.
//
// want: .Next omitted
func (n *Node) OneBlankTwice() *Node {
	blank := &Node{}
	return &Node{blank, n.Text, blank}
}

// want: .Next.Text omitted, .Next.Next omitted
func (n *Node) BlankByAHelper() *Node { return &Node{n.draft.empty(), n.Text, n.Next.empty()} }

type Entry struct {
	Text  string
	Index *Index //snapshot:skip
}

type Index map[string]Entry

type Book struct{ Terms *Index }

// want: nothing
func (b *Book) Linked() *Book {
	index := Index{}
	for term, entry := range *b.Terms {
		index[term] = Entry{entry.Text, &index}
	}
	return &Book{&index}
}

type Row struct {
	Cells []int
	Table *Table //snapshot:skip
}

type Table struct {
	Name string
	Rows []*Row
}

// A fault isn't reported again by way of a marked link.
//
// want: .Name omitted, .Rows[].Cells shared
func (t *Table) WithLinks() *Table {
	c := &Table{}
	for _, row := range t.Rows {
		c.Rows = append(c.Rows, &Row{row.Cells, c})
	}
	return c
}

// want: .Rows[].Table shared
func (t *Table) WithTheOldLinks() *Table {
	c := &Table{Name: t.Name}
	for _, row := range t.Rows {
		c.Rows = append(c.Rows, &Row{Table: row.Table, Cells: slices.Clone(row.Cells)})
	}
	return c
}

type Tree struct {
	Size  int
	depth int //snapshot:skip
	Kids  []*Tree
}

func (t *Tree) at(depth int) *Tree {
	c := &Tree{Size: t.Size, depth: depth}
	for _, kid := range t.Kids {
		c.Kids = append(c.Kids, kid.at(0))
	}
	return c
}

// want: nothing
func (t *Tree) ResetByARecursiveHelper() *Tree { return t.at(-1) }

func (t *Tree) sized(size int) *Tree {
	c := &Tree{Size: size}
	for _, kid := range t.Kids {
		c.Kids = append(c.Kids, kid.sized(0))
	}
	return c
}

// want: .Kids[].Size unknown
func (t *Tree) EmptiedByARecursiveHelper() *Tree { return t.sized(t.Size) }

func (t *Tree) borrowing(depth int) *Tree {
	c := &Tree{Size: t.Size, depth: depth}
	for _, kid := range t.Kids {
		next := 0
		if t.Size > 1 {
			next = kid.borrowing(0).Size
		}
		c.Kids = append(c.Kids, kid.borrowing(next))
	}
	return c
}

// want: .Kids[].depth unknown
func (t *Tree) PassedAZeroOrAnother() *Tree { return t.borrowing(0) }

type Pair struct {
	Size        int
	left, right *Pair //snapshot:skip
}

func (p *Pair) skipping() *Pair { return p.left.BothMisplaced() }

// want: .left unknown, .right unknown
func (p *Pair) BothMisplaced() *Pair { return &Pair{p.Size, p.left.skipping(), p.right.skipping()} }

type Folds struct {
	open []bool //snapshot:skip
}

// want: nothing
func (f Folds) WithSomeThatAreTrue() (c Folds) {
	for _, isOpen := range f.open {
		if isOpen {
			c.open = append(c.open, true)
			break
		}
	}
	return c
}
