// These pass by rule, though each could be a slip. README.md lists them as limits.
package limits

//snapshot:immutable
type Font struct{ Names []string }

type Unit interface{ points() int }

type Inches int

func (i Inches) points() int { return 72 * int(i) }

type Style struct {
	Version int
	Font    *Font
	Margin  Unit
}

// want: nothing
func (s Style) Recounted() Style {
	c := Style{Font: s.Font, Margin: s.Margin}
	c.Version++
	return c
}

var usual *Font

// want: nothing
func (s Style) WithTheUsualFont() Style { return Style{s.Version, usual, s.Margin} }

// A caller could have put an *Inches in Margin.
//
// want: nothing
func (s Style) Shallow() Style { return s }

type Lines []string

// want: nothing
func (l Lines) Reversed() (c Lines) {
	for i := len(l) - 1; i >= 0; i-- {
		c = append(c, l[i])
	}
	return c
}

type Node struct{ Left *Node }

// want: nothing
func (n *Node) ItsOwnLeft() *Node {
	c := &Node{}
	c.Left = c
	return c
}
