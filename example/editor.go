// Package editor has a Snapshot method with three mistakes in it.
package editor

//snapshot:immutable
type Style struct{ Fonts []string }

type Paragraph struct {
	Text  string
	Style *Style
	Marks map[string]int
}

type Document struct {
	Title      string
	Paragraphs []*Paragraph
	Comments   []*string
	Cursor     int
}

func (d *Document) Snapshot() *Document {
	c := &Document{Title: d.Title, Comments: append([]*string(nil), d.Comments...)}
	for _, p := range d.Paragraphs {
		q := *p
		c.Paragraphs = append(c.Paragraphs, &q)
	}
	return c
}
