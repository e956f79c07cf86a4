package interfaces

type Block interface{ Clone() Block }

type Text string

type Image struct{ Pixels []byte }

type Quote struct {
	Blocks []Block
	Source *string
}

// want: nothing
func (t Text) Clone() Block { return t }

// want: .Pixels shared
func (i *Image) Clone() Block { c := *i; return &c }

// want: .Source omitted, .Blocks[].(*Image).Pixels shared
func (q *Quote) Clone() Block {
	c := &Quote{}
	for _, b := range q.Blocks {
		c.Blocks = append(c.Blocks, b.Clone())
	}
	return c
}

type Doc struct{ Blocks []Block }

// want: .Blocks[] shared
func (d Doc) Shallow() Doc { return Doc{append([]Block(nil), d.Blocks...)} }

// want: .Blocks[].(*Image).Pixels shared, .Blocks[].(*Quote).Source omitted
func (d Doc) Dispatching() Doc {
	blocks := make([]Block, len(d.Blocks))
	for i, b := range d.Blocks {
		if b != nil {
			blocks[i] = b.Clone()
		}
	}
	return Doc{blocks}
}

func cloneBlock(block Block) Block {
	switch b := block.(type) {
	case *Image:
		return &Image{append([]byte(nil), b.Pixels...)}
	case *Quote:
		source := *b.Source
		return &Quote{Doc{b.Blocks}.Switching().Blocks, &source}
	default:
		return block
	}
}

// want: nothing
func (d Doc) Switching() (c Doc) {
	for _, b := range d.Blocks {
		c.Blocks = append(c.Blocks, cloneBlock(b))
	}
	return c
}

// want: .Blocks[].(*Quote) shared
func (d Doc) MissesACase() (c Doc) {
	for _, block := range d.Blocks {
		switch b := block.(type) {
		case *Image:
			c.Blocks = append(c.Blocks, &Image{append([]byte(nil), b.Pixels...)})
		default:
			c.Blocks = append(c.Blocks, b)
		}
	}
	return c
}

type Figure struct{ Image *Image }

// want: .Image.Pixels shared
func (f Figure) Asserting() Figure { return Figure{f.Image.Clone().(*Image)} }

type Unit interface{ points() int }

type Inches struct{ N int }

func (i Inches) points() int { return 72 * i.N }

type Settings struct {
	Margin Unit
	Extra  any
}

// want: .Extra unknown
func (s Settings) Plain() Settings { return s }

// want: .Extra.([]int) shared
func (s Settings) KnownKinds() Settings {
	switch extra := s.Extra.(type) {
	case nil, string, []int:
		return Settings{s.Margin, extra}
	}
	panic("unexpected")
}

type Shape interface{ Twin() Shape }

type Circle struct{ Radius int }

func (c Circle) Twin() Shape { return c }

// Its Twin is Circle's, which drops the label.
type Labeled struct {
	Circle
	Label string
}

type Drawing struct{ Shape Shape }

// want: .Shape unknown
func (d Drawing) Promoted() Drawing { return Drawing{d.Shape.Twin()} }

// want: nothing
func (s Settings) GuardedAssertions() Settings {
	if text, ok := s.Extra.(string); ok {
		return Settings{s.Margin, text}
	}
	number, ok := s.Extra.(int)
	if !ok || number < 0 {
		panic("unexpected")
	}
	return Settings{s.Margin, number}
}

// want: .Extra.(string) omitted
func (s Settings) IgnoresOk() Settings {
	text, _ := s.Extra.(string)
	return Settings{s.Margin, text}
}

// want: .Extra.(string) omitted
func (s Settings) OnlyWarns() Settings {
	text, ok := s.Extra.(string)
	if !ok {
		println("unexpected")
	}
	return Settings{s.Margin, text}
}

type Span interface{ isSpan() }

type Italic struct{ Text string }

type Bold struct {
	Text   string
	Weight int
}

func (*Italic) isSpan() {}
func (*Bold) isSpan()   {}

// want: unknown
func (b *Bold) Pasted() Span { return &Italic{b.Text} }
