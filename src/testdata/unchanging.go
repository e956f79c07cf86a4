package unchanging

//snapshot:immutable
type Palette []string

//snapshot:immutable
type Font struct{ Names []string }

type Doc struct {
	Palette Palette
	Font    *Font
	Tags    []string
}

// want: .Tags shared
func (d Doc) Shallow() Doc { return d }

// What's inside a Font may be shared, but not what's beside one.
//
// want: .Tags shared
func (d Doc) Rebuilt() Doc { return Doc{d.Palette[:], &Font{d.Font.Names}, d.Tags} }

// want: .Font.Names unknown, .Tags omitted
func (d Doc) FromTags() Doc { return Doc{Palette: d.Palette, Font: &Font{d.Tags}} }

// want: .Palette unknown, .Font.Names unknown, .Tags shared
func (d Doc) Cut() Doc { return Doc{d.Palette[:0], &Font{d.Font.Names[1:]}, d.Tags[1:]} }

// want: .Palette unknown, .Tags shared
func (d Doc) CutAndGrown() Doc {
	d.Palette = append(d.Palette[1:], "red")
	return d
}

type Theme struct{ Palettes []Palette }

// want: nothing
func (t Theme) Listed() Theme { return Theme{append([]Palette(nil), t.Palettes...)} }

// want: .Palettes[] unknown
func (t Theme) AllTheFirst() (c Theme) {
	for range t.Palettes {
		c.Palettes = append(c.Palettes, append(t.Palettes[0], "red"))
	}
	return c
}

type style struct{ Tabs []int }

//snapshot:immutable
type Style = style

//snapshot:immutable
type Stops = []int

type Ruler struct {
	Style *Style
	Stops Stops
}

// want: .Stops shared
func (r Ruler) ThroughAliases() Ruler { return r }
