package hooks

type Doc struct{ OnSave func(*Doc) }

func ignore(*Doc)    {}
func (d *Doc) save() {}
func newDoc() *Doc   { return &Doc{ignore} }

// want: .OnSave omitted (constant)
func (d *Doc) FromTheConstructor() *Doc { return newDoc() }

// want: .OnSave omitted (constant)
func (d *Doc) WithALiteral() *Doc { return &Doc{func(*Doc) {}} }

// want: .OnSave omitted (constant)
func (d *Doc) WithAMethod() *Doc { return &Doc{(*Doc).save} }

// want: .OnSave unknown
func (d *Doc) WithAFallback() *Doc {
	c := newDoc()
	if d.OnSave != nil {
		c.OnSave = d.OnSave
	}
	return c
}

//snapshot:immutable
type Hook func(*Doc)

type Command struct{ Run Hook }

type Menu struct {
	Hooks    []Hook
	Commands []Command
}

func copyCommands(c *Menu, m Menu) { c.Commands = append(c.Commands, m.Commands...) }

// want: nothing
func (m Menu) WithMore() (c Menu) {
	for _, step := range []func(*Menu, Menu){copyCommands} {
		step(&c, m)
	}
	return Menu{append([]Hook{ignore}, m.Hooks...), append(c.Commands, Command{ignore})}
}

// want: .Hooks[] omitted, .Commands[].Run omitted (constant)
func (m Menu) WithOnlyDefaults() Menu { return Menu{[]Hook{ignore}, []Command{{ignore}}} }
