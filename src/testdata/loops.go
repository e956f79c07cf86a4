package loops

type Para struct {
	Text string
	Runs []int
}

type Doc struct{ Paras []*Para }

// want: .Paras[] shared
func (d *Doc) Pointers() *Doc {
	c := &Doc{}
	for _, p := range d.Paras {
		c.Paras = append(c.Paras, p)
	}
	return c
}

// want: .Paras[].Runs shared
func (d *Doc) OneLevel() *Doc {
	c := &Doc{make([]*Para, 0, len(d.Paras))}
	for _, p := range d.Paras {
		if p == nil {
			continue
		}
		q := *p
		c.Paras = append(c.Paras, &q)
	}
	return c
}

// want: nothing
func (d *Doc) Counting() *Doc {
	c := &Doc{make([]*Para, len(d.Paras))}
	for i := 0; i < len(d.Paras); i++ {
		c.Paras[i] = &Para{Text: d.Paras[i].Text}
		c.Paras[i].Runs = make([]int, len(d.Paras[i].Runs))
		for j := len(d.Paras[i].Runs) - 1; j >= 0; j-- {
			c.Paras[i].Runs[j] = d.Paras[i].Runs[j]
		}
	}
	return c
}

// want: nothing
func (d *Doc) CopiedThenReplaced() *Doc {
	c := *d
	if d.Paras != nil {
		c.Paras = append([]*Para(nil), d.Paras...)
	}
	for i, p := range c.Paras {
		if p != nil {
			c.Paras[i] = &Para{p.Text, append([]int(nil), p.Runs...)}
		}
	}
	return &c
}

// want: .Paras shared
func (d *Doc) ReplacedInTheOriginal() *Doc {
	c := *d
	for i, p := range c.Paras {
		c.Paras[i] = &Para{p.Text, append([]int(nil), p.Runs...)}
	}
	return &c
}

// want: .Paras[] shared
func (d *Doc) SkipsTheFirst() *Doc {
	c, isFirst := &Doc{append([]*Para(nil), d.Paras...)}, true
	for i, p := range d.Paras {
		if isFirst {
			isFirst = false
			continue
		}
		c.Paras[i] = &Para{p.Text, append([]int(nil), p.Runs...)}
	}
	return c
}

// want: .Paras[] omitted
func (d *Doc) Filtered() *Doc {
	c := &Doc{[]*Para{}}
	for _, p := range d.Paras {
		if p.Text != "" {
			c.Paras = append(c.Paras, &Para{p.Text, append([]int(nil), p.Runs...)})
		}
	}
	return c
}

// The many paragraphs that the first loop makes aren't told apart.
//
// want: .Paras[].Runs unknown
func (d *Doc) TwoLoops() *Doc {
	c := &Doc{make([]*Para, len(d.Paras))}
	for i := range d.Paras {
		q := *d.Paras[i]
		c.Paras[i] = &q
	}
	for _, q := range c.Paras {
		q.Runs = []int{1}
	}
	return c
}

type Table struct{ Rows [][]int }

// want: nothing
func (t Table) Nested() Table {
	rows := make([][]int, len(t.Rows))
	for i := range len(rows) {
		rows[i] = make([]int, len(t.Rows[i]))
		copy(rows[i], t.Rows[i])
	}
	return Table{rows}
}

// want: .Rows[] shared
func (t Table) Breaks() Table {
	rows := append([][]int(nil), t.Rows...)
	for i := range rows {
		if i > 3 {
			break
		}
		rows[i] = []int{1}
	}
	return Table{rows}
}

// want: .Rows[] shared
func (t Table) Strides() Table {
	rows := append([][]int(nil), t.Rows...)
	for i := 0; i < len(rows); i++ {
		rows[i] = []int{1}
		i++
	}
	return Table{rows}
}

// want: .Rows[] shared
func (t Table) Shrinks() Table {
	rows, n := append([][]int(nil), t.Rows...), len(t.Rows)
	for i := 0; i < n; i++ {
		rows[i] = []int{1}
		n--
	}
	return Table{rows}
}

// want: .Rows[] shared
func (t Table) Refilled() Table {
	rows := make([][]int, len(t.Rows))
	for i := range rows {
		copy(rows, t.Rows)
		rows[i] = []int{1}
	}
	return Table{rows}
}

// want: .Rows[] shared
func (t Table) ChangesTheLoopVariable() Table {
	rows := append([][]int(nil), t.Rows...)
	for _, row := range rows {
		row = append([]int(nil), row...)
	}
	return Table{rows}
}

// want: .Rows[][] unknown
func (t Table) ContinuesOuter() (c Table) {
	c.Rows = make([][]int, len(t.Rows))
outer:
	for i, row := range t.Rows {
		c.Rows[i] = make([]int, len(row))
		for j, cell := range row {
			if cell < 0 {
				continue outer
			}
			c.Rows[i][j] = cell
		}
	}
	return c
}

// want: .Rows omitted
func (t Table) DropsEmptyRows() (c Table) {
	for _, row := range t.Rows {
		if len(row) > 0 {
			c.Rows = append(c.Rows, append([]int(nil), row...))
		}
	}
	return c
}

type Lines []string

// want: [] omitted
func (l Lines) DropsBlanks() Lines {
	c := make(Lines, 0, len(l))
	for _, line := range l {
		if line != "" {
			c = append(c, line)
		}
	}
	return c
}

type Index struct {
	Marks  map[string][]int
	Seen   map[*Para]struct{}
	Recent [3]*int
}

// want: .Marks[] shared, .Seen[key] shared, .Recent[] shared
func (x *Index) Entries() *Index {
	c := &Index{map[string][]int{}, map[*Para]struct{}{}, x.Recent}
	for name, marks := range x.Marks {
		c.Marks[name] = marks
	}
	for p := range x.Seen {
		c.Seen[p] = struct{}{}
	}
	return c
}

// want: .Seen[] omitted
func (x *Index) Deep() *Index {
	c := *x
	c.Marks, c.Seen = make(map[string][]int), map[*Para]struct{}{}
	for name := range x.Marks {
		c.Marks[name] = make([]int, len(x.Marks[name]))
		copy(c.Marks[name], x.Marks[name])
	}
	for i, p := range x.Recent {
		if p != nil {
			n := *p
			c.Recent[i] = &n
		}
	}
	return &c
}

// want: .Seen omitted, .Recent omitted
func (x *Index) FilledThenReplaced() *Index {
	c := &Index{Marks: map[string][]int{}}
	for name, marks := range x.Marks {
		c.Marks[name] = marks
	}
	for name, marks := range c.Marks {
		c.Marks[name] = append([]int(nil), marks...)
	}
	return c
}

type Link struct {
	Next *Link
	Tags []string
}

// want: .Next unknown, .Tags shared
func (l *Link) Iterated() *Link {
	head := &Link{Tags: l.Tags}
	tail := head
	for n := l.Next; n != nil; n = n.Next {
		tail.Next = &Link{Tags: n.Tags}
		tail = tail.Next
	}
	return head
}

// want: [] unknown
func (l Lines) AppendsToTheWrongList() (c Lines) {
	var none Lines
	for _, line := range l {
		c = append(none, line)
	}
	return c
}

// Every pointer is to the one variable, which ends up as the last paragraph.
//
// want: .Paras[].Text unknown, .Paras[].Runs[] unknown
func (d Doc) OneVariable() (c Doc) {
	var q Para
	for _, p := range d.Paras {
		q = Para{p.Text, append([]int(nil), p.Runs...)}
		c.Paras = append(c.Paras, &q)
	}
	return c
}

// want: nothing
func (d Doc) ReusedVariables() (c Doc) {
	var p, q *Para
	var runs []int
	for _, p = range d.Paras {
		runs = nil
		for _, run := range p.Runs {
			runs = append(runs, run)
		}
		q = &Para{p.Text, runs}
		c.Paras = append(c.Paras, q)
	}
	return c
}

// want: [] omitted
func (l Lines) DropsRepeats() (c Lines) {
	previous := ""
	for _, line := range l {
		if len(c) == 0 || line != previous {
			c = append(c, line)
		}
		previous = line
	}
	return c
}

// want: [] omitted
func (l Lines) DropsBlanksAfterAHeading() Lines {
	c := Lines{"Copy"}
	for _, line := range l {
		if line != "" {
			c = append(c, line)
		}
	}
	return c
}

type Counts struct{ Words map[string]int }

// want: .Words[] omitted
func (n Counts) ReadsTheNilMap() (c Counts) {
	words := map[string]int{}
	for word := range n.Words {
		words[word] = c.Words[word]
	}
	c.Words = words
	return c
}

// Each line goes where the one before it belongs, since c[i] is found before i is set.
//
// want: [] unknown
func (l Lines) AssignsInTheHeader() Lines {
	c, i := make(Lines, len(l)), 0
	for i, c[i] = range l {
	}
	return c
}

// want: [] omitted
func (l Lines) OnlyTheFirst() (c Lines) {
	for _, line := range l {
		if len(c) == 0 {
			c = Lines{line}
		}
	}
	return c
}

type Draft struct {
	Marks map[string]int
	Tags  []string
}

func (d *Draft) mark(name string, at int) {
	if d.Marks == nil {
		d.Marks = map[string]int{}
	}
	d.Marks[name] = at
}

// want: nothing
func (d *Draft) MadeOnTheFirstItem() *Draft {
	c := &Draft{}
	for name, at := range d.Marks {
		c.mark(name, at)
	}
	for _, t := range d.Tags {
		if c.Tags == nil {
			c.Tags = make([]string, 0, len(d.Tags))
		}
		c.Tags = append(c.Tags, t)
	}
	return c
}

// want: [] unknown
func (l Lines) MadeForEveryItem() (c Lines) {
	for _, line := range l {
		c = make(Lines, 0, len(l))
		c = append(c, line)
	}
	return c
}

// want: .Words[] omitted
func (n Counts) OnlyTheFirstAfterAConstant() (c Counts) {
	for word, count := range n.Words {
		if c.Words == nil {
			c.Words = map[string]int{"the": 1}
			c.Words[word] = count
		}
	}
	return c
}
