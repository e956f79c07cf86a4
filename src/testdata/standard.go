package standard

import (
	"regexp"
	. "sync"
	clock "time"

	. "example.com/other"
	"example.com/sync"
)

type Guard Mutex

type Doc struct {
	RWMutex
	guards [2]Guard
	mu     *Mutex
	other  sync.Mutex
	Tags   []string
}

func (d *Doc) lock() *Mutex { d.mu.Lock(); return d.mu }

// want: .mu shared, .other unknown, .Tags shared
func (d *Doc) Shallow() Doc {
	defer d.lock().Unlock()
	return *d
}

// want: .mu omitted, .other omitted, .Tags omitted
func (d *Doc) Blank() *Doc { return &Doc{} }

// want: .other omitted, .Tags omitted
func (d *Doc) WithItsOwnLock() *Doc {
	c := &Doc{mu: new(Mutex)}
	c.TryLock()
	return c
}

// want: unknown
func (d *Doc) WithAnotherLock() *Doc {
	defer d.other.Unlock()
	return &Doc{}
}

type Stamp clock.Time

type Times struct {
	Created, Saved clock.Time
	Seen           Stamp
	Due            *clock.Time
	Pause          clock.Duration
	Zone           *clock.Location
	Search         *regexp.Regexp
}

// want: .Due shared
func (t Times) Assigned() Times { return t }

// want: nothing
func (t Times) Worked() Times {
	due := t.Due.UTC()
	if t.Saved.Before(t.Created) {
		t.Saved = clock.Now()
	}
	t.Due, t.Pause = &due, t.Pause.Round(clock.Second)
	return t
}

const pause = 5 * clock.Second

// want: .Created omitted (constant), .Saved omitted, .Seen omitted (Saved), .Due unknown, .Pause omitted (constant), .Zone omitted, .Search omitted
func (t Times) Careless() Times {
	c := Times{Epoch, clock.Time{}, Stamp(t.Saved), new(clock.Time), pause, nil, nil}
	c.Due.UnmarshalText(nil)
	return c
}
