package imported

import (
	"bytes"
	"math/big"
	"sync/atomic"
	"unsafe"

	"example.com/uuid"
	"gopkg.in/yaml.v3"
)

type Text bytes.Buffer

type Doc struct {
	yaml.Node
	Body   Text
	Clock  *big.Int
	Last   atomic.Pointer[Doc]
	Memory unsafe.Pointer
}

// want: .Node unknown, .Body unknown, .Clock shared, .Last unknown, .Memory unknown
func (d *Doc) Shallow() Doc { return *d }

// want: .Node omitted, .Body omitted, .Clock omitted, .Last omitted, .Memory omitted
func (d *Doc) Blank() *Doc { return &Doc{Clock: new(big.Int)} }

// want: unknown
func (t Text) Itself() Text { return t }

type Index struct {
	Top    *big.Int
	Clocks []big.Int
	ByName map[uuid.Name]int
}

// want: .Top shared, .Clocks shared, .ByName shared
func (x Index) Assigned() Index { return x }

// want: .Top unknown, .Clocks[] unknown, .ByName[key] unknown
func (x Index) OneLevel() Index {
	top := *x.Top
	c := Index{&top, append([]big.Int(nil), x.Clocks...), map[uuid.Name]int{}}
	for name, n := range x.ByName {
		c.ByName[name] = n
	}
	return c
}

//snapshot:immutable
type (
	ID    = uuid.UUID
	Names = uuid.Set[string]
	Fixed bytes.Buffer
)

type OwnID uuid.UUID

type Access struct {
	Owner, Author ID
	Editor        *uuid.UUID
	Own           OwnID
	Names         uuid.Set[string]
	Numbers       uuid.Set[int]
	Fixed         Fixed
	Loose         bytes.Buffer
}

// want: .Author omitted (Owner), .Own unknown, .Numbers unknown, .Loose unknown
func (a Access) Declared() Access {
	a.Author = a.Owner
	return a
}

type Tags struct{ Title, Name string }

// want: .Title unknown, .Name unknown
func (t Tags) Misspelled() Tags { return Tags{t.Titel, t.Name} }
