package copiers

import (
	"bytes"
	"maps"
	"net"
	"net/http"
	. "slices"
)

type Doc struct {
	Lines [][]byte
	Notes map[string][]string
}

func mapped[T any](list []T, f func(T) T) []T {
	out := Clone(list)
	for i, item := range out {
		out[i] = f(item)
	}
	return out
}

// want: nothing
func (d Doc) Deep() Doc {
	c := Doc{mapped(d.Lines, bytes.Clone), map[string][]string{}}
	maps.Copy(c.Notes, d.Notes)
	for name, notes := range c.Notes {
		c.Notes[name] = Clone(notes)
	}
	return c
}

// want: .Lines unknown, .Notes[] omitted
func (d Doc) Careless() Doc {
	c := Doc{mapped(d.Lines, Clone)[1:], map[string][]string{}}
	maps.Copy(d.Notes, c.Notes)
	return c
}

type Peer struct {
	Address net.IP
	Header  http.Header
	Marks   []int
}

// want: .Address unknown, .Header unknown, .Marks shared
func (p Peer) OfImportedTypes() Peer {
	c := Peer{Clone(p.Address), http.Header{}, p.Marks}
	maps.Copy(c.Header, p.Header)
	return c
}
