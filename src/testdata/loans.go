package loans

import (
	"bytes"
	"crypto/rand"
	"fmt"
	"math/big"
	"sort"
	"sync/atomic"

	"example.com/watch"
)

type Para struct {
	bytes.Buffer
	Rev   int64
	Key   [4]byte
	Tags  []string
	Marks []int
}

func (p *Para) start() *Para {
	return &Para{Rev: p.Rev, Key: p.Key, Tags: append([]string(nil), p.Tags...), Marks: p.Marks}
}

func (p *Para) wrapped() *Para { return p.start() }

// want: .Buffer unknown, .Rev unknown, .Key unknown, .Tags omitted, .Marks shared
func (p *Para) FieldByField() *Para {
	c := &Para{Marks: p.Marks}
	c.Write(p.Bytes())
	atomic.StoreInt64(&c.Rev, p.Rev)
	rand.Read(c.Key[:])
	return c
}

// want: .Buffer omitted, .Tags unknown, .Marks shared
func (p *Para) SetAfterward() *Para {
	c := &Para{}
	watch.Keep(&c.Tags)
	*c = *p.start()
	return c
}

// want: .Buffer unknown, .Tags unknown, .Marks shared
func (p *Para) FromAHelper() *Para {
	c := p.wrapped()
	fmt.Fprint(&c.Buffer, c.Rev)
	sort.Strings(c.Tags)
	return c
}

type Doc struct{ Paras []Para }

// want: .Paras[].Buffer unknown, .Paras[].Tags omitted, .Paras[].Marks shared
func (d Doc) InALoop() Doc {
	c := Doc{make([]Para, len(d.Paras))}
	for i, p := range d.Paras {
		c.Paras[i].Rev = p.Rev
		c.Paras[i].Write(p.Bytes())
		c.Paras[i].Key, c.Paras[i].Marks = p.Key, p.Marks
	}
	return c
}

type Node struct {
	Clock *big.Int
	Marks []int
	Next  *Node
}

// want: .Clock unknown, .Marks shared
func (n *Node) Recursive() *Node {
	if n == nil {
		return nil
	}
	c := &Node{new(big.Int), n.Marks, n.Next.Recursive()}
	c.Clock.Set(n.Clock)
	return c
}

// The rest of the copy can be reached through the field.
//
// want: unknown
func (n *Node) LinkedBack() *Node {
	c := &Node{}
	watch.Keep(&c.Next)
	c.Next = c
	return c
}

type Page struct{ Head *Para }

// want: .Head.Buffer omitted, .Head.Tags unknown, .Head.Marks shared
func (p Page) InsideACopiersResult() Page {
	c := Page{p.Head.wrapped()}
	sort.Strings(c.Head.Tags)
	return c
}

// want: .Clock omitted, .Marks omitted, .Next unknown
func (n *Node) InsideItsOwnResult() *Node {
	c := &Node{Next: n.Next.InsideItsOwnResult()}
	sort.Ints(c.Next.Marks)
	return c
}
