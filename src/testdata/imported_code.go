package imported

import (
	"fmt"
	"math"
	"math/big"
	"net/url"
	"os"
	"sort"
	"strconv"
	. "strings"

	"example.com/deep"
)

type Doc struct {
	Title string
	Limit int
	Tags  []string
}

func (d *Doc) tags() []string { return append([]string(nil), d.Tags...) }

// want: nothing
func (d *Doc) Worked() *Doc {
	limit, _ := strconv.Atoi(d.Title)
	c := &Doc{Title: Split(fmt.Sprint(d), " ")[0], Limit: limit}
	for _, tag := range d.Tags {
		c.Tags = append(c.Tags, ToLower(tag))
	}
	tags := append(c.Tags, os.DevNull)
	c.Tags = tags
	fmt.Println(c.Title, len(c.Tags))
	return c
}

const most = math.MaxInt / 2

// want: .Title omitted (constant), .Limit omitted (constant), .Tags[] omitted
func (d *Doc) Named() *Doc {
	title := os.DevNull
	return &Doc{title, min(most, int(math.MaxInt8)) - 1, []string{os.DevNull}}
}

// want: .Limit omitted, .Tags unknown
func (d *Doc) Sorted() *Doc {
	c := &Doc{Title: d.Title, Tags: d.tags()}
	sort.Sort(sort.StringSlice(c.Tags))
	return c
}

// want: .Tags unknown
func (d *Doc) FromAVariable() *Doc { return &Doc{d.Title, d.Limit, os.Args} }

// want: .Tags omitted
func (d *Doc) FromAnImportedList() *Doc {
	c := &Doc{Title: d.Title, Limit: d.Limit}
	for _, word := range Fields(d.Title) {
		c.Tags = append(c.Tags, word)
	}
	return c
}

// want: unknown
func (d *Doc) HandedOver() *Doc {
	c := &Doc{d.Title, d.Limit, d.tags()}
	deep.Copy[*Doc](c, d)
	return c
}

type Link struct {
	Title string
	Home  url.URL
	Clock *big.Int
	Limit *int
}

// want: .Title unknown, .Home unknown, .Clock unknown, .Limit omitted (constant)
func (l Link) FromInside() Link {
	home, _ := url.Parse(l.Home.String())
	limit := math.MaxInt
	return Link{l.Home.Path, *home, new(big.Int).Set(l.Clock), &limit}
}

//snapshot:immutable
type Mode = os.FileMode

type File struct {
	Size       uint32
	Mode, Mask Mode
}

// want: .Size omitted (Mode), .Mode omitted (Size), .Mask omitted (constant)
func (f File) Converted() File { return File{uint32(f.Mode), Mode(f.Size), os.ModePerm} }

func capped[T any](list []T, most int) []T { return list[:min(most, len(list))] }

// want: .Tags shared
func (d *Doc) ThroughAGeneric() *Doc { return &Doc{d.Title, d.Limit, capped(d.Tags, math.MaxInt)} }
