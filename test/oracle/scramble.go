//go:build ignore

// Prints a package whose Clone methods are random statements, which tangle a few variables with
// aliases, reslices, branches and early exits. The first argument is the seed. If the second is
// "recursive", they're trees' copiers, which call each other and take one another's results apart. If
// it's "gathered", they only build one list, so that a slip isn't hidden by other faults, and if it's
// "mapped", one map. With a third, "marked", every field but K is marked, and with "computed", the
// numbers and the keys are worked out.
package main

import (
	"fmt"
	"math/rand"
	"os"
	"regexp"
	"slices"
	"strconv"
	"strings"
)

const methods = 400

// A word in capitals stands for any of its rule's choices. The first is taken when it's too deep.
var rules = map[string][]string{
	"POINTER": {"p", "q", "d.P", "fresh(POINTER)", "fresh(d.P)", "new(int)", "nil", "PLACE", "PLACE", "&c.K", "pick(POINTER, POINTER)"},
	"PLACE":   {"p", "q", "c.P", "e.P", "*pp", "LIST[i]", "LIST[i]", "LIST[0]", "c.R[i%2]", "c.R[i]", "r[i]", "MAP[k]", "d.A[i]"},
	"LIST":    {"x", "x", "x", "y", "c.A", "c.A", "c.A", "c.A", "c.B", "e.A", "d.A", "d.B"},
	"NEWLIST": {
		"LIST", "nil", "make([]*int, len(LIST))", "make([]*int, len(d.A))", "make([]*int, 0, 4)", "LIST[:0]", "LIST[1:]", "LIST[:1]",
		"append([]*int(nil), LIST...)", "append(LIST[:0:0], d.A...)", "append(LIST, POINTER)", "append(LIST, LIST...)",
		"[]*int{POINTER}", "r[:]", "c.R[:]", "deep(LIST)", "deep(d.A)",
	},
	"MAP":    {"m", "c.M", "c.M", "d.M"},
	"STRUCT": {"c", "e", "d", "d.N", "d.N.Clone()", "e.shallow()", "&TYPE{}"},
	"TEST": {
		"d.K%2 == 0", "d.K%3 == 0", "i == 0", "i > 0", "flag", "!flag", "PLACE == nil", "PLACE != nil", "d.P == nil", "LIST == nil",
		"len(LIST) == 0", "len(LIST) > 0", "MAP == nil", "len(MAP) > 0", "e == nil", "TEST && TEST", "(TEST || TEST)",
	},
	"STEP": {
		"PLACE = POINTER", "PLACE = fresh(p)", "LIST[i] = fresh(LIST[i])", "c.P = fresh(d.P)", "PLACE, PLACE = POINTER, POINTER",
		"LIST = NEWLIST", "LIST = NEWLIST", "x = NEWLIST", "c.A = NEWLIST", "copy(LIST, LIST)", "pp = &p", "pp = &c.P", "pp = &LIST[i]",
		"MAP = map[string]*int{}", "m = MAP", "MAP[k] = POINTER", "e = STRUCT", "c.N = STRUCT", "*c = *STRUCT", "r = c.R", "c.R = r", "c.R = d.R",
		"flag = !flag", "flag = true", "if TEST { STEPS }", "if TEST { STEPS } else { STEPS }", "if TEST { return c }", "LOOP", "LOOP", "LOOP",
	},
	"STEPS": {"STEP", "STEP", "STEP; STEP", "if TEST { x = NEWLIST }", "if d.K%2 == 0 { x = y }"},
	"MAYBE": {"{}", "STEPS"},
	"BODY": {"STEPS", "STEPS; FIX", "FIX", "FIX; STEPS", "if TEST { continue }; FIX", "FIX; if TEST { break }", "if TEST { FIX }",
		"if d.K%2 == 0 { break }; FIX", "if !flag { flag = true; continue }; FIX", "FIX; if i > 0 { return c }"},
	"FIX": {"LIST[i] = fresh(p)", "x[i] = fresh(p)", "x[i] = fresh(x[i])", "c.A[i] = fresh(p)", "c.A[i] = fresh(p)", "c.R[i] = fresh(p)", "MAP[k] = fresh(p)", "c.A = append(c.A, fresh(p))"},
	"LOOP": {
		"for i, p = range LIST { TICK; BODY }", "for i, p = range x { TICK; BODY }", "for i, p = range d.A { TICK; BODY }", "for i, p = range c.R { TICK; BODY }", "for k, p = range MAP { TICK; BODY }",
		"for j := 0; j < len(LIST); j++ { TICK; i = j; BODY }", "for e = d; e != nil; e = e.N { TICK; BODY }",
	},
	"TICK": {"tick(len(x) + len(y) + len(c.A) + len(c.B) + len(d.A) + len(d.B)); if e != nil { tick(len(e.A)) }"},
	"START": {
		"{}", "c.R = d.R", "c.A = deep(d.A)", "c.B = deep(d.B)", "c.P = fresh(d.P)", "e = c",
		"c.M = map[string]*int{}; for k, p = range d.M { c.M[k] = p }", "c.N = d.N.Clone()", "c.A = make([]*int, len(d.A))",
	},

	// These gather one list.
	"OWN":     {"c.A", "c.A", "x"},
	"EMPTY":   {"nil", "[]*int{}", "make([]*int, 0, len(d.A))", "d.A[:0:0]", "[]*int{one()}"},
	"PREPARE": {"{}", "OWN = EMPTY", "x = EMPTY; c.A = x"},
	"GATHER":  {"for _, p = range d.A { ADD }", "for _, p = range d.A { if p != nil { ADD } }", "OWN = append(OWN, deep(d.A)...)"},
	"FIRST":   {"len(OWN) == 0", "OWN == nil", "n == 0"},
	"FINISH":  {"{}", "{}", "c.A = x", "OWN = append(OWN, one())"},
	"ADD": {
		"c.A = append(c.A, fresh(p))", "OWN = append(OWN, fresh(p))", "OWN = with(OWN, fresh(p))", "with(OWN, fresh(p))", "FINISH; ADD",
		"OWN = []*int{fresh(p)}", "if *p%2 == 0 { PREPARE }; ADD", "n = *p; OWN = append(OWN, &n)", "r[0] = *p; OWN = append(OWN, &r[0])",
		"for j := range r { r[j] = *p }; for j := range r { OWN = append(OWN, &r[j]) }",
		"if *p%2 == 0 { ADD } else { OWN = append(OWN, one()) }", "if *p%2 == 0 { p = one() }; ADD",
		"if OWN == nil { PREPARE }; ADD", "if c.A == nil { c.A = EMPTY }; ADD",
		"if FIRST { ADD }", "if FIRST || *p%2 == 0 { ADD }", "if FIRST || *p%2 == 0 { c.A = append(c.A, fresh(p)) }; n = 1",
	},

	// These fill one map.
	"TABLE": {"c.M", "c.M", "c.M", "m"},
	"MAKE":  {"c.M = map[string]*int{}", "TABLE = map[string]*int{}", "TABLE = map[string]*int{k: fresh(p)}", "m = map[string]*int{}; c.M = m"},
	"ASIDE": {"{}", "{}", "{}", "c.M = m", "TABLE = nil", "if TABLE == nil { MAKE }", `if c.M != nil { c.M["?"] = one() }`},
	"ENTER": {
		"c.M[k] = fresh(p)", "TABLE[k] = fresh(p)", "if c.M == nil { MAKE }; c.M[k] = fresh(p)", "if TABLE == nil { MAKE }; ENTER", "MAKE; ENTER",
		"if TABLE == nil { MAKE; ENTER }", "if TABLE == nil { MAKE } else { ENTER }", "if TABLE == nil || *p%2 == 0 { MAKE }; ENTER",
		"if *p%2 == 0 { ENTER }", "if p != nil { ENTER }", "if *p%2 == 0 { ASIDE }; ENTER", "ENTER; ASIDE",
	},

	// The rest are for trees.
	"SIDE":   {"L", "R"},
	"COPIER": {"Clone", "helper"},
	"TREE": {
		"d.SIDE.COPIER()", "d.SIDE.COPIER().SIDE", "d.SIDE.COPIER().SIDE", "d.SIDE.SIDE.COPIER()", "d.SIDE.COPIER().SIDE.SIDE",
		"d.SIDE.COPIER().COPIER()", "d.COPIER().SIDE", "d.SIDE.ring()", "ringTYPE(d.SIDE.K, d.SIDE.P)", "d.SIDE", "c.SIDE", "c", "nil",
		"d.SIDE.numbered(NUMBER)", "d.SIDE.numbered(NUMBER)",
	},
	"NUMBER": {"d.K", "d.SIDE.K", "d.SIDE.numbered(NUMBER).K", "0", "new(TYPE).K", "d.SIDE.COPIER().SIDE.K"},
	"SLIP": {
		"c.SIDE = TREE", "c.SIDE = TREE", "return TREE", "*c = *d.SIDE.COPIER()", "c.K = d.SIDE.COPIER().K", "c.P = d.SIDE.COPIER().SIDE.P",
		"c.SIDE.SIDE = TREE", "c.SIDE.P = d.SIDE.P", "c.SIDE.K = d.SIDE.K", "c.L, c.R = c.R, c.L",
		"{ k := NUMBER; for range d.K % 3 { e := d.SIDE.numbered(k); c.SIDE, k = e, e.K } }", "for range d.K % 3 { SLIP }",
	},
	"DETOUR": {"{}", "{}", "if d.L != nil && d.R != nil { SLIP }", "if d.K%4 == 0 { SLIP }", "if d.K%4 == 0 { SLIP; SLIP }"},
}

const helpers = `
var sample int
var unchanging []string
func fresh(p *int) *int { if p == nil { return nil }; n := *p; return &n }
func one() *int { n := 1; return &n }
func pick(a, b *int) *int { if a != nil { return a }; return b }
func with(list []*int, p *int) []*int { return append(list, p) }
func deep(list []*int) (c []*int) { for _, p := range list { c = append(c, fresh(p)) }; return c }

// A loop that doesn't end, or keeps doubling a list, is stopped by a panic.
var ticks int
func tick(size int) { ticks++; if ticks%1000 == 0 || size > 1000 { panic("too long") } }
`

const subject = `
type TYPE struct { K int; P *int; A, B []*int; R [2]*int; M map[string]*int; N *TYPE }
func (d *TYPE) shallow() *TYPE { c := *d; return &c }
func (d *TYPE) Clone() *TYPE {
	if d == nil { return nil }
	tick(0)
	var (p, q *int; x, y []*int; r [2]*int; i int; k string; flag bool)
	c, e, m, pp := &TYPE{}, &TYPE{}, map[string]*int{}, &q
	_, _, _, _, _, _, _, _, _, _, _ = p, x, y, r, i, k, flag, e, m, pp, c
	c.A, y = append([]*int(nil), d.A...), deep(d.A)
	x = c.A
	START
	MAYBE
	LOOP
	MAYBE
	return c
}
`

const gatherer = `
type TYPE struct { K int; A []*int }
func (d *TYPE) Clone() *TYPE {
	var (p *int; x []*int; n int; r [1]int)
	_, _, _, _ = p, x, n, r
	c := &TYPE{K: d.K}
	PREPARE
	GATHER
	FINISH
	return c
}
`

const mapper = `
type TYPE struct { K int; M map[string]*int }
func (d *TYPE) Clone() *TYPE {
	var (p *int; m map[string]*int; k string)
	_, _, _ = p, m, k
	c := &TYPE{K: d.K}
	for k, p = range d.M { ENTER }
	ASIDE
	return c
}
`

const tree = `
type TYPE struct { K int; P *int; L, R *TYPE }
func ringTYPE(k int, p *int) *TYPE { c := &TYPE{K: k, P: fresh(p)}; c.L, c.R = c, c; return c }
func (d *TYPE) ring() *TYPE { return ringTYPE(d.K, d.P) }
func (d *TYPE) numbered(k int) *TYPE {
	c := &TYPE{k, fresh(d.P), nil, d.R.helper()}
	if d.L != nil { c.L = d.L.numbered(d.L.K) }
	return c
}
func (d *TYPE) Clone() *TYPE ` + treeCopier + `
func (d *TYPE) helper() *TYPE ` + treeCopier + "\n"

const treeCopier = `{
	if d == nil { return nil }
	tick(0)
	c := &TYPE{d.K, fresh(d.P), d.L.COPIER(), d.R.COPIER()}
	DETOUR
	return c
}`

var random *rand.Rand
var word = regexp.MustCompile(`[A-Z]{3,}`)

func expand(text string, depth int) string {
	return word.ReplaceAllStringFunc(text, func(name string) string {
		choices, isRule := rules[name]
		if !isRule {
			return name
		}
		if depth > 6 {
			choices = choices[:1]
		}
		return expand(choices[random.Intn(len(choices))], depth+1)
	})
}

// Whatever is computed for each item stands for it, so in a loop, nothing is computed from a constant.
func restyle(code string) string {
	if !slices.Contains(os.Args, "computed") {
		return code
	}
	lines := strings.Split(code, "\n")
	for i, line := range lines {
		if strings.HasPrefix(line, "\t") && !strings.Contains(line, "range") {
			lines[i] = strings.ReplaceAll(line, "one()", "fresh(one())")
		}
	}
	computing := strings.NewReplacer("= *p;", "= *p + 0;", "p = one()", "", "[k]", `[k+""]`, "{k:", `{k+"":`)
	return computing.Replace(strings.Join(lines, "\n"))
}

func main() {
	seed, _ := strconv.Atoi(os.Args[1])
	random = rand.New(rand.NewSource(int64(seed)))
	fmt.Println("package main", restyle(helpers))
	template := map[string]string{"tangled": subject, "gathered": gatherer, "mapped": mapper, "recursive": tree}[os.Args[2]]
	if slices.Contains(os.Args, "marked") {
		const mark = " `marked` //snapshot:skip\n"
		fields := regexp.MustCompile(`struct { K int; (.*) }`).FindStringSubmatch(template)[1]
		template = strings.Replace(template, fields, strings.ReplaceAll(fields, "; ", mark)+mark, 1)
	}
	var subjects []string
	for number := range methods {
		name := fmt.Sprint("T", number)
		fmt.Print(strings.ReplaceAll(restyle(expand(template, 0)), "TYPE", name))
		subjects = append(subjects, "&"+name+"{}")
	}
	fmt.Printf("var subjects = []any{%s}\n", strings.Join(subjects, ", "))
}
