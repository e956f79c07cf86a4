//go:build ignore

// Prints a package of random types, whose Clone methods are written in the usual ways, with a slip
// here and there. The argument is the seed.
package main

import (
	"fmt"
	"math/rand"
	"os"
	"strconv"
	"strings"
)

const families, typesInFamily = 60, 3

var random *rand.Rand
var lastName int

// A shape's kind is "int", "string", "*", "[]", "[2]", "map[string]", "struct" or "interface".
type shape struct {
	kind, name string
	inner      *shape
}

func newName(prefix string) string {
	lastName++
	return prefix + strconv.Itoa(lastName)
}

// A struct can only hold the earlier ones by value.
func newShape(family, byValue, depth int) *shape {
	kinds := []string{"int", "string", "struct", "struct", "interface", "*", "[]", "[]", "[2]", "map[string]"}
	if depth == 3 {
		kinds = kinds[:5]
	}
	switch kind := kinds[random.Intn(len(kinds))]; {
	case kind == "struct" && byValue > 0:
		return &shape{kind, fmt.Sprintf("T%d_%d", family, random.Intn(byValue)), nil}
	case kind == "interface":
		return &shape{kind, fmt.Sprintf("I%d", family), nil}
	case kind == "int" || kind == "string" || kind == "struct":
		return &shape{"int", "int", nil}
	default:
		if kind != "[2]" {
			byValue = typesInFamily
		}
		inner := newShape(family, byValue, depth+1)
		return &shape{kind, kind + inner.name, inner}
	}
}

// copying returns statements that copy `from` to `to`, which is either zero or a shallow copy.
func copying(to, from string, s *shape) string {
	switch slip := random.Intn(25); {
	case slip == 0:
		return "_ = " + from
	case slip == 1 || s.kind == "int":
		return to + " = " + from
	}

	i, v, w := newName("i"), newName("v"), newName("w")
	var ways []string
	switch s.kind {
	case "struct":
		ways = []string{"TO = *FROM.Clone()", "$v := FROM; TO = *$v.Clone()"}
	case "interface":
		ways = []string{"if FROM != nil { TO = FROM.Duplicate() }"}
	case "*":
		ways = []string{
			"if FROM != nil { TO = new(ITEM); <(*TO)|(*FROM)> }",
			"if $v := FROM; $v != nil { $w := *$v; <$w|(*$v)>; TO = &$w }",
		}
		if s.inner.kind == "struct" {
			ways = append(ways, "TO = FROM.Clone()", "TO = FROM.Clone()")
		}
	case "[]":
		ways = []string{
			"TO = make(TYPE, len(FROM)); for $i := range FROM { <TO[$i]|FROM[$i]> }",
			"if FROM != nil { TO = make(TYPE, len(FROM)); for $i := 0; $i < len(FROM); $i++ { <TO[$i]|FROM[$i]> } }",
			"TO = nil; for _, $v := range FROM { var $w ITEM; <$w|$v>; TO = append(TO, $w) }",
			"TO = append(FROM[:0:0], FROM...); for $i, $v := range TO { <TO[$i]|$v> }",
			"TO = make(TYPE, len(FROM)); copy(TO, FROM); for $i := range TO { <TO[$i]|FROM[$i]> }",
			"TO = func($v TYPE) TYPE { if len($v) == 0 { return nil }; $w := make(TYPE, len($v)); for $i := range $v { <$w[$i]|$v[$i]> }; return $w }(FROM)",
		}
	case "[2]":
		ways = []string{"for $i := range FROM { <TO[$i]|FROM[$i]> }", "TO = FROM; for $i, $v := range FROM { <TO[$i]|$v> }"}
	case "map[string]":
		ways = []string{
			"TO = TYPE{}; for $i, $v := range FROM { var $w ITEM; <$w|$v>; TO[$i] = $w }",
			"if FROM != nil { TO = make(TYPE); for $i := range FROM { $v := FROM[$i]; $w := $v; <$w|$v>; TO[$i] = $w } }",
		}
	}

	// <a|b> stands for copying the inner value b to a.
	code := ways[random.Intn(len(ways))]
	fill := strings.NewReplacer("TO", to, "FROM", from, "TYPE", s.name, "ITEM", strings.TrimPrefix(s.name, s.kind), "$i", i, "$v", v, "$w", w).Replace
	if bar := strings.Index(code, "|"); bar >= 0 {
		start, end := strings.LastIndex(code[:bar], "<"), bar+strings.Index(code[bar:], ">")
		inner := copying(fill(code[start+1:bar]), fill(code[bar+1:end]), s.inner)
		return fill(code[:start]) + inner + "; _ = " + fill(code[start+1:bar]) + fill(code[end+1:])
	}
	return fill(code)
}

func main() {
	seed, _ := strconv.Atoi(os.Args[1])
	random = rand.New(rand.NewSource(int64(seed)))
	fmt.Println("package main")
	var subjects []string
	for family := range families {
		fmt.Printf("type I%d interface { Duplicate() I%[1]d }\n", family)
		for member := range typesInFamily {
			name := fmt.Sprintf("T%d_%d", family, member)
			var fields, body string
			for range 1 + random.Intn(3) {
				field, s := newName("F"), newShape(family, member, 0)
				fields += field + " " + s.name + "; "
				body += "\t{ " + copying("c."+field, "d."+field, s) + " }\n"
			}
			start := []string{"c := *d", "var c " + name}[random.Intn(2)]
			fmt.Printf("type %s struct { %s}\n", name, fields)
			fmt.Printf("func (d *%s) Duplicate() I%d { return d.Clone() }\n", name, family)
			fmt.Printf("func (d *%s) Clone() *%[1]s {\n\tif d == nil { return nil }\n\t%s\n%s\treturn &c\n}\n", name, start, body)
			subjects = append(subjects, "&"+name+"{}")
		}
	}
	fmt.Printf("var subjects = []any{%s}\n", strings.Join(subjects, ", "))
}
