//go:build ignore

// Prints a package of random types, whose Clone methods are written in the usual ways, with a slip
// here and there. The first argument is the seed. If the second is "placed", the types have many
// fields that look alike, and each slip takes one for another. If it's "standard", the methods lock,
// and often use the standard copiers. With a third, "marked", some fields are marked.
package main

import (
	"fmt"
	"math/rand"
	"os"
	"slices"
	"strconv"
	"strings"
)

const families, typesInFamily = 60, 3

var random *rand.Rand
var lastName, inlined int
var misplaces, imports bool

// A shape's kind is "int", "string", "Words", "*", "[]", "[2]", "map[string]", "struct" or "interface".
type shape struct {
	kind, name string
	inner      *shape
}

// A value is a field or an expression.
type value struct {
	name  string
	shape *shape
}

var fieldsOf = map[string][]value{}

// The types that are declared unchanging: a list of strings, and some of the structs.
var unchanging = []string{"Words"}

// What a slip may leave in place of a value, by its kind.
var constants = map[string]string{"int": "100", "string": `"?"`}

// The ways to copy with the standard library, by kind.
var standardWays = map[string][]string{
	"string": {"TO = strings.Clone(FROM)"},
	"[]": {
		"TO = slices.Clone(FROM)",
		"TO = slices.Clone(FROM); for $i, $v := range TO { <TO[$i]|$v> }",
		"TO = slices.Clone(FROM); for $i := range FROM { <TO[$i]|FROM[$i]> }",
	},
	"map[string]": {
		"TO = maps.Clone(FROM)",
		"TO = maps.Clone(FROM); for $i, $v := range FROM { $w := $v; <$w|$v>; TO[$i] = $w }",
		"TO = TYPE{}; maps.Copy(TO, FROM); for $i, $v := range TO { var $w ITEM; <$w|$v>; TO[$i] = $w }",
	},
}

func newName(prefix string) string {
	lastName++
	return prefix + strconv.Itoa(lastName)
}

// A struct can only hold the earlier ones by value.
func newShape(family, byValue, depth int) *shape {
	kinds := []string{"int", "string", "struct", "struct", "interface", "*", "[]", "[]", "[2]", "map[string]"}
	if depth == 3 {
		kinds = kinds[:5]
	}
	mayRecur := !misplaces || family%2 == 0
	switch kind := kinds[random.Intn(len(kinds))]; {
	case kind == "struct" && byValue > 0:
		return &shape{kind, fmt.Sprintf("T%d_%d", family, random.Intn(byValue)), nil}
	case kind == "interface" && mayRecur:
		return &shape{kind, fmt.Sprintf("I%d", family), nil}
	case kind == "string" && random.Intn(3) == 0:
		return &shape{"Words", "Words", nil}
	case kind == "string":
		return &shape{kind, kind, nil}
	case kind == "int" || kind == "struct" || kind == "interface":
		return &shape{"int", "int", nil}
	default:
		if kind != "[2]" && mayRecur {
			byValue = typesInFamily
		}
		inner := newShape(family, byValue, depth+1)
		return &shape{kind, kind + inner.name, inner}
	}
}

func newFields(family, member int) (fields []value) {
	for at := range 1 + random.Intn(3) {
		switch {
		case !misplaces:
			fields = append(fields, value{newName("F"), newShape(family, member, 0)})
		case at > 0 && random.Intn(2) == 0:
			fields = append(fields, value{fmt.Sprint("F", at), fields[0].shape})
		default: // It's shallower, since the loops for the structs in it may be nested in its own.
			fields = append(fields, value{fmt.Sprint("F", at), newShape(family, member, 1)})
		}
	}
	return fields
}

// lookalikes returns the expressions that have the wanted one's type, among values and their fields.
func lookalikes(values []value, wanted value) (found []string) {
	for _, each := range values {
		if each.shape.name == wanted.shape.name && each.name != wanted.name {
			found = append(found, each.name)
		}
		for _, field := range fieldsOf[each.shape.name] {
			found = append(found, lookalikes([]value{{each.name + "." + field.name, field.shape}}, wanted)...)
		}
	}
	return found
}

// misplacing returns statements that copy `wrong` in place of `from`, always or on some path, or that
// test it in place of `from`.
func misplacing(to, from, wrong string, s *shape) string {
	right, slip := copying(to, from, s, nil), copying(to, wrong, s, nil)
	sometimes := fmt.Sprintf("if sample&%d != 0 { %s }", 1<<random.Intn(6), slip)
	ways := []string{slip, sometimes + " else { " + right + " }", "{ " + right + " }; " + sometimes}
	if s.kind == "*" || s.kind == "[]" || s.kind == "map[string]" {
		ways = append(ways, "if "+wrong+" != nil { "+right+" } else { "+to+" = nil }")
	}
	return "_ = " + from + "; " + ways[random.Intn(len(ways))]
}

// copying returns statements that copy `from` to `to`, which is either zero or a shallow copy. A slip
// may read from what's in scope.
func copying(to, from string, s *shape, scope []value) string {
	rarity := 25
	if s.kind == "string" || s.kind == "Words" {
		rarity = 6 // There are few of these, and every seed should have some slips in them.
	}
	switch slip := random.Intn(rarity); {
	case misplaces:
		if others := lookalikes(scope, value{from, s}); slip < 3 && len(others) > 0 {
			return misplacing(to, from, others[random.Intn(len(others))], s)
		}
	case slip == 0:
		return "_ = " + from
	case slip == 1:
		return to + " = " + from
	case slip == 2 && constants[s.kind] != "":
		return "_ = " + from + "; " + to + " = " + constants[s.kind]
	}

	if slices.Contains(unchanging, strings.TrimPrefix(s.name, "*")) && random.Intn(2) == 0 {
		return to + " = " + from
	}

	i, v, w := newName("i"), newName("v"), newName("w")
	var ways []string
	switch s.kind {
	case "int":
		ways = []string{"TO = FROM", "TO = FROM", "TO = int(int64(FROM))"}
	case "string":
		ways = []string{"TO = FROM", "TO = FROM", "TO = string([]rune(FROM))"}
	case "Words":
		ways = []string{"TO = append(Words(nil), FROM...)"}
	case "struct":
		ways = []string{"TO = *FROM.Clone()", "$v := FROM; TO = *$v.Clone()"}
		if misplaces && inlined < 3 && random.Intn(3) > 0 {
			return copyingFields(to, from, s.name, scope)
		}
	case "interface":
		ways = []string{"if FROM != nil { TO = FROM.Duplicate() }"}
	case "*":
		ways = []string{
			"if FROM != nil { TO = new(ITEM); <(*TO)|(*FROM)> }",
			"if $v := FROM; $v != nil { $w := *$v; <$w|(*$v)>; TO = &$w }",
		}
		if s.inner.kind == "struct" {
			ways = append(ways, "TO = FROM.Clone()", "TO = FROM.Clone()")
		}
	case "[]":
		ways = []string{
			"TO = make(TYPE, len(FROM)); for $i := range FROM { <TO[$i]|FROM[$i]> }",
			"if FROM != nil { TO = make(TYPE, len(FROM)); for $i := 0; $i < len(FROM); $i++ { <TO[$i]|FROM[$i]> } }",
			"TO = nil; for _, $v := range FROM { var $w ITEM; <$w|$v>; TO = append(TO, $w) }",
			"TO = nil; for _, $v := range FROM { var $w ITEM; <$w|$v>; if TO == nil { TO = TYPE{} }; TO = append(TO, $w) }",
			"TO = append(FROM[:0:0], FROM...); for $i, $v := range TO { <TO[$i]|$v> }",
			"TO = make(TYPE, len(FROM)); copy(TO, FROM); for $i := range TO { <TO[$i]|FROM[$i]> }",
			"TO = func($v TYPE) TYPE { if len($v) == 0 { return nil }; $w := make(TYPE, len($v)); for $i := range $v { <$w[$i]|$v[$i]> }; return $w }(FROM)",
		}
	case "[2]":
		ways = []string{"for $i := range FROM { <TO[$i]|FROM[$i]> }", "TO = FROM; for $i, $v := range FROM { <TO[$i]|$v> }"}
	case "map[string]":
		ways = []string{
			"TO = TYPE{}; for $i, $v := range FROM { var $w ITEM; <$w|$v>; TO[$i] = $w }",
			"TO = nil; for $i, $v := range FROM { var $w ITEM; <$w|$v>; if TO == nil { TO = TYPE{} }; TO[$i] = $w }",
			"if FROM != nil { TO = make(TYPE); for $i := range FROM { $v := FROM[$i]; $w := $v; <$w|$v>; TO[$i] = $w } }",
		}
	}

	if imports && standardWays[s.kind] != nil && random.Intn(4) > 0 {
		ways = standardWays[s.kind]
	}

	// <a|b> stands for copying the inner value b to a.
	code := ways[random.Intn(len(ways))]
	if strings.Contains(code, "func(") {
		scope = nil // It stands for a helper. One that captured variables wouldn't be followed.
	}
	fill := strings.NewReplacer("TO", to, "FROM", from, "TYPE", s.name, "ITEM", strings.TrimPrefix(s.name, s.kind), "$i", i, "$v", v, "$w", w).Replace
	if bar := strings.Index(code, "|"); bar >= 0 {
		start, end := strings.LastIndex(code[:bar], "<"), bar+strings.Index(code[bar:], ">")
		inner := copying(fill(code[start+1:bar]), fill(code[bar+1:end]), s.inner, scope)
		return fill(code[:start]) + inner + "; _ = " + fill(code[start+1:bar]) + fill(code[end+1:])
	}
	return fill(code)
}

func copyingFields(to, from, typeName string, scope []value) (code string) {
	for _, field := range fieldsOf[typeName] {
		scope = append(scope, value{from + "." + field.name, field.shape})
	}
	inlined++
	for _, field := range fieldsOf[typeName] {
		code += "{ " + copying(to+"."+field.name, from+"."+field.name, field.shape, scope) + " }\n\t"
	}
	inlined--
	return code
}

func main() {
	misplaces, imports = os.Args[2] == "placed", os.Args[2] == "standard"
	seed, _ := strconv.Atoi(os.Args[1])
	random = rand.New(rand.NewSource(int64(seed)))
	fmt.Println("package main")
	if imports {
		fmt.Println(`import ("maps"; "slices"; "strings"; "sync"); var mu sync.RWMutex`)
	}
	fmt.Println("var sample int")
	fmt.Println("//snapshot:immutable\ntype Words []string")
	var subjects []string
	for family := range families {
		fmt.Printf("type I%d interface { Duplicate() I%[1]d }\n", family)
		for member := range typesInFamily {
			name := fmt.Sprintf("T%d_%d", family, member)
			fieldsOf[name] = newFields(family, member)
			if random.Intn(6) == 0 {
				unchanging = append(unchanging, name)
			}
		}
		for member := range typesInFamily {
			name := fmt.Sprintf("T%d_%d", family, member)
			fields, body := "", copyingFields("c", "d", name, nil)
			for at, field := range fieldsOf[name] {
				end := "; "
				if at > 0 && slices.Contains(os.Args, "marked") && random.Intn(2) == 0 {
					end = " `marked` //snapshot:skip\n"
				}
				fields += field.name + " " + field.shape.name + end
			}
			start := []string{"c := *d", "var c " + name}[random.Intn(2)]
			if imports {
				start = "mu.RLock(); defer mu.RUnlock(); " + start
			}
			if slices.Contains(unchanging, name) {
				fmt.Println("//snapshot:immutable")
			}
			fmt.Printf("type %s struct { %s}\n", name, fields)
			fmt.Printf("func (d *%s) Duplicate() I%d { return d.Clone() }\n", name, family)
			fmt.Printf("func (d *%s) Clone() *%[1]s {\n\tif d == nil { return nil }\n\t%s\n\t%sreturn &c\n}\n", name, start, body)
			subjects = append(subjects, "&"+name+"{}")
		}
	}
	fmt.Printf("var subjects = []any{%s}\n", strings.Join(subjects, ", "))
	fmt.Printf("var unchanging = %#v\n", unchanging)
}
