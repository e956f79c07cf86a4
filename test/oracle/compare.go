//go:build ignore

// Runs each subject's Clone on random values, sees what it really shares or loses, and compares that
// with snapcheck's report, which is on standard input. It's built with a generated package.
//
// With "exact", the two have to agree. With "safe", all real sharing has to be in the report. With
// "placed", they have to agree on the faults' full paths, or if the type is recursive, on whether there
// are any. An omitted field's reason also has to agree with where its numbers really came from.
package main

import (
	"bufio"
	"fmt"
	"maps"
	"math/rand"
	"os"
	"reflect"
	"regexp"
	"slices"
	"strings"
)

// Seeing every reported fault takes more calls than looking for one that was missed.
var samples = map[string]int{"exact": 2000, "placed": 1000, "safe": 150}

var random = rand.New(rand.NewSource(1))

// fill gives a value random contents. Each pointer, slice or map on the way uses up some depth, and
// to keep it small, only one of a value's parts gets all that's left.
func fill(v reflect.Value, depth int) {
	isNil := depth <= 0 || random.Intn(8) == 0
	lucky := random.Intn(6)
	share := func(part, parts int) int {
		if part == lucky%parts {
			return depth
		}
		return min(depth, 2)
	}
	switch t := v.Type(); {
	case t.Kind() == reflect.Int:
		v.SetInt(1 + random.Int63n(1<<30))
	case t.Kind() == reflect.Struct:
		for i := range t.NumField() {
			fill(v.Field(i), share(i, t.NumField()))
		}
	case t.Kind() == reflect.Array:
		for i := range t.Len() {
			fill(v.Index(i), share(i, t.Len()))
		}
	case isNil:
	case t.Kind() == reflect.Pointer:
		v.Set(reflect.New(t.Elem()))
		fill(v.Elem(), depth-1)
	case t.Kind() == reflect.Slice:
		length := random.Intn(4)
		v.Set(reflect.MakeSlice(t, length, length+random.Intn(2)))
		for i := range length {
			fill(v.Index(i), share(i, length)-1)
		}
	case t.Kind() == reflect.Map:
		v.Set(reflect.MakeMap(t))
		size := random.Intn(3)
		for i := range size {
			item := reflect.New(t.Elem()).Elem()
			fill(item, share(i, size)-1)
			v.SetMapIndex(reflect.ValueOf(string(rune('a'+i))), item)
		}
	case t.Kind() == reflect.Interface:
		choices := implementers(t)
		v.Set(reflect.New(choices[random.Intn(len(choices))].Elem()))
		fill(v.Elem().Elem(), depth-1)
	}
}

var knownImplementers = map[reflect.Type][]reflect.Type{}

func implementers(t reflect.Type) []reflect.Type {
	if knownImplementers[t] == nil {
		for _, subject := range subjects {
			if reflect.TypeOf(subject).Implements(t) {
				knownImplementers[t] = append(knownImplementers[t], reflect.TypeOf(subject))
			}
		}
	}
	return knownImplementers[t]
}

// walk visits a value and what's in it, beside the value that's at the same path in `twin`, if any.
// It doesn't look inside where visit returns false.
func walk(v, twin reflect.Value, path string, visit func(v, twin reflect.Value, path string) bool) {
	if !v.IsValid() || !visit(v, twin, path) {
		return
	}
	inner := func(step string, part func(reflect.Value) reflect.Value) {
		var twinPart reflect.Value
		if twin.IsValid() {
			twinPart = part(twin)
		}
		walk(part(v), twinPart, path+step, visit)
	}
	switch v.Kind() {
	case reflect.Pointer, reflect.Interface:
		inner("", reflect.Value.Elem)
	case reflect.Struct:
		for i := range v.NumField() {
			inner("."+v.Type().Field(i).Name, func(of reflect.Value) reflect.Value { return of.Field(i) })
		}
	case reflect.Slice, reflect.Array:
		for i := range v.Len() {
			inner("", func(of reflect.Value) reflect.Value { return of.Index(i) })
		}
	case reflect.Map:
		for _, key := range v.MapKeys() {
			inner("", func(of reflect.Value) reflect.Value { return of.MapIndex(key) })
		}
	}
}

// memory returns the addresses that can be written through a pointer, a slice or a map.
func memory(v reflect.Value) (addresses []uintptr) {
	switch kind := v.Kind(); {
	case kind != reflect.Pointer && kind != reflect.Slice && kind != reflect.Map || v.IsNil():
	case kind == reflect.Slice:
		for i := range v.Cap() {
			addresses = append(addresses, v.Pointer()+uintptr(i)*v.Type().Elem().Size())
		}
	default:
		addresses = append(addresses, v.Pointer())
	}
	return addresses
}

// observe adds the faults of one call to `faults`, as "shared .A.B" or "omitted .A".
func observe(original, copied reflect.Value, findsLosses bool, faults map[string]bool) {
	owned := map[uintptr]bool{}
	walk(original, reflect.Value{}, "", func(v, _ reflect.Value, _ string) bool {
		for _, address := range memory(v) {
			owned[address] = true
		}
		return true
	})
	entered := map[uintptr]bool{}
	walk(copied, reflect.Value{}, "", func(v, _ reflect.Value, path string) bool {
		if slices.ContainsFunc(memory(v), func(address uintptr) bool { return owned[address] }) {
			faults["shared "+path] = true
			return false
		}
		if v.Type() != original.Type() {
			return true
		}
		isNew := !entered[v.Pointer()] // The copy may have a cycle.
		entered[v.Pointer()] = true
		return isNew
	})
	if !findsLosses {
		return
	}
	walk(original, copied, "", func(v, twin reflect.Value, path string) bool {
		isLost := false
		switch v.Kind() {
		case reflect.Int:
			isLost = v.Int() != twin.Int()
		case reflect.Pointer, reflect.Interface:
			isLost = v.IsNil() != twin.IsNil() || !v.IsNil() && v.Elem().Type() != twin.Elem().Type()
		case reflect.Slice, reflect.Map:
			isLost = v.Len() != twin.Len()
		}
		if isLost {
			faults["omitted "+path] = true
		}
		return !isLost
	})
}

// An omission is a field that's reported as omitted, and what the calls showed of it.
type omission struct {
	line       string
	owner      []string // the steps to the struct that has the field
	field      string
	named      string // the field that the reason says it's filled from, if any
	isCopy     bool   // It was a copy of a field beside it.
	hasOfNamed bool   // It had a number from the named one.
	isTestable bool   // The named one had a number to give.
	isStray    bool   // It had a number from outside the struct, which must itself be misplaced.
}

// trace follows steps through an original and its copy, and sees where the field's numbers came from.
// No two of an original's numbers are the same.
func (o *omission) trace(v, twin reflect.Value, steps []string) {
	switch kind := v.Kind(); {
	case !v.IsValid() || !twin.IsValid() || v.Type() != twin.Type():
	case kind == reflect.Pointer:
		o.trace(v.Elem(), twin.Elem(), steps)
	case len(steps) == 0:
		o.compare(v, twin.FieldByName(o.field))
	case kind == reflect.Struct:
		o.trace(v.FieldByName(steps[0][1:]), twin.FieldByName(steps[0][1:]), steps[1:])
	case kind == reflect.Interface:
		if !v.IsNil() && steps[0] == ".(*"+v.Elem().Type().Elem().Name()+")" {
			o.trace(v.Elem(), twin.Elem(), steps[1:])
		}
	case kind == reflect.Map:
		for _, key := range v.MapKeys() {
			o.trace(v.MapIndex(key), twin.MapIndex(key), steps[1:])
		}
	default:
		for i := range min(v.Len(), twin.Len()) {
			o.trace(v.Index(i), twin.Index(i), steps[1:])
		}
	}
}

// compare takes the original's struct, and what the copy has in the field.
func (o *omission) compare(owner, got reflect.Value) {
	has, all := numbers(got), numbers(owner)
	named := numbers(owner.FieldByName(o.named))
	o.isTestable = o.isTestable || len(named) > 0
	for number := range has {
		o.hasOfNamed = o.hasOfNamed || named[number]
		o.isStray = o.isStray || !all[number]
	}
	for i := range owner.NumField() {
		if other := owner.Field(i); owner.Type().Field(i).Name != o.field && other.Type() == got.Type() {
			o.isCopy = o.isCopy || len(has) > 0 && maps.Equal(has, numbers(other))
		}
	}
}

func numbers(v reflect.Value) map[int64]bool {
	found := map[int64]bool{}
	walk(v, reflect.Value{}, "", func(v, _ reflect.Value, _ string) bool {
		if v.Kind() == reflect.Int && v.Int() != 0 {
			found[v.Int()] = true
		}
		return true
	})
	return found
}

// A call that panics makes no copy.
func callClone(original reflect.Value) (copied reflect.Value) {
	defer func() { recover() }()
	return original.MethodByName("Clone").Call(nil)[0]
}

// readReport returns each type's faults, in observe's form, and its omitted fields.
func readReport() (map[string][]string, map[string][]*omission) {
	line := regexp.MustCompile(`: (\w+)\.Clone: \w+(\S*) is (\w+)(?:: it's filled from (\w+) instead)?`)
	step := regexp.MustCompile(`\.\w+|\[\w*\]|\.\(.*?\)`)
	lastField := regexp.MustCompile(`(.*)\.(\w+)`)
	notField := regexp.MustCompile(`\[\w*\]|\.\(.*?\)`)
	report, omissions := map[string][]string{}, map[string][]*omission{}
	for lines := bufio.NewScanner(os.Stdin); lines.Scan(); {
		if parts := line.FindStringSubmatch(lines.Text()); parts != nil {
			report[parts[1]] = append(report[parts[1]], parts[3]+" "+notField.ReplaceAllString(parts[2], ""))
			if path := lastField.FindStringSubmatch(parts[2]); path != nil && parts[3] == "omitted" {
				omitted := omission{line: lines.Text(), owner: step.FindAllString(path[1], -1), field: path[2], named: parts[4]}
				omissions[parts[1]] = append(omissions[parts[1]], &omitted)
			}
		}
	}
	return report, omissions
}

// covers says whether a reported fault accounts for a real one. A recursive type's field is reported
// at just one of its paths, so it goes by the last field's name, and each name is used once.
func covers(reported, real string) bool {
	verdict, path, _ := strings.Cut(reported, " ")
	realVerdict, realPath, _ := strings.Cut(real, " ")
	lastField := path[max(strings.LastIndex(path, "."), 0):]
	return strings.Contains(realPath+".", lastField+".") && (verdict != "omitted" || realVerdict == "omitted")
}

// isAtOrBelow compares the paths of two faults.
func isAtOrBelow(inner, outer string) bool {
	_, innerPath, _ := strings.Cut(inner, " ")
	_, outerPath, _ := strings.Cut(outer, " ")
	return strings.HasPrefix(innerPath+".", outerPath+".")
}

// isRecursive takes the types that `t` was reached through.
func isRecursive(t reflect.Type, outer ...reflect.Type) bool {
	switch {
	case t.Kind() == reflect.Interface || slices.Contains(outer, t):
		return true
	case t.Kind() == reflect.Struct:
		return slices.ContainsFunc(reflect.VisibleFields(t), func(field reflect.StructField) bool {
			return isRecursive(field.Type, append(outer, t)...)
		})
	}
	return t.Kind() != reflect.Int && isRecursive(t.Elem(), outer...)
}

func main() {
	isExact := os.Args[1] != "safe"
	report, omissions := readReport()
	mistakes, faulty := 0, 0
	for _, subject := range subjects {
		t := reflect.TypeOf(subject)
		name, faults := t.Elem().Name(), map[string]bool{}
		for sample = range samples[os.Args[1]] { // The generated methods may branch on this.
			original := reflect.New(t.Elem())
			fill(original.Elem(), 12)
			copied := callClone(original)
			observe(original, copied, isExact, faults)
			if isExact {
				for _, omitted := range omissions[name] {
					omitted.trace(original, copied, omitted.owner)
				}
			}
		}
		for _, omitted := range omissions[name] {
			if omitted.isTestable && !omitted.isStray && !omitted.hasOfNamed {
				fmt.Printf("never filled from that field: %s\n", omitted.line)
				mistakes++
			}
			if omitted.named == "" && omitted.isCopy {
				fmt.Printf("filled from a field beside it: %s\n", omitted.line)
				mistakes++
			}
		}
		accounts := covers
		confirms := func(reported, real string) bool { return reported[0] == real[0] && covers(reported, real) }
		if os.Args[1] == "placed" {
			// A list that's built from another has the wrong length, but it's reported by its items' fields.
			recurs := isRecursive(t)
			accounts = func(reported, real string) bool {
				return recurs || isAtOrBelow(real, reported) || isAtOrBelow(reported, real)
			}
			confirms = accounts
		}
		unseen := slices.Clone(report[name])
		for fault := range faults {
			if !slices.ContainsFunc(report[name], func(reported string) bool { return accounts(reported, fault) }) {
				fmt.Printf("%s: missed: %s\n", name, fault)
				mistakes++
			}
			unseen = slices.DeleteFunc(unseen, func(reported string) bool { return confirms(reported, fault) })
		}
		if isExact && len(unseen) > 0 {
			fmt.Printf("%s: reported, but not seen: %q\n", name, unseen)
			mistakes++
		}
		if len(faults) > 0 {
			faulty++
		}
	}

	fmt.Printf("%d of %d methods are faulty, and there are %d disagreements\n", faulty, len(subjects), mistakes)
	if mistakes > 0 || faulty == 0 || faulty == len(subjects) {
		os.Exit(1)
	}
}
