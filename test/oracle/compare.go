//go:build ignore

// Runs each subject's Clone on random values, sees what it really shares or loses, and compares that
// with snapcheck's report, which is on standard input. It's built with a generated package.
//
// With "exact" or "placed", the two have to agree on the faults' full paths and verdicts, and an omitted
// field's reason has to agree with where its numbers really came from. With "safe", the real faults
// have to be in the report, which may have others too.
package main

import (
	"bufio"
	"fmt"
	"maps"
	"math/rand"
	"os"
	"reflect"
	"regexp"
	"slices"
	"strconv"
	"strings"
)

var mode = os.Args[1]

// Seeing every reported fault takes more calls than looking for one that was missed.
var samples = map[string]int{"exact": 2000, "placed": 1000, "safe": 150}

// A fault that's reported deep inside a type may need more calls, on values that are made to reach it.
const aimedSamples, aimedDepth = 5000, 6

var random = rand.New(rand.NewSource(1))

// The methods' own constants are no larger than this, so they aren't taken for the original's numbers.
const maxConstant = 100

// No two of an original's numbers are the same. Each string spells one, so it's traced in the same way.
func newNumber() int64  { return maxConstant + 1 + random.Int63n(1<<60) }
func newString() string { return strconv.FormatInt(newNumber(), 32) }

// number returns 0 for a zero, an empty string or a value of another kind.
func number(v reflect.Value) (n int64) {
	switch v.Kind() {
	case reflect.Int:
		n = v.Int()
	case reflect.String:
		n, _ = strconv.ParseInt(v.String(), 32, 64)
	}
	return n
}

// Some types have dozens of maps in each node, so a value stops growing when it has this many parts.
const maxParts = 1000

var room int

// fill gives a value random contents. Each pointer, slice or map on the way uses up some depth, and
// to keep it small, only one of a value's parts gets all that's left. If there's an `aim`, the value
// is sure to have something at that path.
func fill(v reflect.Value, at, aim *path, depth int) {
	room--
	isNil, least := depth <= 0 || room <= 0 || random.Intn(8) == 0, 0
	if aim.isWithin(at) {
		isNil, least, depth = false, 1, aimedDepth
	} else {
		aim = nil
	}
	if at == aim {
		room = maxParts
	}
	lucky, parts := random.Intn(6), at.parts()
	share := func(part, parts int) int {
		if part == lucky%parts {
			return depth
		}
		return min(depth, 2)
	}
	switch t := v.Type(); {
	case t.Kind() == reflect.Int:
		v.SetInt(newNumber())
	case t.Kind() == reflect.String:
		v.SetString(newString())
	case t.Kind() == reflect.Struct:
		for i, field := range parts {
			fill(v.Field(i), field, aim, share(i, len(parts)))
		}
	case t.Kind() == reflect.Array:
		for i := range t.Len() {
			fill(v.Index(i), parts[0], aim, share(i, t.Len()))
		}
	case isNil:
	case t.Kind() == reflect.Pointer:
		v.Set(reflect.New(t.Elem()))
		fill(v.Elem(), parts[0], aim, depth-1)
	case t.Kind() == reflect.Slice:
		length := max(least, random.Intn(4))
		v.Set(reflect.MakeSlice(t, length, length+random.Intn(2)))
		for i := range length {
			fill(v.Index(i), parts[0], aim, share(i, length)-1)
			aim = nil
		}
	case t.Kind() == reflect.Map:
		v.Set(reflect.MakeMap(t))
		size := max(least, random.Intn(3))
		for i := range size {
			item := reflect.New(t.Elem()).Elem()
			fill(item, parts[0], aim, share(i, size)-1)
			v.SetMapIndex(reflect.ValueOf(newString()), item)
			aim = nil
		}
	case t.Kind() == reflect.Interface:
		held := parts[random.Intn(len(parts))]
		if aimed := slices.IndexFunc(parts, aim.isWithin); aimed >= 0 {
			held = parts[aimed]
		}
		v.Set(reflect.New(held.t.Elem()))
		fill(v.Elem().Elem(), held.parts()[0], aim, depth-1)
	}
}

// memory returns the addresses that can be written through a pointer, a slice or a map.
func memory(v reflect.Value) (addresses []uintptr) {
	switch kind := v.Kind(); {
	case kind != reflect.Pointer && kind != reflect.Slice && kind != reflect.Map || v.IsNil():
	case kind == reflect.Slice:
		for i := range v.Cap() {
			addresses = append(addresses, v.Pointer()+uintptr(i)*v.Type().Elem().Size())
		}
	default:
		addresses = append(addresses, v.Pointer())
	}
	return addresses
}

// A fault is what a call was seen to do wrong at a path.
type fault struct {
	kind string
	at   *path
}

const (
	shared    = "shared"    // The copy has memory of the original's.
	lost      = "lost"      // It lacks a number that the original has there.
	misplaced = "misplaced" // It has a number from another path.
	reshaped  = "reshaped"  // Its length, keys or type differ, or just one of the two is nil.
)

// A marked field may lack anything, but it may not have the original's memory or another field's numbers.
func (real fault) isExcused() bool {
	return real.at.isMarked && (real.kind == lost || real.kind == reshaped)
}

func findSharing(original, copied reflect.Value, start *path, faults map[fault]bool) {
	owned := map[uintptr]bool{}
	visitAll(original, start, func(v reflect.Value, _ *path) bool {
		for _, address := range memory(v) {
			owned[address] = true
		}
		return true
	})
	visitAll(copied, start, func(v reflect.Value, at *path) bool {
		isShared := slices.ContainsFunc(memory(v), func(address uintptr) bool { return owned[address] })
		if isShared && !at.mayBeShared() {
			faults[fault{shared, at}] = true
		}
		return !isShared
	})
}

// findLosses is for a copy that needn't have the original's shape. Each number has to be at the same
// path as before, at any index. `homes` has the original's numbers from before the call.
func findLosses(original, copied reflect.Value, start *path, homes map[int64]*path, faults map[fault]bool) {
	// There's no telling what a method that changes the original meant to copy.
	if !copied.IsValid() || !maps.Equal(homes, numbers(original, start)) {
		return
	}
	var links []*path
	missing, reached := maps.Clone(homes), map[*path]reflect.Value{}
	isLink := func(pointer reflect.Value, at *path) bool {
		for outer := at.outer; outer != nil; outer = outer.outer {
			if outer.t == start.t && pointer.Pointer()-reached[outer].Pointer() < outer.t.Elem().Size() {
				return true
			}
		}
		return false
	}
	visitAll(copied, start, func(v reflect.Value, at *path) bool {
		reached[at] = v
		if v.Kind() == reflect.Pointer && isLink(v, at) {
			links = append(links, at) // It leads back into a struct that holds it, which is accepted.
			return false
		}
		ownNumbers(v, at, func(n int64, at *path) {
			if homes[n] == at {
				delete(missing, n)
			} else {
				faults[fault{misplaced, at}] = true
			}
		})
		return true
	})
	visitAll(original, start, func(v reflect.Value, _ *path) bool {
		if v.Kind() == reflect.Map {
			for key, item := range v.Seq2() {
				if item.Kind() == reflect.Pointer && item.IsNil() {
					delete(missing, number(key)) // A nil pointer may be dropped, and its key goes with it.
				}
			}
		}
		return true
	})
	for _, at := range missing {
		for !reached[at].IsValid() {
			at = at.outer
		}
		if !slices.ContainsFunc(links, at.isWithin) {
			faults[fault{lost, at}] = true
		}
	}
}

func findDifferences(original, copied reflect.Value, start *path, faults map[fault]bool) {
	isSame := true
	walk(original, copied, start, func(v, twin reflect.Value, at *path) bool {
		kind, differs := reshaped, false
		switch v.Kind() {
		case reflect.Int, reflect.String:
			kind, differs = lost, !v.Equal(twin)
		case reflect.Pointer, reflect.Interface:
			differs = v.IsNil() != twin.IsNil() || !v.IsNil() && v.Elem().Type() != twin.Elem().Type()
		case reflect.Slice:
			differs = v.Len() != twin.Len()
		case reflect.Map:
			isMissing := func(key reflect.Value) bool { return !twin.MapIndex(key).IsValid() }
			differs = v.Len() != twin.Len() || slices.ContainsFunc(v.MapKeys(), isMissing)
		}
		if differs {
			faults[fault{kind, at}], isSame = true, false
		}
		return !differs
	})
	if isSame {
		return
	}
	homes := numbers(original, start)
	visitAll(copied, start, func(v reflect.Value, at *path) bool {
		ownNumbers(v, at, func(n int64, at *path) {
			if homes[n] != at {
				faults[fault{misplaced, at}] = true
			}
		})
		return true
	})
}

// A finding is a line of the report.
type finding struct {
	line    string
	at      *path
	verdict string
	named   string // the field beside it that the reason says it's filled from, if any

	// What the calls showed of an omitted field.
	isCopy     bool // It was a copy of a field beside it.
	hasOfNamed bool // It had a number from the named one.
	isTestable bool // The named one had a number to give.
	isStray    bool // It had a number from outside the struct, which must itself be misplaced.
}

// trace goes through an original and its copy to the field, and sees where its numbers came from.
func (f *finding) trace(original, copied reflect.Value, start *path) {
	owner := f.at.field.outer
	walk(original, copied, start, func(v, twin reflect.Value, at *path) bool {
		if !twin.IsValid() || v.Type() != twin.Type() {
			return false
		}
		if at == owner {
			f.compare(v, twin, owner)
		}
		return at != owner && owner.isWithin(at)
	})
}

// compare takes the struct that has the field, in the original and in the copy.
func (f *finding) compare(owner, twin reflect.Value, at *path) {
	field := f.at.field
	has, all := numbers(twin.FieldByName(field.step[1:]), field), numbers(owner, at)
	var named map[int64]*path
	if other := owner.FieldByName(f.named); other.IsValid() {
		named = numbers(other, at.follow("."+f.named))
	}
	f.isTestable = f.isTestable || len(named) > 0
	for n := range has {
		f.hasOfNamed = f.hasOfNamed || named[n] != nil
		f.isStray = f.isStray || all[n] == nil
	}
	for i, other := range at.parts() {
		if other != field && other.t == field.t && len(has) > 0 {
			isAnywhere := func(_, _ *path) bool { return true }
			f.isCopy = f.isCopy || maps.EqualFunc(has, numbers(owner.Field(i), other), isAnywhere)
		}
	}
}

// ownNumbers visits the number that a value is, or a map's keys, which go by the path of its items.
func ownNumbers(v reflect.Value, at *path, visit func(n int64, at *path)) {
	if v.Kind() == reflect.Map {
		for _, key := range v.MapKeys() {
			ownNumbers(key, at.parts()[0], visit)
		}
	} else if n := number(v); n > maxConstant {
		visit(n, at)
	}
}

// numbers returns the path of each number in a value.
func numbers(v reflect.Value, start *path) map[int64]*path {
	found := map[int64]*path{}
	visitAll(v, start, func(v reflect.Value, at *path) bool {
		ownNumbers(v, at, func(n int64, at *path) { found[n] = at })
		return true
	})
	return found
}

// A call that panics makes no copy.
func callClone(original reflect.Value) (copied reflect.Value) {
	defer func() { recover() }()
	return original.MethodByName("Clone").Call(nil)[0]
}

// readReport returns each subject's findings, by its name.
func readReport(starts map[string]*path) map[string][]*finding {
	line := regexp.MustCompile(`: (\w+)\.Clone: \w+(\S*) is (\w+)(?:: it's filled from (\w+) instead)?`)
	report := map[string][]*finding{}
	for lines := bufio.NewScanner(os.Stdin); lines.Scan(); {
		if parts := line.FindStringSubmatch(lines.Text()); parts != nil {
			found := finding{line: lines.Text(), at: starts[parts[1]].follow(parts[2]), verdict: parts[3], named: parts[4]}
			report[parts[1]] = append(report[parts[1]], &found)
		}
	}
	return report
}

// covers says whether a finding accounts for a real fault. It has to be about the same field, or one
// that the fault is inside.
func (f *finding) covers(real fault) bool {
	if real.kind == shared && (f.verdict == "omitted" || mode != "safe" && f.verdict != "shared") {
		return false
	}

	// If a helper returns the original's node, linking that to the copy shares the whole copy. Only the
	// node is reported, which is one of README.md's limits.
	if real.kind == shared && real.at.outer == nil && f.verdict == "shared" && f.at.t == real.at.t {
		return f.at == real.at || strings.Contains(f.line, " (in ")
	}

	// What's behind a pointer, a list or a map needs a line of its own, unless that's unknown or
	// another field's. A field has just one line, so one that's shared may be either of those too.
	mayBeBoth := mode == "safe" || mode == "placed" && real.kind != shared
	hidesInside := f.verdict == "unknown" || f.named != "" || f.verdict == "shared" && mayBeBoth
	for at, isBehind := real.at.field, false; at != nil; at = at.outer {
		// A reason isn't about the same declared field at other paths, where it may be another field's.
		isElsewhere := mode == "safe" && at.field != f.at.field
		if at.declared == f.at.declared && (!isBehind || hidesInside || isElsewhere) {
			return true
		}
		isBehind = isBehind || !at.isByValue()
	}
	return false
}

// isShownBy says whether a real fault is at the very path of a finding, or inside it.
func (f *finding) isShownBy(real fault) bool {
	switch {
	case f.verdict == "shared":
		at := real.at
		if at.outer != nil && at.outer.t.Kind() == reflect.Interface {
			at = at.outer // An interface is shared if the pointer in it is.
		}
		return real.kind == shared && at.text == f.at.text
	case real.kind == reshaped && f.at.isWithin(real.at):
		// A container that lacks items, or is built from another, is reported by what's inside it.
		return real.at.field == f.at.field || f.verdict == "unknown"
	}
	return real.kind != shared && real.at.isWithin(f.at)
}

// observe calls a subject's method many times, and returns the faults that it sees.
func observe(start *path, findings []*finding) []fault {
	faults := map[fault]bool{}
	call := func(aim *path) {
		sample++ // The generated methods may branch on this.
		original := reflect.New(start.t.Elem())
		room = maxParts
		fill(original.Elem(), start.parts()[0], aim, 12)
		var homes map[int64]*path
		if mode == "safe" {
			homes = numbers(original, start)
		}
		copied := callClone(original)
		findSharing(original, copied, start, faults)
		if mode == "safe" {
			findLosses(original, copied, start, homes, faults)
			return
		}
		findDifferences(original, copied, start, faults)
		for _, f := range findings {
			if f.verdict == "omitted" {
				f.trace(original, copied, start)
			}
		}
	}
	seen := func() []fault { return slices.DeleteFunc(slices.Collect(maps.Keys(faults)), fault.isExcused) }

	for range samples[mode] {
		call(nil)
	}
	for _, f := range findings {
		for n := 0; n < aimedSamples && mode != "safe" && !slices.ContainsFunc(seen(), f.isShownBy); n++ {
			call(f.at.field.outer)
		}
	}

	// The misplaced numbers that account for a wrong shape may be as hard to reach.
	for range aimedSamples {
		all := seen()
		odd := slices.IndexFunc(all, func(real fault) bool { return real.kind == reshaped && !real.isReported(findings, all) })
		if odd < 0 {
			break
		}
		call(all[odd].at.field.outer)
	}
	return seen()
}

// isReported takes all the faults that were seen. What's built from another field has that one's shape,
// and it's enough that the misplaced numbers in it have to be reported.
func (real fault) isReported(findings []*finding, faults []fault) bool {
	return slices.ContainsFunc(findings, func(f *finding) bool { return f.covers(real) }) ||
		real.kind == reshaped && slices.ContainsFunc(faults, func(inner fault) bool {
			return inner.kind == misplaced && inner.at.isWithin(real.at)
		})
}

// disagreements compares one method's findings with what its calls did.
func disagreements(findings []*finding, faults []fault) (found []string) {
	for _, real := range faults {
		if !real.isReported(findings, faults) {
			found = append(found, "missed: "+real.kind+" "+real.at.text)
		}
	}
	for _, f := range findings {
		if mode != "safe" && !slices.ContainsFunc(faults, f.isShownBy) {
			found = append(found, "reported, but not seen: "+f.line)
		}
		if f.isTestable && !f.isStray && !f.hasOfNamed {
			found = append(found, "never filled from that field: "+f.line)
		}
		if f.named == "" && f.isCopy {
			found = append(found, "filled from a field beside it: "+f.line)
		}
	}
	slices.SortFunc(found, func(a, b string) int { return len(a) - len(b) })
	return found
}

func main() {
	starts := map[string]*path{}
	for _, subject := range subjects {
		t := reflect.TypeOf(subject)
		starts[t.Elem().Name()] = subjectPath(t)
	}
	report := readReport(starts)
	mistakes, faulty := 0, 0
	for _, subject := range subjects {
		name := reflect.TypeOf(subject).Elem().Name()
		faults := observe(starts[name], report[name])
		found := disagreements(report[name], faults)
		for _, text := range found[:min(len(found), 3)] {
			fmt.Printf("%s: %s\n", name, text)
		}
		mistakes += len(found)
		if len(faults) > 0 {
			faulty++
		}
	}

	fmt.Printf("%d of %d methods are faulty, and there are %d disagreements\n", faulty, len(subjects), mistakes)
	if mistakes > 0 || faulty == 0 || faulty == len(subjects) {
		os.Exit(1)
	}
}
