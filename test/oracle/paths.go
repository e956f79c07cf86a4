//go:build ignore

package main

import (
	"reflect"
	"regexp"
	"slices"
	"strings"
)

// A path leads from a subject to the values of one type inside it, at any index. There's one object
// for each, so they're compared as pointers.
type path struct {
	outer *path
	inner []*path
	t     reflect.Type
	text  string // as snapcheck writes it
	step  string // the last part of that, which is empty for what a pointer points to
	field *path  // the path as far as its last field, or the subject's if it has none

	// The declared fields on the way, without the earlier ones that can lead back to their own struct.
	// The paths that have the same ones share a line of the report.
	declared string

	isMarked bool // It's at or inside a marked field, which the generators also give a tag.
}

func subjectPath(t reflect.Type) *path {
	p := &path{t: t}
	p.field = p
	return p
}

// parts returns the paths that are one step longer.
func (p *path) parts() []*path {
	if p.inner != nil {
		return p.inner
	}
	add := func(step string, t reflect.Type) *path {
		next := &path{outer: p, t: t, text: p.text + step, step: step, field: p.field, declared: p.declared, isMarked: p.isMarked}
		p.inner = append(p.inner, next)
		return next
	}
	for i, t := range partTypes(p.t) {
		switch p.t.Kind() {
		case reflect.Struct:
			next := add("."+p.t.Field(i).Name, t)
			next.isMarked = p.isMarked || p.t.Field(i).Tag == "marked"
			if owner := p.field.outer; owner != nil && mayHold(p.field.t, owner.t) {
				next.declared = p.declared[:strings.LastIndex(p.declared, " ")]
			}
			next.field, next.declared = next, next.declared+" "+p.t.Name()+next.step
		case reflect.Interface:
			add(".(*"+t.Elem().Name()+")", t)
		case reflect.Pointer:
			add("", t)
		default:
			add("[]", t)
		}
	}
	return p.inner
}

var writtenStep = regexp.MustCompile(`\.\w+|\[\]|\.\(\*\w+\)`)

// follow reads a path from the report. A map's keys go with its items.
func (p *path) follow(text string) *path {
	for _, step := range writtenStep.FindAllString(strings.ReplaceAll(text, "[key]", "[]"), -1) {
		for p.t.Kind() == reflect.Pointer {
			p = p.parts()[0]
		}
		p = p.parts()[slices.IndexFunc(p.parts(), func(next *path) bool { return next.step == step })]
	}
	return p
}

func (p *path) isWithin(outer *path) bool {
	return p != nil && (p == outer || p.outer.isWithin(outer))
}

// mayBeShared says whether a path leads to an unchanging value, into one or to a pointer to one.
func (p *path) mayBeShared() bool {
	if p.t.Kind() == reflect.Pointer {
		p = p.parts()[0]
	}
	for p != nil && !slices.Contains(unchanging, p.t.Name()) {
		p = p.outer
	}
	return p != nil
}

// isByValue says whether the last step stays in the same memory.
func (p *path) isByValue() bool {
	return p.outer != nil && (p.outer.t.Kind() == reflect.Struct || p.outer.t.Kind() == reflect.Array)
}

var knownParts = map[reflect.Type][]reflect.Type{}

func partTypes(outer reflect.Type) (parts []reflect.Type) {
	if known := knownParts[outer]; known != nil {
		return known
	}
	switch outer.Kind() {
	case reflect.Struct:
		for i := range outer.NumField() {
			parts = append(parts, outer.Field(i).Type)
		}
	case reflect.Interface:
		for _, subject := range subjects {
			if reflect.TypeOf(subject).Implements(outer) {
				parts = append(parts, reflect.TypeOf(subject))
			}
		}
	case reflect.Pointer, reflect.Slice, reflect.Array, reflect.Map:
		parts = append(parts, outer.Elem())
	}
	knownParts[outer] = parts
	return parts
}

func mayHold(outer, wanted reflect.Type) bool {
	found := []reflect.Type{outer}
	for at := 0; at < len(found); at++ {
		for _, part := range partTypes(found[at]) {
			if !slices.Contains(found, part) {
				found = append(found, part)
			}
		}
	}
	return slices.Contains(found, wanted)
}

// walk visits a value and what's in it, beside the value that's at the same path in `twin`, if any.
// It doesn't look inside where visit returns false.
func walk(v, twin reflect.Value, at *path, visit func(v, twin reflect.Value, at *path) bool) {
	if !v.IsValid() || !visit(v, twin, at) {
		return
	}
	inner := func(next *path, part func(reflect.Value) reflect.Value) {
		var twinPart reflect.Value
		if twin.IsValid() {
			twinPart = part(twin)
		}
		walk(part(v), twinPart, next, visit)
	}
	switch v.Kind() {
	case reflect.Pointer:
		inner(at.parts()[0], reflect.Value.Elem)
	case reflect.Interface:
		for _, next := range at.parts() {
			if !v.IsNil() && v.Elem().Type() == next.t {
				inner(next, reflect.Value.Elem)
			}
		}
	case reflect.Struct:
		for i, next := range at.parts() {
			inner(next, func(of reflect.Value) reflect.Value { return of.Field(i) })
		}
	case reflect.Slice, reflect.Array:
		for i := 0; i < v.Len() && (!twin.IsValid() || i < twin.Len()); i++ {
			inner(at.parts()[0], func(of reflect.Value) reflect.Value { return of.Index(i) })
		}
	case reflect.Map:
		for _, key := range v.MapKeys() {
			inner(at.parts()[0], func(of reflect.Value) reflect.Value { return of.MapIndex(key) })
		}
	}
}

// visitAll walks one value, which may have a cycle through pointers of the type that it starts with.
func visitAll(v reflect.Value, start *path, visit func(v reflect.Value, at *path) bool) {
	entered := map[*path]uintptr{}
	walk(v, reflect.Value{}, start, func(v, _ reflect.Value, at *path) bool {
		enters := visit(v, at)
		if enters && at.t == start.t && v.Kind() == reflect.Pointer {
			entered[at] = v.Pointer()
			for outer := at.outer; outer != nil && enters; outer = outer.outer {
				enters = outer.t != start.t || entered[outer] != v.Pointer()
			}
		}
		return enters
	})
}
