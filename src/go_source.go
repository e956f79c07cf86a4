// The Go side of go_source.stet. It has to be one file, as stet builds no other with its types.
package main

import (
	"go/token"
	"go/types"
	"slices"
	"strings"

	"snapcheck/src/checked"
)

func Load(files []SourceFile, methodNames []string) (Package, error) {
	var sources []checked.File
	for _, file := range files {
		sources = append(sources, checked.File(file))
	}
	source, problems := checked.Load(sources)
	if source == nil {
		for i, problem := range problems {
			problems[i] = strings.ToValidUTF8(problem, "\uFFFD")
		}
		return Package{}, InvalidPackage{problems}
	}

	d := &describer{source: source, typeIDs: map[types.Type]Int{}, typesByName: map[string][]types.Type{}}
	for _, declaration := range source.Functions {
		isWanted := func(name string) bool { return strings.EqualFold(name, declaration.Name.Name) }
		if declaration.Recv != nil && slices.ContainsFunc(methodNames, isWanted) {
			d.addMethod(source.Defs[declaration.Name].(*types.Func))
		}
	}
	return d.out, nil
}

// A describer builds the Package, adding each thing when it's first needed.
type describer struct {
	source      *checked.Package
	out         Package
	typeIDs     map[types.Type]Int
	typesByName map[string][]types.Type
}

func (d *describer) position(at token.Pos) Position {
	position := d.source.Positions.PositionFor(at, false)
	return Position{position.Filename, position.Line}
}

func (d *describer) addMethod(method *types.Func) {
	described := Method{Owner: checked.Owner(method).Obj().Name(), Name: method.Name(), Position: d.position(method.Pos())}
	if checked.ReturnsOwnType(method) {
		described.Result = _ptr(d.typeID(method.Signature().Results().At(0).Type()))
	}
	d.out.Methods = append(d.out.Methods, described)
}

// ---- Types

func (d *describer) typeID(t types.Type) Int {
	t = types.Unalias(t)
	if id, isKnown := d.typeIDs[t]; isKnown {
		return id
	}
	name := d.source.Name(t)
	for _, other := range d.typesByName[name] {
		if types.Identical(t, other) {
			d.typeIDs[t] = d.typeIDs[other]
			return d.typeIDs[t]
		}
	}

	// The type gets its id before its parts do, since they may lead back to it.
	id := len(d.out.Types)
	d.typeIDs[t] = id
	d.typesByName[name] = append(d.typesByName[name], t)
	d.out.Types = append(d.out.Types, Type{Name: name, IsImmutable: d.source.IsImmutable(t)})
	shape := d.shape(t)
	d.out.Types[id].Shape = shape
	return id
}

func (d *describer) shape(t types.Type) Shape {
	if _, isParameter := t.(*types.TypeParam); isParameter {
		return ShapeParameter{}
	}
	switch t := t.Underlying().(type) {
	case *types.Basic:
		return ShapeScalar{}
	case *types.Struct:
		var fields []Field
		for i := range t.NumFields() {
			if field := t.Field(i); field.Name() != "_" {
				fields = append(fields, Field{field.Name(), d.typeID(field.Type())})
			}
		}
		return ShapeRecord{fields}
	case *types.Pointer:
		return ShapePointer{d.typeID(t.Elem())}
	case *types.Slice:
		return ShapeSlice{d.typeID(t.Elem())}
	case *types.Array:
		return ShapeArray{d.typeID(t.Elem()), Int(t.Len())}
	case *types.Map:
		return ShapeMap{d.typeID(t.Key()), d.typeID(t.Elem())}
	case *types.Chan:
		return ShapeChannel{}
	case *types.Signature:
		return ShapeFunction{}
	case *types.Interface:
		return ShapeInterface{}
	}
	panic("no value has the type " + t.String())
}
