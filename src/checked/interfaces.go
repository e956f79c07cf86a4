package checked

import (
	"go/ast"
	"go/token"
	"go/types"
	"maps"
	"slices"
)

// Implementers returns the package's types that an interface may hold. It's open if it may hold
// others too: it has no methods, nothing here has them, or a generic type does.
func (p *Package) Implementers(t types.Type) (implementers []types.Type, isOpen bool) {
	wanted, isKnown := t.Underlying().(*types.Interface)
	if !isKnown || wanted.NumMethods() == 0 {
		return nil, true
	}
	if p.concrete == nil {
		p.findConcreteTypes()
	}

	for _, each := range p.concrete {
		pointer := types.NewPointer(each)
		if named, isNamed := each.(*types.Named); isNamed && named.TypeParams().Len() > 0 {
			isOpen = isOpen || p.hasMethodNames(pointer, wanted)
		} else if implements(each, wanted) {
			implementers = append(implementers, each)
			if p.pointedTo[p.Name(each)] {
				implementers = append(implementers, pointer)
			}
		} else if implements(pointer, wanted) {
			implementers = append(implementers, pointer)
		}
	}
	return implementers, isOpen || len(implementers) == 0
}

// types.Implements would say that a pointer to an opaque type implements anything.
func implements(t types.Type, wanted *types.Interface) bool {
	missing, _ := types.MissingMethod(t, wanted, true)
	return missing == nil
}

func (p *Package) hasMethodNames(t types.Type, wanted *types.Interface) bool {
	for i := range wanted.NumMethods() {
		if found, _, _ := types.LookupFieldOrMethod(t, true, p.Root, wanted.Method(i).Name()); found == nil {
			return false
		}
	}
	return true
}

// findConcreteTypes lists the types that may have methods, in the order of the source. A pointer has
// its target's methods too, but it's only counted if the package has such a pointer somewhere.
func (p *Package) findConcreteTypes() {
	found := map[token.Pos]types.Type{}
	named := map[types.Type]bool{}
	for _, object := range p.Defs {
		if name, isType := object.(*types.TypeName); isType && name.Pkg() == p.Root && !name.IsAlias() && !types.IsInterface(name.Type()) {
			found[name.Pos()] = name.Type()
			named[name.Type().Underlying()] = true
		}
	}

	p.pointedTo = map[string]bool{}
	for e, known := range p.Types {
		if pointer, isPointer := types.Unalias(known.Type).(*types.Pointer); isPointer {
			p.pointedTo[p.Name(types.Unalias(pointer.Elem()))] = true
		}
		// A struct with no name has the methods of what it embeds.
		if _, isStruct := e.(*ast.StructType); isStruct && !named[known.Type] {
			found[e.Pos()] = known.Type
		}
	}

	p.concrete = []types.Type{}
	for _, at := range slices.Sorted(maps.Keys(found)) {
		p.concrete = append(p.concrete, found[at])
	}
}

// Subject returns the x of `switch x.(type)` or `switch v := x.(type)`.
func Subject(s *ast.TypeSwitchStmt) ast.Expr {
	if assignment, isAssignment := s.Assign.(*ast.AssignStmt); isAssignment {
		return ast.Unparen(assignment.Rhs[0]).(*ast.TypeAssertExpr).X
	}
	return ast.Unparen(s.Assign.(*ast.ExprStmt).X).(*ast.TypeAssertExpr).X
}
