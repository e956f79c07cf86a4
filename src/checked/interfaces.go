package checked

import (
	"go/ast"
	"go/token"
	"go/types"
	"maps"
	"slices"
	"strings"
)

// Implementers returns the package's types that an interface may hold. It's open if it may hold
// others too: it has no methods, nothing here has them, a generic type does, or an imported one may.
func (p *Package) Implementers(t types.Type) (implementers []types.Type, isOpen bool) {
	wanted, isKnown := t.Underlying().(*types.Interface)
	if !isKnown || wanted.NumMethods() == 0 {
		return nil, true
	}
	if p.concrete == nil {
		p.findConcreteTypes()
	}

	for _, each := range p.concrete {
		pointer := types.NewPointer(each)
		if named, isNamed := each.(*types.Named); isNamed && named.TypeParams().Len() > 0 {
			isOpen = isOpen || p.hasMethodNames(pointer, wanted)
		} else if implements(each, wanted) {
			implementers = append(implementers, each)
			if p.pointedTo[p.Name(each)] {
				implementers = append(implementers, pointer)
			}
		} else if implements(pointer, wanted) {
			implementers = append(implementers, pointer)
		} else {
			isOpen = isOpen || p.mayInherit(each, wanted)
		}
	}
	return implementers, isOpen || len(implementers) == 0 || p.holdsImported[methodNames(wanted)]
}

// HasUnreadMethods says whether a type is or embeds an imported one, other than a lock.
func (p *Package) HasUnreadMethods(t types.Type) bool {
	return p.HasImports && slices.ContainsFunc(p.UnreadParts(t), func(part Part) bool {
		return !IsLock(part.Type) && !IsParameter(part.Type)
	})
}

// mayInherit says whether a type may get the methods that it lacks from an imported one that it embeds.
func (p *Package) mayInherit(t types.Type, wanted *types.Interface) bool {
	if IsOpaque(t) || !p.HasUnreadMethods(t) {
		return false
	}
	isOwn := func(t types.Type) bool {
		named, isNamed := t.(*types.Named)
		return isNamed && named.Obj().Pkg() == p.Root
	}
	for i := range wanted.NumMethods() {
		method := wanted.Method(i)
		found, _, _ := types.LookupFieldOrMethod(t, true, p.Root, method.Name())
		if found == nil && (!method.Exported() || mentions(method.Type(), isOwn)) {
			return false
		}
	}
	return true
}

// These stand for an interface, whatever its type arguments are.
func methodNames(t *types.Interface) (names string) {
	for i := range t.NumMethods() {
		names += t.Method(i).Name() + " "
	}
	return names
}

// findImportedHoldings finds the interfaces that any of the code puts an imported value in, even by
// way of another interface, or lets imported code set.
func (p *Package) findImportedHoldings(trees []*ast.File) {
	var reached []*types.Interface
	onward := map[string][]*types.Interface{}
	for _, tree := range trees {
		p.eachFlow(tree, nil, func(_ ast.Expr, from, to types.Type) {
			target, isToInterface := to.Underlying().(*types.Interface)
			switch source, _ := WithoutPointer(from).Underlying().(*types.Interface); {
			case isToInterface && types.IsInterface(from):
				onward[methodNames(source)] = append(onward[methodNames(source)], target)
			case isToInterface && (MayBeInterface(WithoutPointer(from)) || isImported(WithoutPointer(from))),
				isToInterface && from != types.Typ[types.UntypedNil] && !implements(from, target):
				reached = append(reached, target)
			case IsOpaque(to) && source != nil && !types.IsInterface(from):
				reached = append(reached, source)
			}
		})
	}

	p.holdsImported = map[string]bool{}
	for i := 0; i < len(reached); i++ {
		names := methodNames(reached[i])
		isSealed := slices.ContainsFunc(strings.Fields(names), func(name string) bool { return !token.IsExported(name) })
		if !isSealed && !p.holdsImported[names] {
			p.holdsImported[names] = true
			reached = append(reached, onward[names]...)
		}
	}
}

// types.Implements would say that a pointer to an opaque type implements anything.
func implements(t types.Type, wanted *types.Interface) bool {
	missing, _ := types.MissingMethod(t, wanted, true)
	return missing == nil
}

func (p *Package) hasMethodNames(t types.Type, wanted *types.Interface) bool {
	for i := range wanted.NumMethods() {
		if found, _, _ := types.LookupFieldOrMethod(t, true, p.Root, wanted.Method(i).Name()); found == nil {
			return false
		}
	}
	return true
}

// findConcreteTypes lists the types that may have methods, in the order of the source. A pointer has
// its target's methods too, but it's only counted if the package has such a pointer somewhere.
func (p *Package) findConcreteTypes() {
	found := map[token.Pos]types.Type{}
	named := map[types.Type]bool{}
	for _, object := range p.Defs {
		if name, isType := object.(*types.TypeName); isType && name.Pkg() == p.Root && !name.IsAlias() && !types.IsInterface(name.Type()) {
			found[name.Pos()] = name.Type()
			named[name.Type().Underlying()] = true
		}
	}

	p.pointedTo = map[string]bool{}
	for e, known := range p.Types {
		if pointer, isPointer := types.Unalias(known.Type).(*types.Pointer); isPointer {
			p.pointedTo[p.Name(types.Unalias(pointer.Elem()))] = true
		}
		// A struct with no name has the methods of what it embeds.
		if _, isStruct := e.(*ast.StructType); isStruct && !named[known.Type] {
			found[e.Pos()] = known.Type
		}
	}

	p.concrete = []types.Type{}
	for _, at := range slices.Sorted(maps.Keys(found)) {
		p.concrete = append(p.concrete, found[at])
	}
}

// Subject returns the x of `switch x.(type)` or `switch v := x.(type)`.
func Subject(s *ast.TypeSwitchStmt) ast.Expr {
	if assignment, isAssignment := s.Assign.(*ast.AssignStmt); isAssignment {
		return ast.Unparen(assignment.Rhs[0]).(*ast.TypeAssertExpr).X
	}
	return ast.Unparen(s.Assign.(*ast.ExprStmt).X).(*ast.TypeAssertExpr).X
}
