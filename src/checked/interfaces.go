package checked

import (
	"go/ast"
	"go/token"
	"go/types"
	"maps"
	"slices"
	"strings"
)

// Implementers returns the package's types that an interface may hold. It's open if it may hold
// others too: it has no methods, nothing here has them, a generic type does, or an imported one may.
func (p *Package) Implementers(t types.Type) (implementers []types.Type, isOpen bool) {
	wanted, isKnown := t.Underlying().(*types.Interface)
	if !isKnown || wanted.NumMethods() == 0 {
		return nil, true
	}
	if p.concrete == nil {
		p.findConcreteTypes()
	}

	for _, each := range p.concrete {
		pointer := types.NewPointer(each)
		if named, isNamed := each.(*types.Named); isNamed && named.TypeParams().Len() > 0 {
			isOpen = isOpen || p.hasMethodNames(pointer, wanted)
		} else if p.fits(each, wanted) {
			implementers = append(implementers, each)
			if p.pointedTo[p.Name(each)] {
				implementers = append(implementers, pointer)
			}
		} else if p.fits(pointer, wanted) {
			implementers = append(implementers, pointer)
		} else {
			isOpen = isOpen || p.mayInherit(each, wanted)
		}
	}
	return implementers, isOpen || len(implementers) == 0 || p.holdsImported[interfaceKey(t)]
}

// mayInherit says whether a type may get the methods that it lacks from an imported one that it embeds.
func (p *Package) mayInherit(t types.Type, wanted *types.Interface) bool {
	if IsOpaque(t) || !p.HasUnreadMethods(t) {
		return false
	}
	isOwn := func(t types.Type) bool {
		named, isNamed := t.(*types.Named)
		return isNamed && named.Obj().Pkg() == p.Root
	}
	for i := range wanted.NumMethods() {
		method := wanted.Method(i)
		found, _, _ := types.LookupFieldOrMethod(t, true, p.Root, method.Name())
		if found == nil && (!method.Exported() || mentions(method.Type(), isOwn)) {
			return false
		}
	}
	return true
}

// interfaceKey stands for an interface, whatever its type arguments are.
func interfaceKey(t types.Type) any {
	if named, isNamed := types.Unalias(t).(interface{ Obj() *types.TypeName }); isNamed {
		return named.Obj()
	}
	return strings.Join(methodNames(t), " ")
}

func methodNames(t types.Type) (names []string) {
	methods := t.Underlying().(*types.Interface)
	for i := range methods.NumMethods() {
		names = append(names, methods.Method(i).Name())
	}
	return names
}

// findImportedHoldings finds the interfaces that any of the code puts an imported value in, even by
// way of another interface, or lets imported code set.
func (p *Package) findImportedHoldings(trees []*ast.File) {
	var reached []types.Type
	onward := map[any][]types.Type{}
	note := func(_ ast.Expr, from, to types.Type) {
		target, isToInterface := to.Underlying().(*types.Interface)
		switch source := WithoutPointer(from); {
		case isToInterface && types.IsInterface(from):
			onward[interfaceKey(from)] = append(onward[interfaceKey(from)], to)
		case isToInterface && (MayBeInterface(source) || isImported(source)),
			isToInterface && from != types.Typ[types.UntypedNil] && !p.fits(from, target):
			reached = append(reached, to)
		case IsOpaque(to) && types.IsInterface(source) && !types.IsInterface(from):
			reached = append(reached, source)
		}
	}
	for _, tree := range trees {
		p.eachFlow(tree, nil, note)
	}

	// Values pass both ways between a type parameter and what it stands for.
	for name, instance := range p.Instances {
		generic := p.Uses[name].Type().(interface{ TypeParams() *types.TypeParamList })
		for i := range min(instance.TypeArgs.Len(), generic.TypeParams().Len()) {
			note(name, instance.TypeArgs.At(i), generic.TypeParams().At(i))
			note(name, generic.TypeParams().At(i), instance.TypeArgs.At(i))
		}
	}

	p.holdsImported = map[any]bool{}
	for i := 0; i < len(reached); i++ {
		key := interfaceKey(reached[i])
		isSealed := slices.ContainsFunc(methodNames(reached[i]), func(name string) bool { return !token.IsExported(name) })
		if !isSealed && !p.holdsImported[key] {
			p.holdsImported[key] = true
			reached = append(reached, onward[key]...)
		}
	}
}

func (p *Package) hasMethodNames(t types.Type, wanted *types.Interface) bool {
	for i := range wanted.NumMethods() {
		if found, _, _ := types.LookupFieldOrMethod(t, true, p.Root, wanted.Method(i).Name()); found == nil {
			return false
		}
	}
	return true
}

// findConcreteTypes lists the types that may have methods, in the order of the source. A pointer has
// its target's methods too, but it's only counted if the package has such a pointer somewhere.
func (p *Package) findConcreteTypes() {
	found := map[token.Pos]types.Type{}
	named := map[types.Type]bool{}
	for _, object := range p.Defs {
		if name, isType := object.(*types.TypeName); isType && name.Pkg() == p.Root && !name.IsAlias() && !types.IsInterface(name.Type()) {
			found[name.Pos()] = name.Type()
			named[name.Type().Underlying()] = true
		}
	}

	p.pointedTo = map[string]bool{}
	for e, known := range p.Types {
		if pointer, isPointer := types.Unalias(known.Type).(*types.Pointer); isPointer {
			p.pointedTo[p.Name(types.Unalias(pointer.Elem()))] = true
		}
		// A struct with no name has the methods of what it embeds.
		if _, isStruct := e.(*ast.StructType); isStruct && !named[known.Type] {
			found[e.Pos()] = known.Type
		}
	}

	p.concrete = []types.Type{}
	for _, at := range slices.Sorted(maps.Keys(found)) {
		p.concrete = append(p.concrete, found[at])
	}
}

// Subject returns the x of `switch x.(type)` or `switch v := x.(type)`.
func Subject(s *ast.TypeSwitchStmt) ast.Expr {
	if assignment, isAssignment := s.Assign.(*ast.AssignStmt); isAssignment {
		return ast.Unparen(assignment.Rhs[0]).(*ast.TypeAssertExpr).X
	}
	return ast.Unparen(s.Assign.(*ast.ExprStmt).X).(*ast.TypeAssertExpr).X
}
