package checked

// Imported code isn't read, so a type can be unknown in four ways. Say that lib is imported.
//
//   - A type is opaque if nothing is known of what it holds. lib.T is, and so is `type Own lib.T`.
//   - Untold is the one opaque type that hasn't even a name. It's the type of lib.F(), which may really
//     be an int or a slice, so it takes on whatever type its value is used as.
//   - A field or a method is unread if only imported code declares it. An opaque type may have some, and
//     so may a type that's otherwise known, such as time.Time or `struct{ lib.T; N int }`.
//   - A type is vague if it's written with a named opaque type, an imported length or an interface
//     that has unread methods, as []lib.T and [lib.Size]byte are. What it holds may be known, but
//     go/types can't tell which types it's the same as, so its complaints about one aren't believed.

import (
	"go/ast"
	"go/token"
	"go/types"
	"slices"
	"strings"
)

// Untold is the type of an imported value, and of anything else whose type only imported code could tell.
var Untold types.Type = types.Typ[types.Invalid]

// IsOpaque says whether nothing is known of what a type holds.
func IsOpaque(t types.Type) bool { return t.Underlying() == Untold }

// MayBeInterface says whether a type is opaque, and has none of this package's methods to show that
// it isn't an interface.
func MayBeInterface(t types.Type) bool {
	named, isNamed := types.Unalias(t).(*types.Named)
	return IsOpaque(t) && (!isNamed || named.NumMethods() == 0)
}

// TypeOf never returns nil. It knows the type of a conversion or an append, whatever that's given.
func (p *Package) TypeOf(e ast.Expr) types.Type {
	if t := p.Info.TypeOf(e); t != nil && t != Untold {
		return t
	}
	if call, isCall := ast.Unparen(e).(*ast.CallExpr); isCall && len(call.Args) > 0 {
		if p.Types[call.Fun].IsType() {
			return p.TypeOf(call.Fun)
		} else if p.Builtin(call) == "append" {
			return p.TypeOf(call.Args[0])
		}
	}
	return Untold
}

// IsImportedName says whether an expression names something imported that isn't understood.
func (p *Package) IsImportedName(e ast.Expr) bool {
	switch e := ast.Unparen(e).(type) {
	case *ast.Ident:
		return p.Uses[e] == nil && e.IsExported() && p.hasDotImport[p.Positions.File(e.Pos())] && p.lookUp(e) == nil
	case *ast.SelectorExpr:
		_, isCopier := p.Uses[e.Sel].(*types.Func)
		return p.IsQualified(e) && !isCopier
	}
	return false
}

// IsQualified says whether a selector begins with a package's name.
func (p *Package) IsQualified(e *ast.SelectorExpr) bool {
	first, _ := e.X.(*ast.Ident)
	_, isPackage := p.Uses[first].(*types.PkgName)
	return isPackage
}

// IsFixed says whether an expression is worked out from nothing but constants and imported names.
func (p *Package) IsFixed(e ast.Expr) bool {
	if p.Types[e].Value != nil || p.IsImportedName(e) {
		return true
	}
	switch e := ast.Unparen(e).(type) {
	case *ast.Ident:
		_, isConstant := p.Uses[e].(*types.Const)
		return isConstant
	case *ast.UnaryExpr:
		return e.Op != token.AND && e.Op != token.ARROW && p.IsFixed(e.X)
	case *ast.BinaryExpr:
		return p.IsFixed(e.Y) && p.IsFixed(e.X)
	case *ast.CallExpr:
		keepsConstants := p.Types[e.Fun].IsType() && IsScalar(p.TypeOf(e.Fun)) ||
			slices.Contains([]string{"len", "min", "max", "real", "imag", "complex"}, p.Builtin(e))
		return keepsConstants && !slices.ContainsFunc(e.Args, func(e ast.Expr) bool { return !p.IsFixed(e) })
	}
	return false
}

func isImported(t types.Type) bool {
	named, isNamed := types.Unalias(t).(*types.Named)
	return isNamed && IsFromStub(named.Obj())
}

// A Part is a type itself, or one that it embeds.
type Part struct {
	Way  []int      // the indexes of the fields that lead to it
	Type types.Type // without its pointer
}

// UnreadParts returns the parts of a type that may have fields or methods that aren't known.
func (p *Package) UnreadParts(t types.Type) (parts []Part) {
	seen := map[types.Type]bool{}
	var search func(t types.Type, way []int)
	search = func(t types.Type, way []int) {
		if pointer, isPointer := t.Underlying().(*types.Pointer); isPointer {
			t = pointer.Elem()
		}
		if IsOpaque(t) || isImported(t) || IsParameter(t) { // A parameter's constraint may be imported.
			parts = append(parts, Part{way, t})
			return
		}
		if named, isNamed := types.Unalias(t).(*types.Named); isNamed {
			if seen[named.Origin()] {
				return
			}
			seen[named.Origin()] = true
		}
		switch t := t.Underlying().(type) {
		case *types.Struct:
			for i := range t.NumFields() {
				if t.Field(i).Embedded() {
					search(t.Field(i).Type(), append(slices.Clip(way), i))
				}
			}
		case *types.Interface:
			for i := range t.NumEmbeddeds() {
				search(t.EmbeddedType(i), way)
			}
		}
	}
	search(t, nil)
	return parts
}

// HasUnreadMethods says whether a type is or embeds an imported one, other than a lock.
func (p *Package) HasUnreadMethods(t types.Type) bool {
	return p.HasImports && slices.ContainsFunc(p.UnreadParts(t), func(part Part) bool {
		return !IsLock(part.Type) && !IsParameter(part.Type)
	})
}

// isVague says whether a type may be the same as one that looks different, or allow more than it seems to.
func (p *Package) isVague(t types.Type) bool {
	return mentions(t, func(part types.Type) bool {
		array, isArray := part.Underlying().(*types.Array)
		return IsOpaque(part) && part != Untold || isArray && array.Len() >= firstStandInLength ||
			types.IsInterface(part) && p.UnreadParts(part) != nil
	})
}

// Written spells an expression on one line.
func Written(e ast.Expr) string {
	return strings.Join(strings.Fields(types.ExprString(ast.Unparen(e))), " ")
}

// mentions says whether a type, or any that's written as a part of it, matches.
func mentions(t types.Type, matches func(types.Type) bool) bool {
	var parts []types.Type
	switch t := types.Unalias(t).(type) {
	case *types.Named:
		parts = TypeArguments{}.ApplyToList(t.TypeArgs())
	case *types.Map:
		parts = []types.Type{t.Key(), t.Elem()}
	case interface{ Elem() types.Type }:
		parts = []types.Type{t.Elem()}
	case *types.Signature:
		parts = []types.Type{t.Params(), t.Results()}
	case *types.Tuple:
		for i := range t.Len() {
			parts = append(parts, t.At(i).Type())
		}
	case *types.Struct:
		for i := range t.NumFields() {
			parts = append(parts, t.Field(i).Type())
		}
	}
	return matches(types.Unalias(t)) || slices.ContainsFunc(parts, func(part types.Type) bool { return mentions(part, matches) })
}
