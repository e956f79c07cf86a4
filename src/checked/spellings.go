package checked

// Imports aren't read, so an imported name may be another spelling of any type or length: os.FileMode is
// an alias of fs.FileMode, and sha256.Size is 32. So different imported names are taken to match. If they
// don't really, a right copy may be reported. But if a real match were missed, so would be a type that
// an interface can hold, and all that a copy shares through it.

import (
	"go/types"
	"slices"
)

// A matcher compares types part by part.
type matcher struct {
	*Package
	matchesAll func(types.Type) bool
	open       [][2]types.Object // the members that it's in the middle of
}

// MayBeSame says whether two types are identical, but for imported names that aren't understood.
// A value that's put in an interface as one may then be taken out as the other, and has to be followed.
// A name that's understood, such as time.Time, is known not to be an alias.
func (p *Package) MayBeSame(one, other types.Type) bool {
	mayBeAlias := func(t types.Type) bool { return isImported(t) && IsOpaque(t) }
	return matcher{Package: p, matchesAll: mayBeAlias}.match(one, other)
}

func (m matcher) match(one, other types.Type) bool {
	one, other = types.Unalias(one), types.Unalias(other)
	if types.Identical(one, other) || m.matchesAll(one) || m.matchesAll(other) || one == Untold || other == Untold {
		return true
	}

	switch a := one.(type) {
	case *types.Named:
		b, isAlike := other.(*types.Named)
		return isAlike && a.Origin() == b.Origin() && allPairs(a.TypeArgs().Len(), b.TypeArgs().Len(), func(i int) bool {
			return m.match(a.TypeArgs().At(i), b.TypeArgs().At(i))
		})
	case *types.Pointer:
		b, isAlike := other.(*types.Pointer)
		return isAlike && m.match(a.Elem(), b.Elem())
	case *types.Slice:
		b, isAlike := other.(*types.Slice)
		return isAlike && m.match(a.Elem(), b.Elem())
	case *types.Array:
		b, isAlike := other.(*types.Array)
		return isAlike && (a.Len() == b.Len() || max(a.Len(), b.Len()) >= firstStandInLength) && m.match(a.Elem(), b.Elem())
	case *types.Map:
		b, isAlike := other.(*types.Map)
		return isAlike && m.match(a.Key(), b.Key()) && m.match(a.Elem(), b.Elem())
	case *types.Chan:
		b, isAlike := other.(*types.Chan)
		return isAlike && a.Dir() == b.Dir() && m.match(a.Elem(), b.Elem())
	case *types.Signature:
		b, isAlike := other.(*types.Signature)
		return isAlike && a.Variadic() == b.Variadic() && m.match(a.Params(), b.Params()) && m.match(a.Results(), b.Results())
	case *types.Tuple:
		b, isAlike := other.(*types.Tuple)
		return isAlike && allPairs(a.Len(), b.Len(), func(i int) bool { return m.match(a.At(i).Type(), b.At(i).Type()) })
	case *types.Struct:
		b, isAlike := other.(*types.Struct)
		return isAlike && allPairs(a.NumFields(), b.NumFields(), func(i int) bool {
			return a.Tag(i) == b.Tag(i) && a.Field(i).Embedded() == b.Field(i).Embedded() && m.matchMembers(a.Field(i), b.Field(i))
		})
	case *types.Interface:
		b, isAlike := other.(*types.Interface)
		return isAlike && (m.HasUnreadMethods(a) || m.HasUnreadMethods(b) ||
			allPairs(a.NumMethods(), b.NumMethods(), func(i int) bool { return m.matchMembers(a.Method(i), b.Method(i)) }))
	}
	return false
}

// An interface with no name can embed one whose method leads back to it, so a pair that's met again
// is taken to match.
func (m matcher) matchMembers(one, other types.Object) bool {
	pair := [2]types.Object{one, other}
	if slices.Contains(m.open, pair) {
		return true
	}
	m.open = append(m.open, pair)
	return one.Name() == other.Name() && m.match(one.Type(), other.Type())
}

func allPairs(count, otherCount int, matches func(int) bool) bool {
	for i := range min(count, otherCount) {
		if !matches(i) {
			return false
		}
	}
	return count == otherCount
}

// MayHold says whether a value of some type may be assigned to an interface.
func (p *Package) MayHold(holder, t types.Type) bool {
	return types.AssignableTo(t, holder) || p.fitsBySpelling(t, holder)
}

// fits says whether a type has an interface's methods, or only an imported name could keep it from
// that. types.Implements would say that a pointer to an opaque type implements anything.
func (p *Package) fits(t types.Type, wanted *types.Interface) bool {
	missing, _ := types.MissingMethod(t, wanted, true)
	return missing == nil || p.fitsBySpelling(t, wanted)
}

// fitsBySpelling says whether a type fits an interface though go/types finds that it doesn't, because
// the two spell a method's types with different imported names. Unlike MayBeSame, it lets even a name
// that's understood match anything, as README.md's limits say.
func (p *Package) fitsBySpelling(t, to types.Type) bool {
	wanted, isInterface := to.Underlying().(*types.Interface)
	if !isInterface || !p.HasImports {
		return false
	}
	if _, isMistyped := types.MissingMethod(t, wanted, true); !isMistyped {
		return false
	}
	m := matcher{Package: p, matchesAll: isImported}
	for i := range wanted.NumMethods() {
		found, _, _ := types.LookupFieldOrMethod(t, false, p.Root, wanted.Method(i).Name())
		if method, isMethod := found.(*types.Func); !isMethod || !m.matchMembers(method, wanted.Method(i)) {
			return false
		}
	}
	return true
}
