package checked

import (
	"go/ast"
	"go/types"
	"slices"
	"strings"
)

// The standard names that are understood, by their packages' paths. A copier is followed as the loop
// that it stands for.
var standard = map[string]stub{
	"slices": {"Clone": `func Clone[S ~[]E, E any](s S) S {
		if s == nil { return nil }
		c := make(S, len(s))
		for i, item := range s { c[i] = item }
		return c
	}`},
	"bytes": {"Clone": `func Clone(s []byte) []byte {
		if s == nil { return nil }
		c := make([]byte, len(s))
		for i, item := range s { c[i] = item }
		return c
	}`},
	"maps": {
		"Clone": `func Clone[M ~map[K]V, K comparable, V any](m M) M {
			if m == nil { return nil }
			c := make(M)
			for key, item := range m { c[key] = item }
			return c
		}`,
		"Copy": `func Copy[To, From ~map[K]V, K comparable, V any](to To, from From) {
			for key, item := range from { to[key] = item }
		}`,
	},
	"strings": {"Clone": "func Clone(s string) string { return s }"},
	"sync": {
		"Mutex": `type Mutex struct{ lock bool }
			func (*Mutex) Lock() {}
			func (*Mutex) Unlock() {}`,
		"RWMutex": `type RWMutex struct{ lock bool }
			func (*RWMutex) Lock() {}
			func (*RWMutex) Unlock() {}
			func (*RWMutex) RLock() {}
			func (*RWMutex) RUnlock() {}`,
	},
	"time": {
		"Time":     "type Time struct{ time int64 }",
		"Duration": "type Duration int64",
		"Location": immutableDirective + "\ntype Location " + undeclared,
	},
	"regexp": {"Regexp": immutableDirective + "\ntype Regexp " + undeclared},
}

// No package of the user's can have this name.
const stubName = "(stub)"

func IsFromStub(object types.Object) bool {
	return object.Pkg() != nil && object.Pkg().Name() == stubName
}

// A lock and a time are known by their one field, which a type that's defined as one has too.
func IsLock(t types.Type) bool { return hasStubField(t, "lock") }
func isTime(t types.Type) bool { return hasStubField(t, "time") }

func hasStubField(t types.Type, name string) bool {
	record, isRecord := t.Underlying().(*types.Struct)
	return isRecord && record.NumFields() == 1 && IsFromStub(record.Field(0)) && record.Field(0).Name() == name
}

// MayChange says whether an imported method may change the value that it's called on. Of a time's, only
// those that decode one are given its address.
func (p *Package) MayChange(receiver types.Type, method string) bool {
	if IsScalar(receiver) {
		return strings.HasPrefix(method, "Unmarshal") || method == "GobDecode"
	}
	return !p.IsImmutable(receiver)
}

// IsLocking says whether a call locks or unlocks. Stubs have no other methods.
func (p *Package) IsLocking(call *ast.CallExpr) bool {
	selector, _ := ast.Unparen(call.Fun).(*ast.SelectorExpr)
	selection := p.Selections[selector]
	return selection != nil && IsFromStub(selection.Obj())
}

// dropLocking removes the statements that do nothing else. So they don't come between an assertion
// and its test, or make a closure of a function literal.
func (p *Package) dropLocking(tree *ast.File) {
	for node := range ast.Preorder(tree) {
		switch node := node.(type) {
		case *ast.BlockStmt:
			node.List = slices.DeleteFunc(node.List, p.onlyLocks)
		case *ast.CaseClause:
			node.Body = slices.DeleteFunc(node.Body, p.onlyLocks)
		}
	}
}

func (p *Package) onlyLocks(s ast.Stmt) bool {
	var call *ast.CallExpr
	switch s := s.(type) {
	case *ast.ExprStmt:
		call, _ = ast.Unparen(s.X).(*ast.CallExpr)
	case *ast.DeferStmt:
		call = s.Call
	}
	return call != nil && p.IsLocking(call) && !contains(call, func(node ast.Node) bool {
		inner, isCall := node.(*ast.CallExpr)
		return isCall && inner != call
	})
}
