package checked

// go/types passes over the sizes, bounds, keys and items that go with an opaque value. But it does
// look at the arguments of a call that makes no sense, so the code is rewritten while it's checked.

import (
	"cmp"
	"go/ast"
	"go/token"
	"go/types"
	"slices"
)

type rewriter struct {
	*Package
	done  map[ast.Node]bool
	undos []func()
}

// checkAllOperands checks the files until no more operands come to light.
func (p *Package) checkAllOperands(trees []*ast.File, stubs map[string]stub) (complaints []types.Error) {
	r := rewriter{Package: p, done: map[ast.Node]bool{}}
	for count := -1; count < len(r.done); {
		count, complaints = len(r.done), p.check(trees, stubs)
		for _, tree := range trees {
			ast.Inspect(tree, func(node ast.Node) bool {
				if r.done[node] || !r.expose(node) {
					return true
				}
				r.done[node] = true
				return false // The types inside it aren't known yet.
			})
		}
	}
	for _, undo := range slices.Backward(r.undos) {
		undo()
	}
	return complaints
}

func replace[T any](r *rewriter, place *T, value T) {
	written := *place
	*place, r.undos = value, append(r.undos, func() { *place = written })
}

func asArguments(list ...ast.Expr) ast.Expr {
	return &ast.CallExpr{Fun: &ast.BadExpr{From: list[0].Pos()}, Args: list, Rparen: list[0].End() - 1}
}

// A list has its type, even if its item has none.
func listOf(itemType, item ast.Expr) ast.Expr {
	return &ast.CompositeLit{Type: &ast.ArrayType{Lbrack: item.Pos(), Elt: itemType}, Elts: []ast.Expr{item}}
}

// expose returns false if the node needs no rewriting.
func (r *rewriter) expose(node ast.Node) bool {
	before := len(r.undos)
	switch e := node.(type) {
	case *ast.CallExpr:
		isGivenOpaque := len(e.Args) > 0 && IsOpaque(r.TypeOf(e.Args[0]))
		if t := r.TypeOf(e.Fun); t != Untold && IsOpaque(t) || isGivenOpaque && r.Builtin(e) == "make" {
			replace(r, &e.Fun, asArguments(e.Fun))
		} else if isGivenOpaque && r.Builtin(e) == "panic" { // It only ends a function if its argument has a type.
			replace(r, &e.Args[0], listOf(&ast.InterfaceType{Methods: &ast.FieldList{}}, e.Args[0]))
		} else if r.LacksTypeArguments(e) {
			r.giveBasicTypes(e)
		}
	case *ast.SliceExpr:
		if t := r.TypeOf(e.X); t != Untold && IsOpaque(WithoutPointer(t)) {
			replace(r, &e.X, asArguments(e.X))
		}
	case *ast.RangeStmt:
		if e.Tok == token.ASSIGN && IsOpaque(r.TypeOf(e.X)) {
			replace(r, &e.X, asArguments(e.X, e.Key, cmp.Or(e.Value, e.Key)))
		}
	case *ast.CompositeLit:
		t := WithoutPointer(r.TypeOf(e))
		if IsOpaque(t) {
			return r.flatten(e)
		}
		if _, isMap := t.Underlying().(*types.Map); isMap {
			for _, item := range e.Elts {
				if pair, isPair := item.(*ast.KeyValueExpr); isPair && r.TypeOf(pair.Value) == Untold {
					replace(r, &pair.Key, asArguments(pair.Key, pair.Value))
				}
			}
		}
	}
	return len(r.undos) > before
}

// giveBasicTypes keeps an imported number or string from stopping the search for a call's type arguments.
func (r *rewriter) giveBasicTypes(call *ast.CallExpr) {
	for i, argument := range call.Args {
		wanted, isBasic := r.parameterType(call, r.TypeOf(call.Fun).(*types.Signature), i).(*types.Basic)
		if at := argument.Pos(); isBasic && wanted != Untold && r.TypeOf(argument) == Untold {
			list := listOf(&ast.Ident{NamePos: at, Name: wanted.Name()}, argument)
			first := &ast.BasicLit{ValuePos: at, Kind: token.INT, Value: "0"}
			replace[ast.Expr](r, &call.Args[i], &ast.IndexExpr{X: list, Index: first})
		}
	}
}

// flatten puts an opaque literal's keys among its items for good, apart from the names of fields. It
// returns whether there were any.
func (r *rewriter) flatten(literal *ast.CompositeLit) bool {
	var keys []ast.Expr
	for i, item := range literal.Elts {
		if pair, isPair := item.(*ast.KeyValueExpr); isPair {
			literal.Elts[i] = pair.Value
			if name, isName := pair.Key.(*ast.Ident); !isName {
				keys = append(keys, pair.Key)
			} else if _, isVariable := r.lookUp(name).(*types.Var); isVariable {
				keys = append(keys, name)
			}
		}
	}
	literal.Elts = append(keys, literal.Elts...)
	return len(keys) > 0
}
