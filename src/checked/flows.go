package checked

import (
	"go/ast"
	"go/token"
	"go/types"
)

// eachFlow visits the values that are assigned, passed, returned, converted, compared or put in a
// container, each with its type and the one that it's taken as. `results` are those of the function
// around `root`.
func (p *Package) eachFlow(root ast.Node, results *types.Tuple, flow func(value ast.Expr, from, to types.Type)) {
	visit := func(value ast.Expr, to types.Type) { flow(value, p.TypeOf(value), to) }

	// One value may stand for several, as a call's results do.
	pair := func(values []ast.Expr, count int, wanted func(int) types.Type) {
		for i := 0; i < count && len(values) > 0; i++ {
			value := values[min(i, len(values)-1)]
			if tuple, _ := p.TypeOf(value).(*types.Tuple); i < tuple.Len() {
				flow(value, tuple.At(i).Type(), wanted(i))
			} else {
				visit(value, wanted(i))
			}
		}
	}
	inFunction := func(t types.Type, body *ast.BlockStmt) {
		if signature, isKnown := t.(*types.Signature); isKnown && body != nil {
			p.eachFlow(body, signature.Results(), flow)
		}
	}

	ast.Inspect(root, func(node ast.Node) bool {
		switch e := node.(type) {
		case *ast.FuncDecl:
			inFunction(p.TypeOf(e.Name), e.Body)
			return false
		case *ast.FuncLit:
			inFunction(p.TypeOf(e), e.Body)
			return false
		case *ast.ReturnStmt:
			pair(e.Results, results.Len(), func(i int) types.Type { return results.At(i).Type() })
		case *ast.AssignStmt:
			pair(e.Rhs, len(e.Lhs), func(i int) types.Type { return p.destinationType(e.Lhs[i]) })
		case *ast.ValueSpec:
			pair(e.Values, len(e.Names), func(i int) types.Type { return p.TypeOf(e.Names[i]) })
		case *ast.RangeStmt:
			if e.Tok == token.ASSIGN {
				visit(e.X, p.TypeOf(e.Key))
				visit(e.X, p.TypeOf(e.Value))
			}
		case *ast.SendStmt:
			visit(e.Value, itemType(p.TypeOf(e.Chan)))
		case *ast.IndexExpr:
			if container, isMap := p.TypeOf(e.X).Underlying().(*types.Map); isMap {
				visit(e.Index, container.Key())
			}
		case *ast.BinaryExpr:
			visit(e.X, p.TypeOf(e.Y))
			visit(e.Y, p.TypeOf(e.X))
		case *ast.TypeAssertExpr:
			visit(e.X, p.TypeOf(e.Type))
		case *ast.SwitchStmt:
			for _, value := range Cases(e.Body) {
				visit(value, p.TypeOf(e.Tag))
			}
		case *ast.TypeSwitchStmt:
			for _, t := range Cases(e.Body) {
				visit(Subject(e), p.TypeOf(t))
			}
		case *ast.CompositeLit:
			p.literalFlows(e, visit)
		case *ast.CallExpr:
			signature, _ := p.TypeOf(e.Fun).Underlying().(*types.Signature)
			count := len(e.Args)
			if signature != nil && count == 1 {
				count = max(count, signature.Params().Len())
			}
			pair(e.Args, count, func(i int) types.Type { return p.parameterType(e, signature, i) })
		}
		return true
	})
}

// What's assigned to `_` goes nowhere.
func (p *Package) destinationType(e ast.Expr) types.Type {
	if name, isName := e.(*ast.Ident); isName && name.Name == "_" {
		return types.Typ[types.UntypedNil]
	}
	return p.TypeOf(e)
}

// Cases returns the values or the types that a switch's clauses list.
func Cases(body *ast.BlockStmt) (list []ast.Expr) {
	for _, clause := range body.List {
		list = append(list, clause.(*ast.CaseClause).List...)
	}
	return list
}

func itemType(t types.Type) types.Type {
	if container, hasItems := t.Underlying().(interface{ Elem() types.Type }); hasItems {
		return container.Elem()
	}
	return Untold
}

func (p *Package) parameterType(call *ast.CallExpr, signature *types.Signature, i int) types.Type {
	switch isSpread := call.Ellipsis.IsValid(); {
	case p.Types[call.Fun].IsType():
		return p.TypeOf(call.Fun)
	case p.Builtin(call) == "append" && i > 0 && !isSpread:
		return itemType(p.TypeOf(call.Args[0]))
	case p.Builtin(call) != "":
		return p.TypeOf(call.Args[0])
	case signature == nil:
		return Untold
	case signature.Variadic() && i >= signature.Params().Len()-1 && !isSpread:
		return itemType(signature.Params().At(signature.Params().Len() - 1).Type())
	case i < signature.Params().Len():
		return signature.Params().At(i).Type()
	}
	return Untold
}

func (p *Package) literalFlows(literal *ast.CompositeLit, visit func(ast.Expr, types.Type)) {
	t := WithoutPointer(p.TypeOf(literal).Underlying()).Underlying()
	record, isRecord := t.(*types.Struct)
	for i, value := range literal.Elts {
		var key ast.Expr
		if pair, isPair := value.(*ast.KeyValueExpr); isPair {
			key, value = pair.Key, pair.Value
		}
		if container, isMap := t.(*types.Map); isMap && key != nil {
			visit(key, container.Key())
		}
		switch {
		case isRecord && key != nil:
			visit(value, p.TypeOf(key))
		case isRecord && i < record.NumFields():
			visit(value, record.Field(i).Type())
		default:
			visit(value, itemType(t))
		}
	}
}
