package checked

import (
	"go/ast"
	"go/constant"
	"go/token"
	"go/types"
	"slices"
)

// Declared returns the variables that a statement declares with :=.
func (p *Package) Declared(s ast.Stmt) (variables []types.Object) {
	if assignment, isAssignment := s.(*ast.AssignStmt); isAssignment {
		for _, e := range assignment.Lhs {
			if name, isName := e.(*ast.Ident); isName && name.Name != "_" && p.Defs[name] != nil {
				variables = append(variables, p.Defs[name])
			}
		}
	}
	return variables
}

// Counting recognizes `for i := 0; i < n; i++` and `for i := n - 1; i >= 0; i--`, if the body leaves
// i alone, and returns i and n. It returns nil for any other loop.
func (p *Package) Counting(s *ast.ForStmt) (index types.Object, count ast.Expr) {
	start, isAssignment := s.Init.(*ast.AssignStmt)
	test, isComparison := s.Cond.(*ast.BinaryExpr)
	step, isStep := s.Post.(*ast.IncDecStmt)
	declared := p.Declared(s.Init)
	if !isAssignment || !isComparison || !isStep || len(start.Lhs) != 1 || len(declared) != 1 {
		return nil, nil
	}

	index = declared[0]
	last, isDifference := start.Rhs[0].(*ast.BinaryExpr)
	if step.Tok == token.INC && test.Op == token.LSS && p.isNumber(start.Rhs[0], 0) {
		count = test.Y
	} else if step.Tok == token.DEC && test.Op == token.GEQ && p.isNumber(test.Y, 0) &&
		isDifference && last.Op == token.SUB && p.isNumber(last.Y, 1) {
		count = last.X
	}
	if count == nil || !p.names(test.X, index) || !p.names(step.X, index) ||
		!p.isSteady(count, index) || p.mayChange(s.Body, index) {
		return nil, nil
	}
	return index, count
}

func (p *Package) isNumber(e ast.Expr, number int64) bool {
	value := p.Types[e].Value
	return value != nil && value.Kind() == constant.Int && constant.Compare(value, token.EQL, constant.MakeInt64(number))
}

func (p *Package) names(e ast.Expr, variable types.Object) bool {
	name, isName := ast.Unparen(e).(*ast.Ident)
	return isName && p.Uses[name] == variable
}

// isSteady says whether an expression has no effects, and doesn't depend on the index.
func (p *Package) isSteady(e ast.Expr, index types.Object) bool {
	return !contains(e, func(node ast.Node) bool {
		switch node := node.(type) {
		case *ast.CallExpr:
			return p.Builtin(node) != "len"
		case *ast.Ident:
			return p.Uses[node] == index
		}
		return false
	})
}

func (p *Package) mayChange(body ast.Node, variable types.Object) bool {
	return contains(body, func(node ast.Node) bool {
		var changed []ast.Expr
		switch node := node.(type) {
		case *ast.AssignStmt:
			changed = node.Lhs
		case *ast.IncDecStmt:
			changed = []ast.Expr{node.X}
		case *ast.RangeStmt:
			changed = []ast.Expr{node.Key, node.Value}
		case *ast.SelectorExpr: // A method may have a pointer receiver.
			changed = []ast.Expr{node.X}
		case *ast.UnaryExpr:
			return node.Op == token.AND && p.names(node.X, variable)
		}
		return slices.ContainsFunc(changed, func(e ast.Expr) bool { return p.names(e, variable) })
	})
}

func contains(root ast.Node, matches func(ast.Node) bool) bool {
	for node := range ast.Preorder(root) {
		if matches(node) {
			return true
		}
	}
	return false
}
