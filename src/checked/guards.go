package checked

import (
	"go/ast"
	"go/token"
	"go/types"
)

// A Guard is an if statement that comes right after `v, ok := x.(T)`, and begins by testing ok. So
// v can only be a zero that stands in for another type in one of its two branches.
type Guard struct {
	Value        types.Object // It's a local variable.
	IsForFailure bool         // That branch is the first, as in `if !ok`.
}

func (p *Package) findGuards(tree *ast.File) {
	for node := range ast.Preorder(tree) {
		var list []ast.Stmt
		switch node := node.(type) {
		case *ast.IfStmt:
			p.addGuard(node.Init, node)
		case *ast.BlockStmt:
			list = node.List
		case *ast.CaseClause:
			list = node.Body
		}
		for i := 1; i < len(list); i++ {
			if next, isIf := list[i].(*ast.IfStmt); isIf && next.Init == nil {
				p.addGuard(list[i-1], next)
			}
		}
	}
}

func (p *Package) addGuard(s ast.Stmt, next *ast.IfStmt) {
	assignment, isAssignment := s.(*ast.AssignStmt)
	if !isAssignment || len(assignment.Lhs) != 2 || len(assignment.Rhs) != 1 {
		return
	}
	assertion, isAssertion := ast.Unparen(assignment.Rhs[0]).(*ast.TypeAssertExpr)
	value, isValueNamed := assignment.Lhs[0].(*ast.Ident)
	ok, isOkNamed := assignment.Lhs[1].(*ast.Ident)
	if !isAssertion || !isValueNamed || !isOkNamed || value.Name == "_" || ok.Name == "_" {
		return
	}
	holds, isSettled := p.ifFalse(next.Cond, p.ObjectOf(ok))
	if variable := p.ObjectOf(value); isSettled && variable.Parent() != p.Root.Scope() {
		p.Guards[next], p.IsGuarded[assertion] = Guard{variable, holds}, true
	}
}

// ifFalse returns what a condition is if a variable is false, so long as nothing else is evaluated then.
func (p *Package) ifFalse(condition ast.Expr, variable types.Object) (holds, isSettled bool) {
	switch e := ast.Unparen(condition).(type) {
	case *ast.UnaryExpr:
		holds, isSettled = p.ifFalse(e.X, variable)
		return !holds, isSettled && e.Op == token.NOT
	case *ast.BinaryExpr:
		holds, isSettled = p.ifFalse(e.X, variable)
		return holds, isSettled && (e.Op == token.LAND && !holds || e.Op == token.LOR && holds)
	}
	return false, p.names(condition, variable)
}
