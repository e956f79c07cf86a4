package checked

import (
	"go/ast"
	"go/token"
	"go/types"
	"slices"
)

// noteMistakes sorts go/types' complaints about a package with imports. It returns those for which
// the package is refused, as a copy method might otherwise go unchecked.
func (p *Package) noteMistakes(trees []*ast.File, complaints []types.Error) (refusals []types.Error) {
	excused := map[token.Pos]bool{}
	for _, tree := range trees {
		p.excuse(tree, excused)
	}
	repeated := p.repeatedNames(trees)
	for _, complaint := range complaints {
		if repeated[complaint.Pos] {
			refusals = append(refusals, complaint)
		}
		if !excused[complaint.Pos] {
			p.mistakes = append(p.mistakes, complaint.Pos)
		}
	}
	slices.Sort(p.mistakes)

	refuse := func(name *ast.Ident, why string) {
		refusals = append(refusals, types.Error{Fset: p.Positions, Pos: name.Pos(), Msg: name.Name + why})
	}
	for _, tree := range trees {
		if tree.Name.Name != p.Root.Name() {
			refuse(tree.Name, " isn't the package "+p.Root.Name())
			continue
		}
		for _, declaration := range tree.Decls {
			if function, isFunction := declaration.(*ast.FuncDecl); isFunction && function.Recv != nil && !p.hasOwner(function) {
				refuse(function.Name, " isn't a method of one of the package's types")
			}
		}
	}
	return refusals
}

// repeatedNames finds every declaration of each top-level name or method that has more than one.
func (p *Package) repeatedNames(trees []*ast.File) map[token.Pos]bool {
	first, repeated := map[string]token.Pos{}, map[token.Pos]bool{}
	declare := func(owner string, names ...*ast.Ident) {
		for _, name := range names {
			if at, isTaken := first[owner+name.Name]; isTaken {
				repeated[at], repeated[name.Pos()] = true, true
			} else if name.Name != "_" && owner+name.Name != "init" {
				first[owner+name.Name] = name.Pos()
			}
		}
	}
	for _, tree := range trees {
		ast.Inspect(tree, func(node ast.Node) bool {
			switch node := node.(type) {
			case *ast.File, *ast.GenDecl:
				return tree.Name.Name == p.Root.Name()
			case *ast.TypeSpec:
				declare("", node.Name)
			case *ast.ValueSpec:
				declare("", node.Names...)
			case *ast.FuncDecl:
				if node.Recv == nil {
					declare("", node.Name)
				} else if p.hasOwner(node) {
					declare(Owner(p.Defs[node.Name].(*types.Func)).Obj().Name()+".", node.Name)
				}
			}
			return false
		})
	}
	return repeated
}

// excuse marks the places where go/types may complain of right code, for lack of what's imported.
func (p *Package) excuse(tree *ast.File, excused map[token.Pos]bool) {
	p.eachFlow(tree, nil, func(value ast.Expr, from, to types.Type) {
		if p.isVague(to) || types.IsInterface(to) && p.UnreadParts(from) != nil ||
			p.fitsBySpelling(from, to) || p.fitsBySpelling(to, from) {
			excused[value.Pos()] = true
		}
	})

	for node := range ast.Preorder(tree) {
		if e, isExpr := node.(ast.Expr); isExpr && (p.isVague(p.TypeOf(e)) || p.IsImportedName(e)) {
			excused[e.Pos()] = true
		}
		switch e := node.(type) {
		case *ast.CompositeLit:
			if e.Type == nil && IsOpaque(p.TypeOf(e)) {
				excused[e.Pos()] = true
			}
		case *ast.CallExpr:
			if p.LacksTypeArguments(e) {
				excused[e.Pos()], excused[e.Rparen] = true, true
			} else if p.MayBeTuple(e.Args) {
				excused[e.Rparen] = true
			}
		case *ast.SelectorExpr:
			if p.UnreadParts(p.TypeOf(e.X)) != nil {
				excused[e.Sel.Pos()] = true
			}
		case *ast.TypeSwitchStmt:
			for _, t := range Cases(e.Body) {
				if p.fitsBySpelling(p.TypeOf(t), p.TypeOf(Subject(e))) {
					excused[t.Pos()] = true
				}
			}
		}
	}
}

// LacksTypeArguments says whether a call is of a generic function whose types couldn't be worked out.
func (p *Package) LacksTypeArguments(call *ast.CallExpr) bool {
	signature, isFunction := p.TypeOf(call.Fun).(*types.Signature)
	return isFunction && signature.TypeParams() != nil
}

// MayBeTuple says whether a call's one argument is an imported call, which may have several results.
func (p *Package) MayBeTuple(arguments []ast.Expr) bool {
	if len(arguments) != 1 {
		return false
	}
	_, isCall := ast.Unparen(arguments[0]).(*ast.CallExpr)
	return isCall && p.TypeOf(arguments[0]) == Untold
}

func (p *Package) hasOwner(method *ast.FuncDecl) bool {
	receiver := p.Defs[method.Name].(*types.Func).Signature().Recv()
	if receiver == nil {
		return false
	}
	owner, isNamed := WithoutPointer(receiver.Type()).(*types.Named)
	return isNamed && owner.Obj().Pkg() == p.Root
}

// MistakeBetween finds the first mistake in a stretch of code.
func (p *Package) MistakeBetween(start, end token.Pos) (at token.Pos, isFound bool) {
	if i, _ := slices.BinarySearch(p.mistakes, start); i < len(p.mistakes) && p.mistakes[i] < end {
		return p.mistakes[i], true
	}
	return token.NoPos, false
}

// go/types only looks for type arguments that grow without end if it has found nothing else wrong,
// which is seldom so with imports. One is taken to do that once its name is this long.
const endlessName = 5000

func (p *Package) IsEndless(typeArgument types.Type) bool {
	return p.HasImports && len(p.Name(typeArgument)) > endlessName
}
