package checked

import (
	"go/ast"
	"go/token"
	"go/types"
	"slices"
)

// noteMistakes sorts go/types' complaints about a package with imports. It returns those for which
// the package is refused, as a copy method might otherwise go unchecked.
func (p *Package) noteMistakes(trees []*ast.File, complaints []types.Error) (refusals []types.Error) {
	excused := map[token.Pos]bool{}
	for _, tree := range trees {
		p.excuse(tree, excused)
	}
	for _, complaint := range complaints {
		if !excused[complaint.Pos] {
			p.mistakes = append(p.mistakes, complaint.Pos)
		}
	}
	slices.Sort(p.mistakes)

	refuse := func(name *ast.Ident, why string) {
		refusals = append(refusals, types.Error{Fset: p.Positions, Pos: name.Pos(), Msg: name.Name + why})
	}
	for _, tree := range trees {
		if tree.Name.Name != p.Root.Name() {
			refuse(tree.Name, " isn't the package "+p.Root.Name())
			continue
		}
		for _, declaration := range tree.Decls {
			if function, isFunction := declaration.(*ast.FuncDecl); isFunction && function.Recv != nil && !p.hasOwner(function) {
				refuse(function.Name, " isn't a method of one of the package's types")
			}
		}
	}
	return refusals
}

// excuse marks the places where go/types may complain of right code, for lack of what's imported.
func (p *Package) excuse(tree *ast.File, excused map[token.Pos]bool) {
	for node := range ast.Preorder(tree) {
		switch e := node.(type) {
		case *ast.Ident:
			if p.IsImportedName(e) {
				excused[e.Pos()] = true
			}
		case *ast.SelectorExpr:
			if p.UnreadParts(p.TypeOf(e.X)) != nil {
				excused[e.Sel.Pos()] = true
			}
		}
	}
}

func (p *Package) hasOwner(method *ast.FuncDecl) bool {
	receiver := p.Defs[method.Name].(*types.Func).Signature().Recv()
	if receiver == nil {
		return false
	}
	owner, isNamed := WithoutPointer(receiver.Type()).(*types.Named)
	return isNamed && owner.Obj().Pkg() == p.Root
}

// MistakeBetween finds the first mistake in a stretch of code.
func (p *Package) MistakeBetween(start, end token.Pos) (at token.Pos, isFound bool) {
	if i, _ := slices.BinarySearch(p.mistakes, start); i < len(p.mistakes) && p.mistakes[i] < end {
		return p.mistakes[i], true
	}
	return token.NoPos, false
}

// go/types only looks for type arguments that grow without end if it has found nothing else wrong,
// which is seldom so with imports. One is taken to do that once its name is this long.
const endlessName = 5000

func (p *Package) IsEndless(typeArgument types.Type) bool {
	return p.HasImports && len(p.Name(typeArgument)) > endlessName
}
