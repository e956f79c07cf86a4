// Package checked parses and type-checks a Go package, and answers the questions about it that
// need nothing but go/ast and go/types.
package checked

import (
	"bytes"
	"errors"
	"go/ast"
	"go/build"
	"go/constant"
	"go/parser"
	"go/scanner"
	"go/token"
	"go/types"
	"io"
	"path/filepath"
	"slices"
	"strings"
)

const immutableDirective = "//snapshot:immutable"

type File struct {
	Name         string
	Text         []byte
	IsFromFolder bool
}

type Package struct {
	*types.Info
	Root      *types.Package
	Positions *token.FileSet
	Functions []*ast.FuncDecl // in the order of the source
	Bodies    map[*types.Func]*ast.BlockStmt
	Guards    map[*ast.IfStmt]Guard
	IsGuarded map[*ast.TypeAssertExpr]bool
	immutable map[*types.TypeName][]*types.Named // An alias may name just one instance of a generic type.
	marked    map[token.Pos]bool                 // the names of the fields that are no part of a snapshot
	concrete  []types.Type
	pointedTo map[string]bool

	HasImports    bool
	hasDotImport  map[*token.File]bool
	holdsImported map[any]bool // by interfaceKey
	qualifiers    map[spelling]string
	lengths       []string    // the imported lengths of arrays, as they're written
	mistakes      []token.Pos // in order
}

// Load returns the package, or else the messages that say why the files aren't one.
func Load(files []File) (*Package, []string) {
	p := &Package{
		Positions:    token.NewFileSet(),
		Bodies:       map[*types.Func]*ast.BlockStmt{},
		Guards:       map[*ast.IfStmt]Guard{},
		IsGuarded:    map[*ast.TypeAssertExpr]bool{},
		immutable:    map[*types.TypeName][]*types.Named{},
		marked:       map[token.Pos]bool{},
		hasDotImport: map[*token.File]bool{},
		qualifiers:   map[spelling]string{},
	}
	trees, problems := p.parse(files)
	if len(problems) > 0 {
		return nil, problems
	}
	if len(trees) == 0 {
		return nil, []string{"there are no Go files to check"}
	}

	var refusals []types.Error
	if p.HasImports {
		refusals = p.noteMistakes(trees, p.checkWithImports(trees))
		p.findImportedHoldings(trees)
	} else {
		refusals = p.check(trees, nil)
	}
	for _, refusal := range refusals {
		problems = append(problems, refusal.Error())
	}
	if len(problems) > 0 {
		return nil, problems
	}

	for _, tree := range trees {
		p.dropLocking(tree)
		p.findGuards(tree)
		p.findMarks(tree)
		p.Functions = append(p.Functions, p.readDeclarations(tree)...)
	}
	return p, nil
}

func (p *Package) readDeclarations(tree *ast.File) (functions []*ast.FuncDecl) {
	for _, declaration := range tree.Decls {
		switch declaration := declaration.(type) {
		case *ast.FuncDecl:
			functions = append(functions, declaration)
			if function, isDeclared := p.Defs[declaration.Name].(*types.Func); isDeclared { // A name may be taken.
				p.Bodies[function] = declaration.Body
			}
		case *ast.GenDecl:
			p.readDirectives(declaration)
		}
	}
	return functions
}

// check replaces all that's known of the files' types, and returns go/types' complaints.
func (p *Package) check(trees []*ast.File, stubs map[string]stub) (complaints []types.Error) {
	p.Info = &types.Info{
		Types:      map[ast.Expr]types.TypeAndValue{},
		Defs:       map[*ast.Ident]types.Object{},
		Uses:       map[*ast.Ident]types.Object{},
		Implicits:  map[ast.Node]types.Object{},
		Instances:  map[*ast.Ident]types.Instance{},
		Selections: map[*ast.SelectorExpr]*types.Selection{},
	}
	config := types.Config{
		Importer: p.checkStubs(stubs),
		Error:    func(err error) { complaints = append(complaints, err.(types.Error)) },
	}
	p.Root, _ = config.Check(trees[0].Name.Name, p.Positions, trees, p.Info)
	return complaints
}

func (p *Package) parse(files []File) (trees []*ast.File, problems []string) {
	for _, file := range files {
		if file.IsFromFolder && isLeftOut(file) {
			continue
		}
		tree, err := parser.ParseFile(p.Positions, file.Name, file.Text, parser.ParseComments|parser.SkipObjectResolution)
		var syntaxErrors scanner.ErrorList
		if errors.As(err, &syntaxErrors) {
			for _, each := range syntaxErrors {
				problems = append(problems, each.Error())
			}
			continue
		}
		p.HasImports = p.HasImports || len(tree.Imports) > 0
		trees = append(trees, tree)
	}
	return trees, problems
}

// isLeftOut says whether `go build` would skip the file. One whose constraints can't be read is
// kept, so that the parser reports it.
func isLeftOut(file File) bool {
	context := build.Default
	context.OpenFile = func(string) (io.ReadCloser, error) {
		return io.NopCloser(bytes.NewReader(file.Text)), nil
	}
	matches, err := context.MatchFile("", filepath.Base(file.Name))
	return err == nil && !matches
}

func (p *Package) readDirectives(declaration *ast.GenDecl) {
	for _, spec := range declaration.Specs {
		spec, isType := spec.(*ast.TypeSpec)
		if isType && (hasDirective(declaration.Doc, immutableDirective) || hasDirective(spec.Doc, immutableDirective)) {
			if named, isNamed := types.Unalias(p.Defs[spec.Name].Type()).(*types.Named); isNamed {
				p.immutable[named.Obj()] = append(p.immutable[named.Obj()], named)
			}
		}
	}
}

func hasDirective(comments *ast.CommentGroup, directive string) bool {
	return comments != nil && slices.ContainsFunc(comments.List, func(comment *ast.Comment) bool {
		return strings.Fields(comment.Text)[0] == directive
	})
}

func (p *Package) IsImmutable(t types.Type) bool {
	named, isNamed := types.Unalias(t).(*types.Named)
	return isNamed && slices.ContainsFunc(p.immutable[named.Obj()], func(declared *types.Named) bool {
		return isInstance(named, declared)
	})
}

// Name spells a type as the package's own code would.
func (p *Package) Name(t types.Type) string { return p.NameIn(t, nil) }

// Owner returns the named type that a method belongs to.
func Owner(method *types.Func) *types.Named {
	return WithoutPointer(method.Signature().Recv().Type()).(*types.Named)
}

func WithoutPointer(t types.Type) types.Type {
	if pointer, isPointer := types.Unalias(t).(*types.Pointer); isPointer {
		t = pointer.Elem()
	}
	return types.Unalias(t)
}

// ReturnsOwnType says whether a method's one result is its owner, a pointer to that, or an
// interface that it implements.
func (p *Package) ReturnsOwnType(method *types.Func) bool {
	results := method.Signature().Results()
	if results.Len() != 1 {
		return false
	}
	result, owner := results.At(0).Type(), Owner(method)
	if IsInterface(result) {
		return p.MayHold(result, types.NewPointer(owner))
	}
	return types.Identical(WithoutPointer(result), owner)
}

// IsZero says whether a constant is its type's zero value.
func IsZero(value constant.Value) bool {
	switch value.Kind() {
	case constant.Bool:
		return !constant.BoolVal(value)
	case constant.String:
		return constant.StringVal(value) == ""
	}
	return constant.Sign(value) == 0
}

// A type parameter's underlying type is its constraint, but it doesn't hold an interface.
func IsInterface(t types.Type) bool {
	return types.IsInterface(t) && !IsParameter(t)
}

func IsParameter(t types.Type) bool {
	_, isParameter := types.Unalias(t).(*types.TypeParam)
	return isParameter
}

func IsTuple(t types.Type) bool {
	_, isTuple := t.(*types.Tuple)
	return isTuple
}

func IsScalar(t types.Type) bool {
	basic, isBasic := t.Underlying().(*types.Basic)
	return isBasic && basic.Kind() != types.UntypedNil && !IsOpaque(t) || isTime(t)
}

// Is says whether a type is a scalar of some kind, such as types.IsString.
func Is(t types.Type, kind types.BasicInfo) bool {
	basic, isBasic := t.Underlying().(*types.Basic)
	return isBasic && basic.Info()&kind != 0
}

// Builtin returns the name of the built-in function that's called, or "" for any other call.
func (p *Package) Builtin(call *ast.CallExpr) string {
	if name, isName := ast.Unparen(call.Fun).(*ast.Ident); isName {
		if builtin, isBuiltin := p.Uses[name].(*types.Builtin); isBuiltin {
			return builtin.Name()
		}
	}
	return ""
}

// Count returns a constant that's a whole number above 0.
func Count(value constant.Value) (count int, isCount bool) {
	if value.Kind() != constant.Int {
		return 0, false
	}
	whole, isExact := constant.Int64Val(value)
	return int(whole), isExact && whole > 0
}

// Items returns the items of an array or slice literal, and the length that they need.
func (p *Package) Items(literal *ast.CompositeLit) (items []ast.Expr, length int) {
	next := 0
	for _, item := range literal.Elts {
		if pair, isPair := item.(*ast.KeyValueExpr); isPair {
			index, _ := constant.Int64Val(constant.ToInt(p.Types[pair.Key].Value))
			next, item = int(index), pair.Value
		}
		next++
		items, length = append(items, item), max(length, next)
	}
	return items, length
}

// Captured returns the local variables that a function literal uses from outside itself.
func (p *Package) Captured(literal *ast.FuncLit) (variables []types.Object) {
	for node := range ast.Preorder(literal.Body) {
		name, _ := node.(*ast.Ident)
		variable, isVariable := p.Uses[name].(*types.Var)
		if isVariable && !variable.IsField() && variable.Parent() != p.Root.Scope() &&
			(variable.Pos() < literal.Pos() || variable.Pos() >= literal.End()) {
			variables = append(variables, variable)
		}
	}
	return variables
}
