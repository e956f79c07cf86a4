package checked

// Imported code isn't read. Each package is replaced by a stub, which declares the standard names that
// are understood, and any others that are used as types. Their underlying type is go/types' invalid
// one, which it asks little about, and so is the type of any imported value. opaque.go has the words for these.

import (
	"fmt"
	"go/ast"
	"go/constant"
	"go/parser"
	"go/token"
	"go/types"
	"maps"
	"path"
	"regexp"
	"slices"
	"strconv"
	"strings"
)

// A stub has the Go that declares each of its names.
type stub map[string]string

// A stub makes a type opaque by defining it as this name, which nothing declares.
const undeclared = "undeclared"

// A spelling stands for what a file calls a package. With no file, it's what the first one does.
type spelling struct {
	file *token.File
	path string
}

type importer map[string]*types.Package

// The prefix keeps go/types from giving "C" a meaning of its own.
const stubPrefix = "stub/"

func (i importer) Import(path string) (*types.Package, error) {
	return i[strings.TrimPrefix(path, stubPrefix)], nil
}

// checkWithImports first checks the files without their imports, to see which names aren't their own.
func (p *Package) checkWithImports(trees []*ast.File) []types.Error {
	for _, tree := range trees {
		tree.Decls = slices.DeleteFunc(tree.Decls, func(declaration ast.Decl) bool {
			general, isGeneral := declaration.(*ast.GenDecl)
			return isGeneral && general.Tok == token.IMPORT
		})
	}
	p.check(trees, nil)

	stubs := map[string]stub{}
	for _, tree := range trees {
		p.replaceLengths(tree)
		p.importStubs(tree, stubs)
	}
	return p.checkAllOperands(trees, stubs)
}

func (p *Package) checkStubs(stubs map[string]stub) importer {
	packages := importer{}
	for _, path := range slices.Sorted(maps.Keys(stubs)) {
		text := "package stub\n" + strings.Join(slices.Sorted(maps.Values(stubs[path])), "\n")
		tree, err := parser.ParseFile(p.Positions, path, text, parser.ParseComments|parser.SkipObjectResolution)
		if err != nil {
			panic(err)
		}
		config := types.Config{Error: func(error) {}} // It complains of `undeclared`.
		packages[path], _ = config.Check(path, p.Positions, []*ast.File{tree}, p.Info)
		packages[path].SetName(stubName)
		p.readDeclarations(tree)
	}
	return packages
}

// importStubs gives a file an import for each package that it uses, and adds its types to the stubs.
func (p *Package) importStubs(tree *ast.File, stubs map[string]stub) {
	file := p.Positions.File(tree.Pos())
	imports := &ast.GenDecl{Tok: token.IMPORT, Rparen: tree.End()}
	add := func(qualifier, path string) {
		if stubs[path] == nil {
			stubs[path] = stub{}
			maps.Copy(stubs[path], standard[path])
			p.qualifiers[spelling{nil, path}] = qualifier
		}
		p.qualifiers[spelling{file, path}] = qualifier
		literal := &ast.BasicLit{Kind: token.STRING, Value: strconv.Quote(stubPrefix + path)}
		imports.Specs = append(imports.Specs, &ast.ImportSpec{Name: ast.NewIdent(qualifier), Path: literal})
	}

	// Of two dot imports with a name, the first counts. So a standard name is its own package's.
	for _, path := range importedAs(tree, ".") {
		if standard[path] != nil {
			add(".", path)
		}
	}
	paths := p.pathsByQualifier(tree)
	p.hasDotImport[file] = paths["."] != ""
	for _, qualifier := range slices.Sorted(maps.Keys(paths)) {
		add(qualifier, paths[qualifier])
	}
	p.eachTypeName(tree, func(e ast.Expr, parameters int) {
		qualifier, name := p.outsideName(e)
		if path, isImported := paths[qualifier]; isImported && stubs[path][name] == "" {
			list := ""
			if parameters > 0 {
				list = "[" + strings.Repeat("_ any,", parameters) + "]"
			}
			stubs[path][name] = "type " + name + list + " " + undeclared
		}
	})
	tree.Decls = append(tree.Decls, imports)
}

// outsideName splits a name that isn't declared in the package. If it has no qualifier, that's ".".
func (p *Package) outsideName(node ast.Node) (qualifier, name string) {
	switch e := node.(type) {
	case *ast.Ident:
		if p.lookUp(e) == nil {
			return ".", e.Name
		}
	case *ast.SelectorExpr:
		if first, isName := e.X.(*ast.Ident); isName && p.lookUp(first) == nil {
			return first.Name, e.Sel.Name
		}
	}
	return "", ""
}

// lookUp finds what a name means, even where go/types has passed over it.
func (p *Package) lookUp(name *ast.Ident) types.Object {
	object := p.Uses[name]
	if object == nil {
		_, object = p.Root.Scope().Innermost(name.Pos()).LookupParent(name.Name, name.Pos())
	}
	return object
}

// importedAs lists a file's imports that are given a name, or those that aren't if it's "".
func importedAs(tree *ast.File, name string) (paths []string) {
	for _, spec := range tree.Imports {
		if spec.Name == nil && name == "" || spec.Name != nil && spec.Name.Name == name {
			path, _ := strconv.Unquote(spec.Path.Value)
			paths = append(paths, path)
		}
	}
	return paths
}

// Only a package's own code says what it's called. These are the signs of that, the surest first.
var signsOfName = []func(imported, name string) bool{
	func(imported, name string) bool { return imported == name },
	func(imported, name string) bool { return path.Base(imported) == name },
	func(imported, name string) bool { return unversioned(imported) == name },
	func(imported, name string) bool { return strings.Contains(unversioned(imported), name) },
	func(string, string) bool { return true },
}

var version = regexp.MustCompile(`[./]v\d+$`)

func unversioned(imported string) string { return path.Base(version.ReplaceAllString(imported, "")) }

// pathsByQualifier finds the packages that a file's qualifiers stand for. One that may be any of
// several is taken for a package of its own, whose path is all of theirs.
func (p *Package) pathsByQualifier(tree *ast.File) map[string]string {
	candidates := map[string][]string{".": importedAs(tree, ".")}
	for node := range ast.Preorder(tree) {
		if _, isSelector := node.(*ast.SelectorExpr); isSelector {
			if qualifier, _ := p.outsideName(node); qualifier != "" {
				candidates[qualifier] = importedAs(tree, qualifier)
			}
		}
	}

	unclaimed := importedAs(tree, "")
	for _, isSign := range signsOfName {
		var claimed []string
		for qualifier, found := range candidates {
			if len(found) == 0 && qualifier != "." {
				found = slices.DeleteFunc(slices.Clone(unclaimed), func(path string) bool { return !isSign(path, qualifier) })
				candidates[qualifier], claimed = found, append(claimed, found...)
			}
		}
		unclaimed = slices.DeleteFunc(unclaimed, func(path string) bool {
			return slices.Contains(claimed, path) || standard[path] != nil // Its name is its path.
		})
	}

	paths := map[string]string{}
	for qualifier, found := range candidates {
		if len(found) > 0 {
			paths[qualifier] = strings.Join(found, "+")
		}
	}
	return paths
}

// eachTypeName visits the names that stand where only a type can, and says how many type arguments
// each one is given.
func (p *Package) eachTypeName(tree *ast.File, visit func(name ast.Expr, parameters int)) {
	var asTypes func(list ...ast.Expr)
	asTypes = func(list ...ast.Expr) {
		for _, e := range list {
			switch e := ast.Unparen(e).(type) {
			case *ast.Ident, *ast.SelectorExpr:
				visit(e, 0)
			case *ast.StarExpr:
				asTypes(e.X)
			case *ast.BinaryExpr: // a union
				asTypes(e.X, e.Y)
			case *ast.IndexExpr:
				visit(e.X, 1)
				asTypes(e.Index)
			case *ast.IndexListExpr:
				visit(e.X, len(e.Indices))
				asTypes(e.Indices...)
			}
		}
	}

	for node := range ast.Preorder(tree) {
		switch node := node.(type) {
		case *ast.Field:
			asTypes(node.Type)
		case *ast.ValueSpec:
			asTypes(node.Type)
		case *ast.TypeSpec:
			asTypes(node.Type)
		case *ast.CompositeLit:
			asTypes(node.Type)
		case *ast.TypeAssertExpr:
			asTypes(node.Type)
		case *ast.ArrayType:
			asTypes(node.Elt)
		case *ast.Ellipsis:
			asTypes(node.Elt)
		case *ast.MapType:
			asTypes(node.Key, node.Value)
		case *ast.ChanType:
			asTypes(node.Value)
		case *ast.IndexExpr:
			if p.isGeneric(node.X) {
				asTypes(node.Index)
			}
		case *ast.IndexListExpr:
			asTypes(node.Indices...)
		case *ast.TypeSwitchStmt:
			asTypes(Cases(node.Body)...)
		case *ast.CallExpr:
			if name, _ := node.Fun.(*ast.Ident); len(node.Args) > 0 && name != nil && (name.Name == "new" || name.Name == "make") {
				asTypes(node.Args[0])
			}
		}
	}
}

func (p *Package) isGeneric(indexed ast.Expr) bool {
	name, _ := indexed.(*ast.Ident)
	switch p.Uses[name].(type) {
	case *types.Func, *types.TypeName:
		return true
	}
	return false
}

// An array's length that's imported is replaced by a number from here on, which no real one has.
const firstStandInLength = 1_000_000_007

func (p *Package) replaceLengths(tree *ast.File) {
	for node := range ast.Preorder(tree) {
		array, isArray := node.(*ast.ArrayType)
		if !isArray || array.Len == nil {
			continue
		}
		_, isCounted := array.Len.(*ast.Ellipsis)
		if value := p.Types[array.Len].Value; isCounted || value != nil && value.Kind() != constant.Unknown {
			continue
		}
		written := Written(array.Len)
		if !slices.Contains(p.lengths, written) {
			p.lengths = append(p.lengths, written)
		}
		length := firstStandInLength + slices.Index(p.lengths, written)
		array.Len = &ast.BasicLit{ValuePos: array.Len.Pos(), Kind: token.INT, Value: strconv.Itoa(length)}
	}
}

// NameIn spells a type as one of the package's files would.
func (p *Package) NameIn(t types.Type, file *token.File) string {
	name := types.TypeString(t, func(other *types.Package) string {
		if other == p.Root {
			return ""
		}
		qualifier, isUsedThere := p.qualifiers[spelling{file, other.Path()}]
		if !isUsedThere {
			qualifier = p.qualifiers[spelling{nil, other.Path()}]
		}
		return strings.TrimPrefix(qualifier, ".")
	})
	for i, written := range p.lengths {
		name = strings.ReplaceAll(name, fmt.Sprintf("[%d]", firstStandInLength+i), "["+written+"]")
	}
	return name
}
