package checked

import (
	"go/ast"
	"go/token"
	"go/types"
	"slices"
)

const skipDirective = "//snapshot:skip"

// findMarks notes where the marked fields of a file's structs are declared.
func (p *Package) findMarks(tree *ast.File) {
	line := func(at token.Pos) int { return p.Positions.PositionFor(at, false).Line }
	untaken := map[int]*ast.CommentGroup{}
	for _, comments := range tree.Comments {
		if hasDirective(comments, skipDirective) {
			untaken[line(comments.Pos())] = comments
		}
	}
	if len(untaken) == 0 {
		return
	}

	var fields []*ast.Field
	for node := range ast.Preorder(tree) {
		if record, isStruct := node.(*ast.StructType); isStruct {
			fields = append(fields, record.Fields.List...)
		}
	}

	// A mark at the end of a line is one field's, and an inner field comes before the one around it.
	for _, field := range slices.Backward(fields) {
		atEnd := field.Comment
		if early := untaken[line(field.Type.Pos())]; early != nil && field.Type.Pos() < early.Pos() && early.Pos() < field.Type.End() {
			atEnd = early // go/parser gives no field the comment in `Meta struct { //snapshot:skip`.
		}
		isAtEnd := hasDirective(atEnd, skipDirective)
		if isAtEnd {
			delete(untaken, line(atEnd.Pos()))
		}
		if isAtEnd || hasDirective(field.Doc, skipDirective) {
			for _, name := range fieldNames(field) {
				p.marked[name.Pos()] = true
			}
		}
	}
}

// An embedded field goes by its type's name.
func fieldNames(field *ast.Field) []*ast.Ident {
	if len(field.Names) > 0 {
		return field.Names
	}
	for node := range ast.Preorder(field.Type) {
		switch node := node.(type) {
		case *ast.SelectorExpr:
			return []*ast.Ident{node.Sel}
		case *ast.Ident:
			return []*ast.Ident{node}
		}
	}
	return nil
}

func (p *Package) IsMarked(field *types.Var) bool { return p.marked[field.Pos()] }

// HaveSameMarks takes two identical types. Structs with no name can be that, and be marked differently.
func (p *Package) HaveSameMarks(one, other types.Type) bool {
	type container interface{ Elem() types.Type }
	other = types.Unalias(other)
	switch one := types.Unalias(one).(type) {
	case *types.Struct:
		for i := range one.NumFields() {
			own, twin := one.Field(i), other.(*types.Struct).Field(i)
			if p.IsMarked(own) != p.IsMarked(twin) || !p.HaveSameMarks(own.Type(), twin.Type()) {
				return false
			}
		}
	case *types.Map:
		return p.HaveSameMarks(one.Key(), other.(*types.Map).Key()) && p.HaveSameMarks(one.Elem(), other.(container).Elem())
	case container:
		return p.HaveSameMarks(one.Elem(), other.(container).Elem())
	}
	return true
}
