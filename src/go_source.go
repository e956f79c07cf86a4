// The Go side of go_source.stet. It has to be one file, as stet builds no other with its types.
package main

import (
	"cmp"
	"go/ast"
	"go/constant"
	"go/token"
	"go/types"
	"maps"
	"reflect"
	"runtime"
	"slices"
	"strconv"
	"strings"

	"snapcheck/src/checked"
)

func Load(files []SourceFile, methodNames []string) (_ Package, err error) {
	var sources []checked.File
	for _, file := range files {
		sources = append(sources, checked.File(file))
	}
	source, problems := checked.Load(sources)
	if source == nil {
		for i, problem := range problems {
			problems[i] = strings.ToValidUTF8(problem, "\uFFFD")
		}
		return Package{}, InvalidPackage{problems}
	}

	defer func() {
		switch failure := recover().(type) {
		case nil:
		case InvalidPackage:
			err = failure
		default:
			panic(failure)
		}
	}()
	d := &describer{
		source:      source,
		typeIDs:     map[typeKey]Int{},
		typesByName: map[string][]Int{},
		functionIDs: map[functionKey]Int{},
		boxed:       map[Int]bool{},
	}
	for _, declaration := range source.Functions {
		isWanted := func(name string) bool { return strings.EqualFold(name, declaration.Name.Name) }
		if declaration.Recv != nil && slices.ContainsFunc(methodNames, isWanted) {
			d.addMethod(source.Defs[declaration.Name].(*types.Func))
		}
	}
	d.describeInterfaces()
	return d.out, nil
}

// A describer builds the Package, adding each thing when it's first needed.
type describer struct {
	source      *checked.Package
	out         Package
	typeIDs     map[typeKey]Int
	typesByName map[string][]Int
	functionIDs map[functionKey]Int
	described   []types.Type // by their ids
	boxed       map[Int]bool
	lastNumber  Int
}

// newNumber returns a Site or a Label that hasn't been used.
func (d *describer) newNumber() Int {
	d.lastNumber++
	return d.lastNumber
}

func (d *describer) position(at token.Pos) Position {
	position := d.source.Positions.PositionFor(at, false)
	return Position{position.Filename, position.Line}
}

func (d *describer) addMethod(method *types.Func) {
	described := Method{Owner: checked.Owner(method).Obj().Name(), Name: method.Name(), Position: d.position(method.Pos())}
	if d.source.ReturnsOwnType(method) {
		described.Function = _ptr(d.declaredMethod(method))
	}
	d.out.Methods = append(d.out.Methods, described)
}

// ---- Types

// A field's type is named as its own file writes it, since files may call an import different things.
type typeKey struct {
	t    types.Type
	file *token.File
}

func (d *describer) typeID(t types.Type) Int { return d.typeIDIn(t, nil) }

func (d *describer) typeIDIn(t types.Type, file *token.File) Int {
	t = types.Unalias(t)
	key := typeKey{t, file}
	if id, isKnown := d.typeIDs[key]; isKnown {
		return id
	}
	name := d.source.NameIn(t, file)
	for _, other := range d.typesByName[name] {
		// A field's type keeps its own marks. Any other is told from the rest just as Go would tell it.
		if types.Identical(t, d.described[other]) && (file == nil || d.source.HaveSameMarks(t, d.described[other])) {
			d.typeIDs[key] = other
			return other
		}
	}
	if named, isNamed := t.(*types.Named); isNamed {
		file = d.source.Positions.File(named.Obj().Pos())
		d.refuseIfEndless(named.Obj(), checked.TypeArguments{}.ApplyToList(named.TypeArgs()))
	}

	// The type gets its id before its parts do, since they may lead back to it.
	id := len(d.out.Types)
	d.typeIDs[key] = id
	d.typesByName[name] = append(d.typesByName[name], id)
	d.described = append(d.described, t)
	d.out.Types = append(d.out.Types, Type{Name: name, IsImmutable: d.source.IsImmutable(t), IsLock: checked.IsLock(t)})
	shape := d.shape(t, file)
	d.out.Types[id].Shape = shape
	return id
}

func (d *describer) refuseIfEndless(generic types.Object, given []types.Type) {
	if slices.ContainsFunc(given, d.source.IsEndless) {
		panic(InvalidPackage{[]string{"there's no end to the instances of " + generic.Name()}})
	}
}

func (d *describer) shape(t types.Type, file *token.File) Shape {
	switch {
	case checked.IsOpaque(t):
		return ShapeOpaque{}
	case checked.IsParameter(t):
		return ShapeParameter{}
	case checked.IsScalar(t):
		return ShapeScalar{}
	case checked.IsLock(t):
		return ShapeRecord{}
	}
	switch t := t.Underlying().(type) {
	case *types.Struct:
		var fields []Field
		for i := range t.NumFields() {
			if field := t.Field(i); field.Name() != "_" {
				id := d.typeIDIn(field.Type(), d.source.Positions.File(field.Pos()))
				fields = append(fields, Field{field.Name(), id, d.source.IsMarked(field)})
			}
		}
		return ShapeRecord{fields}
	case *types.Pointer:
		return ShapePointer{d.typeIDIn(t.Elem(), file)}
	case *types.Slice:
		return ShapeSlice{d.typeIDIn(t.Elem(), file)}
	case *types.Array:
		return ShapeArray{d.typeIDIn(t.Elem(), file), Int(t.Len())}
	case *types.Map:
		return ShapeMap{d.typeIDIn(t.Key(), file), d.typeIDIn(t.Elem(), file)}
	case *types.Chan:
		return ShapeChannel{}
	case *types.Signature:
		return ShapeFunction{}
	case *types.Interface:
		return ShapeInterface{} // describeInterfaces fills this in.
	}
	panic("no value has the type " + t.String())
}

// describeInterfaces comes last, when all that the functions put in interfaces is known.
func (d *describer) describeInterfaces() {
	boxed := slices.Sorted(maps.Keys(d.boxed))
	for id := 0; id < len(d.described); id++ { // Describing the implementers may add more.
		t := d.described[id]
		if !checked.IsInterface(t) {
			d.out.Types[id].Spellings = slices.DeleteFunc(slices.Clone(boxed), func(other Int) bool {
				return other == id || !d.source.MayBeSame(t, d.described[other])
			})
			continue
		}
		implementers, isOpen := d.source.Implementers(t)
		holds := Holdings{IsOpen: isOpen}
		for _, each := range implementers {
			holds.Implementers = append(holds.Implementers, d.typeID(each))
		}
		for _, each := range boxed {
			if d.source.MayHold(t, d.described[each]) || isOpen && d.source.HasUnreadMethods(d.described[each]) {
				holds.Boxed = append(holds.Boxed, each)
			}
		}
		d.out.Types[id].Shape = ShapeInterface{holds}
	}
}

// ---- Functions

// A functionKey is a declaration, a literal or a method's name, and the ids of the types it's for.
type functionKey struct {
	source any
	types  string
	usedAt token.Pos // A standard copier is lowered for each use, and all of its code is said to be there.
}

// A heading is all of a function but its body.
type heading struct {
	key           functionKey
	name          string
	start         token.Pos
	signature     *types.Signature // as it's declared
	typeArguments checked.TypeArguments
}

// A lowerer reduces one function's body to Statements. At anything that it can't express without
// hiding an effect, it panics with a Doubt, and the whole function is marked as unfollowed.
type lowerer struct {
	*describer
	heading
	function    Function
	sites       map[types.Object]Int
	returnLabel Int
	breakables  []breakable // the statements around the current one, outermost first
}

// A breakable is a loop or a switch. Only a loop has a label to continue at.
type breakable struct {
	name                      string
	breakLabel, continueLabel Int
}

func (d *describer) declaredMethod(method *types.Func) Int {
	owner, declared := checked.Owner(method), method.Origin()
	given := checked.TypeArguments{}.ApplyToList(owner.TypeArgs())
	return d.declaredFunction(declared, owner.Obj().Name()+"."+method.Name(), declared.Signature().RecvTypeParams(), given, token.NoPos)
}

// A generic function is lowered once for each list of types that it's given.
func (d *describer) declaredFunction(function *types.Func, name string, parameters *types.TypeParamList, given []types.Type, usedAt token.Pos) Int {
	d.refuseIfEndless(function, given)
	h := heading{key: functionKey{source: function, usedAt: usedAt}, name: name, start: function.Pos(), signature: function.Signature(), typeArguments: checked.TypeArguments{}}
	for i, t := range given {
		h.typeArguments[parameters.At(i)] = t
		h.key.types += strconv.Itoa(d.typeID(t)) + " "
	}
	return d.functionID(h, func(l *lowerer) Statement {
		body := d.source.Bodies[function]
		if body == nil {
			panic(l.doubtAt(function.Pos(), "a function with no body"))
		}
		if at, isFound := d.source.MistakeBetween(function.Pos(), body.End()); isFound && !checked.IsFromStub(function) {
			panic(l.doubtAt(at, mistake))
		}
		return l.block(body, l.returnLabel, l.statements(body.List))
	})
}

func (d *describer) functionID(h heading, lower func(*lowerer) Statement) Int {
	if id, isKnown := d.functionIDs[h.key]; isKnown {
		return id
	}
	id := len(d.out.Functions)
	d.functionIDs[h.key] = id
	d.out.Functions = append(d.out.Functions, Function{})

	l := &lowerer{describer: d, heading: h, sites: map[types.Object]Int{}, returnLabel: d.newNumber()}
	l.function.Name, l.function.Position = h.name, l.position(h.start)
	if receiver := h.signature.Recv(); receiver != nil {
		l.function.Parameters = l.variables(types.NewTuple(receiver))
	}
	l.function.Parameters = append(l.function.Parameters, l.variables(h.signature.Params())...)
	l.function.Results = l.variables(h.signature.Results())
	l.function.Body = l.body(lower)
	d.out.Functions[id] = l.function
	return id
}

const mistake = "code that doesn't seem to compile"

func (l *lowerer) body(lower func(*lowerer) Statement) (body Body) {
	defer func() {
		switch failure := recover().(type) {
		case nil:
		case Doubt:
			body = BodyUnfollowed{failure}
		case runtime.Error: // Lowering relies on the types, and go/types misses mistakes that involve imports.
			if !l.source.HasImports {
				panic(failure)
			}
			body = BodyUnfollowed{l.doubtAt(l.start, mistake)}
		default:
			panic(failure)
		}
	}()
	statement := lower(l)
	if isTooDeep(reflect.ValueOf(statement), maxNesting) {
		panic(l.doubtAt(l.start, "code that's nested so deeply"))
	}
	return BodyFollowed{statement}
}

// A value can only be passed to Stet if it has at most 256 levels, and the Package adds a few.
const maxNesting = 240

func isTooDeep(v reflect.Value, levels int) bool {
	switch v.Kind() {
	case reflect.Interface:
		return isTooDeep(v.Elem(), levels)
	case reflect.Slice:
		for i := range v.Len() {
			if isTooDeep(v.Index(i), levels) {
				return true
			}
		}
	case reflect.Struct:
		for i := range v.NumField() {
			if levels == 0 || isTooDeep(v.Field(i), levels-1) {
				return true
			}
		}
	}
	return false
}

func (l *lowerer) variables(tuple *types.Tuple) (variables []Variable) {
	for i := range tuple.Len() {
		variables = append(variables, Variable{l.site(tuple.At(i)), l.typeID(l.typeArguments.Apply(tuple.At(i).Type()))})
	}
	return variables
}

func (l *lowerer) site(variable types.Object) Int {
	if _, isKnown := l.sites[variable]; !isKnown {
		l.sites[variable] = l.newNumber()
	}
	return l.sites[variable]
}

func (l *lowerer) position(at token.Pos) Position {
	return l.describer.position(cmp.Or(l.key.usedAt, at))
}

func (l *lowerer) doubt(node ast.Node, reason string) Doubt { return l.doubtAt(node.Pos(), reason) }

func (l *lowerer) doubtAt(at token.Pos, reason string) Doubt {
	return Doubt{Position: l.position(at), Reason: reason}
}

func (l *lowerer) typeOf(e ast.Expr) types.Type { return l.typeArguments.Apply(l.source.TypeOf(e)) }

// ---- Statements

func (l *lowerer) at(node ast.Node, action Action) Statement {
	return Statement{l.position(node.Pos()), action}
}

func (l *lowerer) block(node ast.Node, label Int, body []Statement) Statement {
	return l.at(node, ActionBlock{label, body})
}

func (l *lowerer) statements(list []ast.Stmt) (lowered []Statement) {
	for _, s := range list {
		lowered = append(lowered, l.statement(s)...)
	}
	return lowered
}

func (l *lowerer) statement(s ast.Stmt) []Statement {
	switch s := s.(type) {
	case nil, *ast.EmptyStmt:
		return nil
	case *ast.BlockStmt:
		return l.statements(s.List)
	case *ast.ExprStmt:
		if call, isCall := ast.Unparen(s.X).(*ast.CallExpr); isCall && l.source.Builtin(call) == "panic" {
			return []Statement{l.at(s, ActionStop{})}
		}
		return []Statement{l.at(s, ActionEvaluate{l.expr(s.X)})}
	case *ast.IncDecStmt:
		return []Statement{l.assignment(s, l.place(s.X), ExprComputed{})}
	case *ast.AssignStmt:
		if s.Tok == token.ASSIGN || s.Tok == token.DEFINE {
			return l.assignments(s, s.Lhs, s.Rhs)
		}
		operands := l.exprs(s.Rhs...)
		if _, isName := s.Lhs[0].(*ast.Ident); isName { // Finding any other place again may have effects.
			operands = append(operands, l.expr(s.Lhs[0]))
		}
		return []Statement{l.assignment(s, l.place(s.Lhs[0]), ExprComputed{operands})}
	case *ast.DeclStmt:
		return l.declarations(s.Decl.(*ast.GenDecl))
	case *ast.ReturnStmt:
		return l.returnStatement(s)
	case *ast.IfStmt:
		return l.ifStatement(s)
	case *ast.BranchStmt:
		return []Statement{l.at(s, ActionLeave{l.jumpLabel(s)})}
	case *ast.LabeledStmt:
		return l.breakableStatement(s.Stmt, s.Label.Name)
	case *ast.SwitchStmt, *ast.TypeSwitchStmt, *ast.ForStmt, *ast.RangeStmt:
		return l.breakableStatement(s, "")
	case *ast.DeferStmt:
		if l.source.IsLocking(s.Call) { // The lock is found at once, and nothing else matters.
			return []Statement{l.at(s, ActionEvaluate{l.expr(s.Call)})}
		}
	}
	panic(l.doubt(s, "a defer, go, select or send statement"))
}

func (l *lowerer) ifStatement(s *ast.IfStmt) []Statement {
	lowered := l.statement(s.Init)
	condition, then, otherwise := l.condition(s.Cond), l.statement(s.Body), l.statement(s.Else)

	// A guarded assertion is lowered as if it can't fail, and gets its zero where it may have.
	if guard, isGuard := l.source.Guards[s]; isGuard {
		zero := l.assignment(s, PlaceLocal{l.site(guard.Value)}, ExprZero{})
		failure := l.at(s, ActionBranch{eitherWay(), []Statement{zero}, nil})
		if guard.IsForFailure {
			then = slices.Insert(then, 0, failure)
		} else {
			otherwise = slices.Insert(otherwise, 0, failure)
		}
	}
	return append(lowered, l.at(s, ActionBranch{condition, then, otherwise}))
}

func (l *lowerer) breakableStatement(s ast.Stmt, name string) []Statement {
	labels := breakable{name: name, breakLabel: l.newNumber()}
	inside := func(lower func() []Statement) []Statement {
		l.breakables = append(l.breakables, labels)
		body := lower()
		l.breakables = l.breakables[:len(l.breakables)-1]
		return []Statement{l.block(s, labels.breakLabel, body)}
	}

	switch s := s.(type) {
	case *ast.SwitchStmt:
		return inside(func() []Statement { return l.switchStatement(s) })
	case *ast.TypeSwitchStmt:
		return inside(func() []Statement { return l.typeSwitch(s) })
	case *ast.ForStmt:
		labels.continueLabel = l.newNumber()
		return inside(func() []Statement { return l.forStatement(s, labels) })
	case *ast.RangeStmt:
		labels.continueLabel = l.newNumber()
		return inside(func() []Statement { return l.rangeStatement(s, labels) })
	}
	return l.statement(s)
}

func (l *lowerer) jumpLabel(s *ast.BranchStmt) Int {
	for _, around := range slices.Backward(l.breakables) {
		if s.Label != nil && s.Label.Name != around.name {
			continue
		}
		if s.Tok == token.BREAK {
			return around.breakLabel
		}
		if s.Tok == token.CONTINUE && around.continueLabel != 0 {
			return around.continueLabel
		}
	}
	panic(l.doubt(s, "a "+s.Tok.String()))
}

// switchCase runs `body` and leaves the switch if the condition holds.
func (l *lowerer) switchCase(node ast.Node, condition Condition, body []Statement) Statement {
	leave := l.at(node, ActionLeave{l.breakables[len(l.breakables)-1].breakLabel})
	return l.at(node, ActionBranch{condition, append(body, leave), nil})
}

func (l *lowerer) switchStatement(s *ast.SwitchStmt) []Statement {
	lowered := l.statement(s.Init)
	matches := l.condition
	if s.Tag != nil {
		tag := l.newNumber()
		lowered = append(lowered, l.at(s, ActionDeclare{tag, l.expr(s.Tag)}))
		matches = func(e ast.Expr) Condition {
			return l.comparison(s.Tag, e, ExprContent{PlaceLocal{tag}})
		}
	}

	var otherwise []Statement
	for _, clause := range s.Body.List {
		clause := clause.(*ast.CaseClause)
		if clause.List == nil {
			otherwise = l.statements(clause.Body)
			continue
		}
		lowered = append(lowered, l.switchCase(clause, anyMatch(clause.List, matches), l.statements(clause.Body)))
	}
	return append(lowered, otherwise...)
}

func (l *lowerer) assignment(node ast.Node, place Place, value Expr) Statement {
	return l.at(node, ActionAssign{[]Place{place}, []Expr{value}})
}

func (l *lowerer) declarations(declaration *ast.GenDecl) (lowered []Statement) {
	if declaration.Tok == token.TYPE && len(l.typeArguments) > 0 {
		panic(l.doubt(declaration, "a type that's declared in a generic function"))
	}
	if declaration.Tok != token.VAR {
		return nil
	}
	for _, spec := range declaration.Specs {
		spec := spec.(*ast.ValueSpec)
		var names []ast.Expr
		for _, name := range spec.Names {
			names = append(names, name)
		}
		lowered = append(lowered, l.assignments(spec, names, spec.Values)...)
	}
	return lowered
}

// assignments declares the variables that are new on the left, and then assigns to all of it.
func (l *lowerer) assignments(node ast.Node, left, right []ast.Expr) (lowered []Statement) {
	var places []Place
	var wanted []types.Type
	for _, e := range left {
		place, t := l.destination(e, &lowered)
		places, wanted = append(places, place), append(wanted, t)
	}
	if len(right) == 0 {
		return lowered
	}
	return append(lowered, l.at(node, ActionAssign{places, l.values(right, wanted)}))
}

// destination lowers what's assigned to, and adds its declaration to `before` if it's a new
// variable. The type is nil for `_`.
func (l *lowerer) destination(e ast.Expr, before *[]Statement) (Place, types.Type) {
	if name, isName := ast.Unparen(e).(*ast.Ident); isName {
		if name.Name == "_" {
			return l.temporary(ExprZero{}), nil
		}
		if variable := l.source.Defs[name]; variable != nil {
			*before = append(*before, l.at(e, ActionDeclare{l.site(variable), ExprZero{}}))
			return PlaceLocal{l.site(variable)}, l.typeOf(e)
		}
	}
	return l.place(e), l.typeOf(e)
}

func (l *lowerer) returnStatement(s *ast.ReturnStmt) []Statement {
	leave := l.at(s, ActionLeave{l.returnLabel})
	if len(s.Results) == 0 {
		return []Statement{leave}
	}
	var places []Place
	var wanted []types.Type
	for _, result := range l.function.Results {
		places = append(places, PlaceLocal{result.Site})
		wanted = append(wanted, l.described[result.TypeID])
	}
	return []Statement{l.at(s, ActionAssign{places, l.values(s.Results, wanted)}), leave}
}

// anyMatch splits the list in halves, so that a long one doesn't nest deeply.
func anyMatch(list []ast.Expr, matches func(ast.Expr) Condition) Condition {
	if len(list) == 1 {
		return matches(list[0])
	}
	half := len(list) / 2
	return disjunction(anyMatch(list[:half], matches), anyMatch(list[half:], matches))
}

// ---- Loops

func (l *lowerer) loop(node ast.Node, kind LoopKind, body ...Statement) Statement {
	return l.at(node, ActionRepeat{Loop{l.newNumber(), kind, body}})
}

func (l *lowerer) iteration(body *ast.BlockStmt, labels breakable) Statement {
	return l.block(body, labels.continueLabel, l.statements(body.List))
}

func (l *lowerer) forStatement(s *ast.ForStmt, labels breakable) []Statement {
	if index, count := l.source.Counting(s); index != nil {
		return []Statement{l.loop(s, LoopKindCounted{l.expr(count), l.site(index)}, l.iteration(s.Body, labels))}
	}

	// Each iteration has its own copy of the variables that the loop declares.
	lowered := l.statement(s.Init)
	end := l.statement(s.Post)
	var start []Statement
	for _, variable := range l.source.Declared(s.Init) {
		carried := PlaceLocal{l.site(variable)}
		delete(l.sites, variable)
		start = append(start, l.at(s, ActionDeclare{l.site(variable), ExprContent{carried}}))
		end = slices.Insert(end, 0, l.assignment(s, carried, ExprContent{PlaceLocal{l.site(variable)}}))
	}
	if s.Cond != nil {
		start = append(start, l.at(s, ActionBranch{l.condition(s.Cond), nil, []Statement{l.at(s, ActionLeave{labels.breakLabel})}}))
	}
	return append(lowered, l.loop(s, LoopKindEndless{}, slices.Concat(start, []Statement{l.iteration(s.Body, labels)}, end)...))
}

func (l *lowerer) rangeStatement(s *ast.RangeStmt, labels breakable) []Statement {
	held, at := PlaceLocal{l.newNumber()}, l.newNumber()
	container, key := ExprContent{held}, Expr(ExprContent{PlaceLocal{at}})
	var kind LoopKind
	var item Expr
	var keyType, itemType types.Type = types.Typ[types.Int], nil

	array, rangedType := throughPointer(held, l.typeOf(s.X))
	switch t := rangedType.Underlying().(type) {
	case *types.Slice:
		kind, item, itemType = LoopKindCounted{ExprLength{container}, at}, ExprContent{PlaceSliceItem{container, key}}, t.Elem()
	case *types.Array:
		items := ExprSliceOfArray{array, Int(t.Len())}
		kind, item, itemType = LoopKindCounted{ExprNumber{Int(t.Len())}, at}, ExprContent{PlaceSliceItem{items, key}}, t.Elem()
	case *types.Map:
		kind, item, keyType, itemType = LoopKindKeyed{container, at}, ExprContent{PlaceMapItem{container, key, l.newNumber()}}, t.Key(), t.Elem()
	case *types.Basic:
		kind, item, keyType, itemType = LoopKindCounted{container, at}, ExprComputed{}, t, types.Typ[types.Rune]
		if checked.IsOpaque(t) {
			item = l.opaqueItem(s.X, container, ExprComputed{})
			kind, key, itemType = LoopKindCounted{ExprComputed{}, at}, item, t
		}
	default:
		panic(l.doubt(s, "a loop over a "+l.source.Name(rangedType)))
	}

	var body []Statement
	var both ActionAssign
	bind := func(e ast.Expr, value Expr, from types.Type) {
		if e != nil {
			place, to := l.destination(e, &body)
			both.Places, both.Values = append(both.Places, place), append(both.Values, l.convert(e, value, from, to))
		}
	}
	bind(s.Key, key, keyType)
	bind(s.Value, item, itemType)
	body = append(body, l.at(s, both), l.iteration(s.Body, labels))
	return []Statement{l.at(s, ActionDeclare{held.Site, l.expr(s.X)}), l.loop(s, kind, body...)}
}

// ---- Conditions

// eitherWay evaluates its operands, and then may or may not hold, which shows nothing about them.
// That's so of a test for zero of a computed value, since nothing is known of what that is.
func eitherWay(operands ...Expr) Condition { return ConditionIsZero{ExprComputed{operands}} }

func (l *lowerer) condition(e ast.Expr) Condition {
	switch e := ast.Unparen(e).(type) {
	case *ast.UnaryExpr:
		if e.Op == token.NOT {
			return ConditionNegation{l.condition(e.X)}
		}
	case *ast.BinaryExpr:
		switch e.Op {
		case token.LAND:
			return ConditionConjunction{l.condition(e.X), l.condition(e.Y)}
		case token.LOR:
			return disjunction(l.condition(e.X), l.condition(e.Y))
		case token.EQL:
			return l.comparison(e.X, e.Y, l.exprAs(e.X, e.Y))
		case token.NEQ:
			return ConditionNegation{l.comparison(e.X, e.Y, l.exprAs(e.X, e.Y))}
		case token.LSS:
			return less(l.expr(e.X), l.expr(e.Y))
		case token.GTR:
			return greater(l.expr(e.X), l.expr(e.Y))
		case token.LEQ:
			return ConditionNegation{greater(l.expr(e.X), l.expr(e.Y))}
		case token.GEQ:
			return ConditionNegation{less(l.expr(e.X), l.expr(e.Y))}
		}
	}
	return ConditionIsTrue{l.expr(e)}
}

func less(left, right Expr) Condition {
	if _, isZero := left.(ExprZero); isZero {
		return ConditionIsPositive{right}
	}
	if number, isNumber := right.(ExprNumber); isNumber && number.Value == 1 {
		return ConditionNegation{ConditionIsPositive{left}}
	}
	return eitherWay(left, right)
}

// The sides can only change places if one is a constant, since both may have effects.
func greater(left, right Expr) Condition {
	_, isNumber := left.(ExprNumber)
	if _, isZero := right.(ExprZero); isZero || isNumber {
		return less(right, left)
	}
	return eitherWay(left, right)
}

// exprAs lowers what's compared with `other`. An interface that holds a zero isn't nil.
func (l *lowerer) exprAs(e, other ast.Expr) Expr {
	if types.IsInterface(l.typeOf(other)) && !types.IsInterface(l.typeOf(e)) && !l.source.Types[e].IsNil() {
		return ExprComputed{l.exprs(e)}
	}
	return l.expr(e)
}

func equal(t types.Type, left, right Expr) Condition {
	switch left.(type) {
	case ExprZero, ExprTruth:
		left, right = right, left
	}
	switch right.(type) {
	case ExprTruth:
		return ConditionIsTrue{left}
	case ExprZero:
		if checked.Is(t, types.IsBoolean) {
			return ConditionNegation{ConditionIsTrue{left}}
		}
		if checked.IsOpaque(t) { // What's taken for its zero may be an empty map, which isn't nil.
			return ConditionConjunction{ConditionIsZero{left}, eitherWay()}
		}
		return ConditionIsZero{left}
	}
	return eitherWay(left, right)
}

func disjunction(first, second Condition) Condition {
	return ConditionNegation{ConditionConjunction{ConditionNegation{first}, ConditionNegation{second}}}
}

// ---- Places

func (l *lowerer) temporary(initial Expr) PlaceTemporary {
	return PlaceTemporary{l.newNumber(), initial}
}

func (l *lowerer) place(e ast.Expr) Place {
	if place := l.existingPlace(e); place != nil {
		return place
	}
	return l.temporary(l.expr(e))
}

// existingPlace returns nil if the expression only has a value.
func (l *lowerer) existingPlace(e ast.Expr) Place {
	if l.source.IsImportedName(e) {
		return PlaceGlobal{Doubt{Position: l.position(e.Pos()), Reason: "the imported name " + checked.Written(e), IsImportedName: true}}
	}
	switch e := ast.Unparen(e).(type) {
	case *ast.Ident:
		if variable, isVariable := l.source.Uses[e].(*types.Var); isVariable {
			if variable.Parent() == l.source.Root.Scope() {
				return PlaceGlobal{l.doubt(e, "the package variable "+e.Name)}
			}
			return PlaceLocal{l.site(variable)}
		}
	case *ast.StarExpr:
		return PlaceTarget{l.expr(e.X)}
	case *ast.SelectorExpr:
		if l.isUnread(e) {
			return PlaceTarget{l.unknown(e, l.unreadOwners(e, false)...)}
		}
		if selection := l.source.Selections[e]; selection != nil && selection.Kind() == types.FieldVal {
			place, _ := members(l.place(e.X), l.typeOf(e.X), selection.Index())
			return place
		}
	case *ast.IndexExpr:
		switch t := l.typeOf(e.X).Underlying().(type) {
		case *types.Map:
			return PlaceMapItem{l.expr(e.X), l.valueAs(e.Index, t.Key()), l.newNumber()}
		case *types.Slice, *types.Array, *types.Pointer, *types.Basic:
			if checked.IsScalar(t) {
				return l.temporary(ExprComputed{l.exprs(e.X, e.Index)})
			}
			return PlaceSliceItem{l.slice(e.X), l.expr(e.Index)}
		}
	}
	return nil
}

// members follows a selector through its embedded fields, and any pointers on the way.
func members(place Place, t types.Type, indexes []int) (Place, types.Type) {
	for _, index := range indexes {
		place, t = throughPointer(place, t)
		field := t.Underlying().(*types.Struct).Field(index)
		place, t = PlaceMember{place, field.Name()}, field.Type()
	}
	return place, t
}

func throughPointer(place Place, t types.Type) (Place, types.Type) {
	if pointer, isPointer := t.Underlying().(*types.Pointer); isPointer {
		return PlaceTarget{ExprContent{place}}, pointer.Elem()
	}
	return place, t
}

// ---- Expressions

func (l *lowerer) exprs(list ...ast.Expr) (lowered []Expr) {
	for _, e := range list {
		if e != nil {
			lowered = append(lowered, l.expr(e))
		}
	}
	return lowered
}

// values lowers the expressions that are assigned or passed to variables of the wanted types. One
// expression may give several values, as a record whose members are named 0, 1 and so on.
func (l *lowerer) values(list []ast.Expr, wanted []types.Type) (lowered []Expr) {
	if len(list) == len(wanted) {
		for i, e := range list {
			lowered = append(lowered, l.valueAs(e, wanted[i]))
		}
		return lowered
	}

	tuple := l.temporary(l.tuple(list[0]))
	var holder Place = tuple
	_, isCall := ast.Unparen(list[0]).(*ast.CallExpr)
	for i, t := range wanted {
		var member Place = PlaceMember{holder, strconv.Itoa(i)}
		from := checked.Untold
		if known, isKnown := l.typeOf(list[0]).(*types.Tuple); isKnown {
			from = known.At(i).Type()
		} else if isCall { // An imported call's results are all alike.
			member = holder
		}
		lowered = append(lowered, l.convert(list[0], ExprContent{member}, from, t))
		holder = PlaceLocal{tuple.Site}
	}
	return lowered
}

// tuple lowers a call with several results, or the right side of `v, ok := …`.
func (l *lowerer) tuple(e ast.Expr) Expr {
	if _, isCall := ast.Unparen(e).(*ast.CallExpr); isCall {
		return l.expr(e)
	}
	var value, ok Expr = nil, ExprComputed{}
	if assertion, isAssertion := ast.Unparen(e).(*ast.TypeAssertExpr); isAssertion {
		value = l.assertion(assertion, true)
		if unbox, isFollowed := value.(ExprUnbox); isFollowed {
			held := l.temporary(unbox.Operand)
			value = ExprUnbox{ExprContent{held}, unbox.TypeID, unbox.OrZero}
			ok = ExprTest{l.holds(ExprContent{PlaceLocal{held.Site}}, l.typeOf(assertion.Type), l.typeOf(assertion.X))}
		}
	} else {
		value = l.expr(e)
	}
	return ExprRecord{[]Member{{"0", value}, {"1", ok}}}
}

func (l *lowerer) valueAs(e ast.Expr, wanted types.Type) Expr {
	if l.source.Types[e].IsNil() {
		return ExprZero{}
	}
	return l.convert(e, l.expr(e), l.typeOf(e), wanted)
}

// convert does what Go does when it assigns a value to a variable of another type.
func (l *lowerer) convert(node ast.Expr, value Expr, from, to types.Type) Expr {
	if to != nil && (checked.IsOpaque(from) || checked.IsOpaque(to)) {
		return l.convertOpaque(node, value, from, to)
	}
	if to == nil || !checked.IsInterface(to) || checked.IsInterface(from) {
		return value
	}
	if checked.IsParameter(from) {
		return l.unfollowed(node, "a type parameter that's put in an interface", value)
	}
	return l.box(value, types.Default(from))
}

func (l *lowerer) unfollowed(node ast.Node, reason string, operands ...Expr) Expr {
	return ExprUnfollowed{l.doubt(node, reason), operands}
}

func (l *lowerer) expr(e ast.Expr) Expr {
	if known := l.source.Types[e]; known.IsNil() || known.Value != nil && checked.IsZero(known.Value) {
		return ExprZero{}
	} else if known.Value != nil && known.Value.Kind() != constant.Unknown {
		if count, isCount := checked.Count(known.Value); isCount {
			return ExprNumber{count}
		} else if checked.Is(known.Type, types.IsBoolean) {
			return ExprTruth{}
		}
		return ExprConstant{}
	}
	if value := l.opaqueExpr(e); value != nil {
		return value
	}
	if place := l.existingPlace(e); place != nil {
		return ExprContent{place}
	}

	switch e := e.(type) {
	case *ast.ParenExpr:
		return l.expr(e.X)
	case *ast.CompositeLit:
		return l.literal(e, l.typeOf(e))
	case *ast.UnaryExpr:
		if e.Op == token.AND {
			return ExprAddress{l.place(e.X)}
		} else if e.Op == token.NOT {
			return ExprTest{l.condition(e)}
		} else if e.Op != token.ARROW {
			return ExprComputed{l.exprs(e.X)}
		}
	case *ast.BinaryExpr:
		if e.Op == token.LAND || e.Op == token.LOR || checked.IsInterface(l.typeOf(e.X)) && (e.Op == token.EQL || e.Op == token.NEQ) {
			return ExprTest{l.condition(e)}
		}
		left := l.expr(e.X)
		if sum, isComputed := left.(ExprComputed); isComputed { // This keeps a long sum flat.
			return ExprComputed{append(sum.Operands, l.expr(e.Y))}
		}
		return ExprComputed{[]Expr{left, l.expr(e.Y)}}
	case *ast.TypeAssertExpr:
		return l.assertion(e, false)
	case *ast.SliceExpr:
		return l.reslice(e)
	case *ast.CallExpr:
		if l.source.Types[e.Fun].IsType() {
			return l.conversion(e.Args[0], l.typeOf(e.Fun))
		} else if name := l.source.Builtin(e); name != "" {
			return l.builtin(name, e)
		}
		return l.call(e)
	case *ast.Ident:
		function := l.source.Uses[e].(*types.Func)
		given := l.typeArguments.ApplyToList(l.source.Instances[e].TypeArgs)
		usedAt := token.NoPos
		if checked.IsFromStub(function) {
			usedAt = e.Pos()
		}
		return ExprFunction{l.declaredFunction(function, function.Name(), function.Signature().TypeParams(), given, usedAt)}
	case *ast.IndexListExpr:
		return l.expr(e.X)
	case *ast.IndexExpr:
		if _, isGeneric := l.source.TypeOf(e.X).(*types.Signature); isGeneric {
			return l.expr(e.X)
		}
	case *ast.FuncLit:
		return l.functionLiteral(e)
	case *ast.SelectorExpr:
		if l.source.IsQualified(e) {
			return l.expr(e.Sel)
		}
		if l.source.Selections[e].Kind() == types.MethodExpr {
			return ExprFunction{l.forwarder(e, l.typeOf(e.X), e.Sel.Name)}
		}
		_, receiver := l.method(e, l.place(e.X), l.typeOf(e.X), e.Sel.Name)
		return l.unfollowed(e, "a method value", receiver)
	}
	panic(l.doubt(e, "an expression that isn't followed"))
}

func (l *lowerer) literal(e *ast.CompositeLit, t types.Type) Expr {
	if checked.IsOpaque(t) || checked.IsScalar(t) { // A time is a scalar.
		return l.opaqueLiteral(e)
	}
	switch t := t.Underlying().(type) {
	case *types.Pointer: // an item of another literal, with its & left out
		return ExprAddress{l.temporary(l.literal(e, t.Elem()))}
	case *types.Struct:
		var members []Member
		for i, element := range e.Elts {
			if pair, isPair := element.(*ast.KeyValueExpr); isPair {
				_, indexes, _ := types.LookupFieldOrMethod(t, false, l.source.Root, pair.Key.(*ast.Ident).Name)
				i, element = indexes[0], pair.Value
			}
			field := t.Field(i)
			members = append(members, Member{field.Name(), l.valueAs(element, field.Type())})
		}
		return ExprRecord{members}
	case *types.Array:
		items, _ := l.source.Items(e)
		return ExprArray{l.items(items, t.Elem(), Int(t.Len()))}
	case *types.Slice:
		items, length := l.source.Items(e)
		return ExprList{l.newNumber(), ExprNumber{length}, l.items(items, t.Elem(), length)}
	case *types.Map:
		var entries []Entry
		for _, element := range e.Elts {
			pair := element.(*ast.KeyValueExpr)
			entries = append(entries, Entry{l.valueAs(pair.Key, t.Key()), l.valueAs(pair.Value, t.Elem())})
		}
		return ExprMap{l.newNumber(), entries}
	}
	panic(l.doubt(e, "a literal of a type parameter"))
}

func (l *lowerer) items(given []ast.Expr, itemType types.Type, length Int) (items []Expr) {
	for _, item := range given {
		items = append(items, l.valueAs(item, itemType))
	}
	if len(items) < length {
		items = append(items, ExprZero{})
	}
	return items
}

// ---- Calls

func (l *lowerer) call(e *ast.CallExpr) Expr {
	if call := l.opaqueCall(e); call != nil {
		return call
	}
	signature, isFunction := l.typeOf(e.Fun).Underlying().(*types.Signature)
	if !isFunction {
		panic(l.doubt(e, "a call of a type parameter"))
	}
	selector, _ := ast.Unparen(e.Fun).(*ast.SelectorExpr)
	if selection := l.source.Selections[selector]; selection != nil && selection.Kind() == types.MethodVal {
		callee, receiver := l.method(e, l.place(selector.X), l.typeOf(selector.X), selector.Sel.Name)
		return ExprCall{l.newNumber(), callee, append([]Expr{receiver}, l.arguments(e, signature)...)}
	}
	return ExprCall{l.newNumber(), l.expr(e.Fun), l.arguments(e, signature)}
}

// arguments returns one for each parameter, so a variadic function's last is a slice.
func (l *lowerer) arguments(e *ast.CallExpr, signature *types.Signature) []Expr {
	var wanted []types.Type
	for i := range signature.Params().Len() {
		wanted = append(wanted, signature.Params().At(i).Type())
	}
	if !signature.Variadic() || e.Ellipsis.IsValid() || len(wanted) > 1 && l.source.MayBeTuple(e.Args) {
		return l.values(e.Args, wanted)
	}

	fixed, count := len(wanted)-1, len(e.Args)
	if count == 1 && checked.IsTuple(l.typeOf(e.Args[0])) {
		count = l.typeOf(e.Args[0]).(*types.Tuple).Len()
	}
	rest := slices.Repeat([]types.Type{wanted[fixed].(*types.Slice).Elem()}, count-fixed)
	values := l.values(e.Args, append(wanted[:fixed], rest...))
	if len(rest) == 0 {
		return append(values, ExprZero{})
	}
	return append(values[:fixed:fixed], ExprList{l.newNumber(), ExprNumber{len(rest)}, values[fixed:]})
}

// method finds a method of the value that's in `place`, and the receiver to pass to it.
func (l *lowerer) method(node ast.Node, place Place, t types.Type, name string) (callee, receiver Expr) {
	found, indexes, _ := types.LookupFieldOrMethod(t, true, l.source.Root, name)
	method := found.(*types.Func)
	place, t = members(place, t, indexes[:len(indexes)-1])
	if checked.IsParameter(t) {
		return l.unfollowed(node, "a method of a type parameter"), ExprContent{place}
	}
	if checked.IsInterface(t) {
		return ExprFunction{l.forwarder(node, t, name)}, ExprContent{place}
	}

	place, _ = throughPointer(place, t)
	callee = ExprFunction{l.declaredMethod(method)}
	if _, wantsPointer := types.Unalias(method.Signature().Recv().Type()).(*types.Pointer); wantsPointer {
		return callee, ExprAddress{place}
	}
	return callee, ExprContent{place}
}

// forwarder makes the function that `T.Name` stands for, whose first parameter is the receiver.
func (l *lowerer) forwarder(node ast.Node, t types.Type, name string) Int {
	found, _, _ := types.LookupFieldOrMethod(t, true, l.source.Root, name)
	method := found.(*types.Func).Signature()
	receiver := types.NewParam(node.Pos(), l.source.Root, "", t)
	signature := types.NewSignatureType(receiver, nil, nil, method.Params(), method.Results(), method.Variadic())
	key := functionKey{source: name, types: strconv.Itoa(l.typeID(t))}
	h := heading{key, l.source.Name(checked.WithoutPointer(t)) + "." + name, node.Pos(), signature, nil}
	return l.functionID(h, func(l *lowerer) Statement {
		place := PlaceLocal{l.site(receiver)}
		if checked.IsInterface(t) {
			return l.block(node, l.returnLabel, l.dispatch(node, ExprContent{place}, t, name))
		}
		callee, passed := l.method(node, place, t, name)
		return l.block(node, l.returnLabel, l.forward(node, callee, passed))
	})
}

// forward passes the function's parameters on to a method, and returns its results.
func (l *lowerer) forward(node ast.Node, callee, receiver Expr) []Statement {
	call := ExprCall{l.newNumber(), callee, []Expr{receiver}}
	for _, parameter := range l.function.Parameters[1:] {
		call.Arguments = append(call.Arguments, ExprContent{PlaceLocal{parameter.Site}})
	}

	returned := PlaceLocal{l.newNumber()}
	lowered := []Statement{l.at(node, ActionDeclare{returned.Site, call})}
	for i, result := range l.function.Results {
		var value Place = returned
		if len(l.function.Results) > 1 {
			value = PlaceMember{returned, strconv.Itoa(i)}
		}
		lowered = append(lowered, l.assignment(node, PlaceLocal{result.Site}, ExprContent{value}))
	}
	return append(lowered, l.at(node, ActionLeave{l.returnLabel}))
}

// A closure may change the variables that it captures at any time, so it's given their addresses.
func (l *lowerer) functionLiteral(e *ast.FuncLit) Expr {
	var captured []Expr
	for _, variable := range l.source.Captured(e) {
		captured = append(captured, ExprAddress{PlaceLocal{l.site(variable)}})
	}
	if len(captured) > 0 {
		return l.unfollowed(e, "a closure", captured...)
	}
	h := heading{functionKey{source: e, types: l.key.types}, "a function literal", e.Pos(), l.source.TypeOf(e).(*types.Signature), l.typeArguments}
	return ExprFunction{l.functionID(h, func(l *lowerer) Statement {
		return l.block(e, l.returnLabel, l.statements(e.Body.List))
	})}
}

// ---- Interfaces

func (l *lowerer) box(value Expr, t types.Type) Expr {
	l.boxed[l.typeID(t)] = true
	return ExprBox{l.newNumber(), l.typeID(t), value}
}

func (l *lowerer) holds(value Expr, t, holder types.Type) Condition {
	return ConditionHolds{value, l.typeID(t), l.typeID(holder)}
}

// comparison lowers x == y, where `left` is the value of x. An interface can only be equal to a struct,
// or a pointer to one, if it holds that type.
func (l *lowerer) comparison(x, y ast.Expr, left Expr) Condition {
	holder, t, right := l.unboxedType(y), l.unboxedType(x), l.exprAs(y, x)
	value := ExprAfter{left, right}
	if checked.IsInterface(t) {
		first := l.temporary(left)
		holder, t = t, holder
		value = ExprAfter{ExprAfter{ExprContent{first}, right}, ExprContent{PlaceLocal{first.Site}}}
	}
	record, isRecord := checked.WithoutPointer(t).Underlying().(*types.Struct)
	if !isRecord || !checked.IsInterface(holder) {
		return equal(l.typeOf(x), left, right)
	}
	if record == t.Underlying() && record.NumFields() == 0 {
		return l.holds(value, t, holder)
	}
	return ConditionConjunction{l.holds(value, t, holder), eitherWay()}
}

// unboxedType looks through a conversion to an interface.
func (l *lowerer) unboxedType(e ast.Expr) types.Type {
	if call, isCall := ast.Unparen(e).(*ast.CallExpr); isCall && l.source.Types[call.Fun].IsType() && checked.IsInterface(l.typeOf(e)) {
		e = call.Args[0]
	}
	return l.typeOf(e)
}

func (l *lowerer) assertion(e *ast.TypeAssertExpr, orZero bool) Expr {
	t := l.typeOf(e.Type)
	if checked.IsOpaque(l.typeOf(e.X)) || checked.MayBeInterface(t) {
		return l.unknown(e, l.expr(e.X))
	}
	if !types.IsInterface(t) {
		operand := l.expr(e.X)
		if checked.MayBeInterface(checked.WithoutPointer(t)) { // It may have been put there under another name.
			operand = l.hidden(e, operand)
		}
		return ExprUnbox{operand, l.typeID(t), orZero && !l.source.IsGuarded[e]}
	}
	if checked.IsInterface(t) && !orZero {
		return l.expr(e.X)
	}
	return l.unfollowed(e, "a test for an interface or a type parameter", l.expr(e.X))
}

// dispatch calls the method of whichever type an interface holds.
func (l *lowerer) dispatch(node ast.Node, value Expr, t types.Type, name string) (lowered []Statement) {
	implementers, isOpen := l.source.Implementers(t)
	for _, each := range implementers {
		callee, receiver := l.method(node, l.temporary(ExprUnbox{value, l.typeID(each), false}), each, name)
		lowered = append(lowered, l.at(node, ActionBranch{l.holds(value, each, t), l.forward(node, callee, receiver), nil}))
	}
	if isOpen {
		return append(lowered, l.forward(node, l.unfollowed(node, "a call through an interface"), value)...)
	}
	return append(lowered, l.at(node, ActionStop{}))
}

// typeSwitch lowers a clause once for each type that it takes, so that `return x` is judged by the
// type that x holds there.
func (l *lowerer) typeSwitch(s *ast.TypeSwitchStmt) []Statement {
	on := switched{checked.Subject(s), PlaceLocal{l.newNumber()}}
	lowered := append(l.statement(s.Init), l.at(s, ActionDeclare{on.held.Site, l.expr(on.subject)}))
	if checked.IsOpaque(l.typeOf(on.subject)) {
		lowered = append(lowered, l.assignment(s, on.held, l.unknown(on.subject, on.value())))
	}

	var otherwise *ast.CaseClause
	for _, clause := range s.Body.List {
		clause := clause.(*ast.CaseClause)
		if clause.List == nil {
			otherwise = clause
		}
		for _, e := range clause.List {
			condition, t := l.typeTest(on, e)
			lowered = append(lowered, l.switchCase(e, condition, l.typeClause(on, clause, t)))
		}
	}

	// If all the types that are left are known, each is a case of the default's. Only nil gets past those.
	if left, isOpen := l.typesLeft(s); !isOpen && (otherwise != nil || len(left) == 0) {
		for _, t := range left {
			lowered = append(lowered, l.switchCase(s, l.holds(on.value(), t, l.typeOf(on.subject)), l.typeClause(on, otherwise, t)))
		}
		lowered = append(lowered, l.at(s, ActionBranch{ConditionIsZero{on.value()}, nil, []Statement{l.at(s, ActionStop{})}}))
	}
	if otherwise != nil {
		lowered = append(lowered, l.typeClause(on, otherwise, nil)...)
	}
	return lowered
}

// A type switch evaluates its subject once, and keeps it in a variable of its own.
type switched struct {
	subject ast.Expr
	held    PlaceLocal
}

func (on switched) value() Expr { return ExprContent{on.held} }

// typeTest lowers one entry of a case's list. The type is nil if a match doesn't show which is held.
func (l *lowerer) typeTest(on switched, e ast.Expr) (Condition, types.Type) {
	switch t := l.typeOf(e); {
	case l.source.Types[e].IsNil():
		return ConditionIsZero{on.value()}, nil
	case checked.IsParameter(t):
		panic(l.doubt(e, "a test for a type parameter"))
	case checked.IsInterface(t) || checked.MayBeInterface(t):
		return eitherWay(), nil
	default:
		return l.holds(on.value(), t, l.typeOf(on.subject)), t
	}
}

// typeClause lowers a clause for when the subject holds a t, or for any type if that's nil.
func (l *lowerer) typeClause(on switched, clause *ast.CaseClause, t types.Type) []Statement {
	return append(l.typeBindings(on, clause, t), l.statements(clause.Body)...)
}

// typeBindings declares the clause's variable. It also puts what the subject holds back in it, boxed as
// a t, so that the type is known wherever the clause uses the subject itself.
func (l *lowerer) typeBindings(on switched, clause *ast.CaseClause, t types.Type) (lowered []Statement) {
	bound := on.value()
	if t != nil {
		unboxed := ExprUnbox{on.value(), l.typeID(t), false}
		lowered = append(lowered, l.assignment(clause, on.held, l.box(unboxed, t)))
		if variable, isLocal := l.existingPlace(on.subject).(PlaceLocal); isLocal && !checked.IsOpaque(l.typeOf(on.subject)) {
			lowered = append(lowered, l.assignment(clause, variable, on.value()))
		}
		if len(clause.List) == 1 { // Otherwise Go gives the variable the subject's type.
			bound = unboxed
		}
	}
	if variable := l.source.Implicits[clause]; variable != nil {
		if checked.IsOpaque(l.typeArguments.Apply(variable.Type())) {
			bound = l.hidden(on.subject, bound)
		}
		lowered = append(lowered, l.at(clause, ActionDeclare{l.site(variable), bound}))
	}
	return lowered
}

// typesLeft returns the package's types that the subject may hold and that no case surely takes, and
// says whether it may hold others too.
func (l *lowerer) typesLeft(s *ast.TypeSwitchStmt) (left []types.Type, isOpen bool) {
	left, isOpen = l.source.Implementers(l.typeOf(checked.Subject(s)))
	for _, e := range checked.Cases(s.Body) {
		t := l.typeOf(e)
		if !checked.IsInterface(t) && !checked.MayBeInterface(t) {
			left = slices.DeleteFunc(left, func(each types.Type) bool { return types.Identical(each, t) })
		} else if checked.IsInterface(t) && !l.source.HasUnreadMethods(t) {
			left = slices.DeleteFunc(left, func(each types.Type) bool {
				missing, _ := types.MissingMethod(each, t.Underlying().(*types.Interface), true)
				return missing == nil
			})
		}
	}
	return left, isOpen
}

// ---- Slices and built-in functions

// slice lowers a slice, an array, a pointer to an array or a string, as a slice.
func (l *lowerer) slice(e ast.Expr) Expr {
	if l.source.Types[e].IsNil() {
		return ExprZero{}
	}
	if checked.IsOpaque(checked.WithoutPointer(l.typeOf(e))) {
		return l.opaqueSlice(e)
	}
	switch t := l.typeOf(e).Underlying().(type) {
	case *types.Slice:
		return l.expr(e)
	case *types.Array:
		return ExprSliceOfArray{l.place(e), Int(t.Len())}
	case *types.Pointer:
		return ExprSliceOfArray{PlaceTarget{l.expr(e)}, Int(t.Elem().Underlying().(*types.Array).Len())}
	case *types.Basic:
		return ExprCharacters{l.newNumber(), l.expr(e)}
	}
	panic(l.doubt(e, "the items of a type parameter"))
}

func (l *lowerer) reslice(e *ast.SliceExpr) Expr {
	if checked.IsScalar(l.typeOf(e.X)) {
		return ExprComputed{l.exprs(e.X, e.Low, e.High)}
	}
	lowered := ExprReslice{List: l.slice(e.X), Low: ExprZero{}}
	if e.Low != nil {
		lowered.Low = l.expr(e.Low)
	}
	if e.High != nil {
		lowered.High = l.expr(e.High)
	}
	if e.Max == nil {
		return lowered
	}

	// With no capacity, as in s[:0:0], nothing can be reached through the slice. What an append
	// of nothing returns is the same: it's empty, and may or may not be nil.
	limit := l.expr(e.Max)
	if _, isZero := limit.(ExprZero); isZero {
		return ExprAfter{lowered, ExprAppend{l.newNumber(), ExprZero{}, ExprZero{}}}
	}
	return ExprAfter{limit, lowered}
}

func (l *lowerer) conversion(e ast.Expr, to types.Type) Expr {
	from := l.typeOf(e)
	_, isFromSlice := from.Underlying().(*types.Slice)
	_, isToSlice := to.Underlying().(*types.Slice)
	switch {
	case l.source.Types[e].IsNil() || checked.IsInterface(to) || checked.IsOpaque(to) || checked.IsOpaque(from) && !isToSlice:
		return l.valueAs(e, to)
	case checked.IsScalar(to) && isFromSlice:
		return ExprTextOf{l.expr(e)}
	case checked.Is(to, types.IsString) && checked.Is(from, types.IsInteger):
		return ExprTextOf{ExprList{l.newNumber(), ExprNumber{1}, []Expr{ExprConverted{l.expr(e)}}}}
	case checked.IsScalar(to) && !types.Identical(from.Underlying(), to.Underlying()):
		return ExprConverted{l.expr(e)}
	case checked.IsParameter(from) || checked.IsParameter(to):
		return l.unfollowed(e, "a conversion of a type parameter", l.expr(e))
	case isToSlice:
		return l.slice(e)
	case isFromSlice:
		return l.unfollowed(e, "a conversion of a slice to an array", l.expr(e))
	}
	return l.expr(e)
}

func (l *lowerer) builtin(name string, e *ast.CallExpr) Expr {
	if len(e.Args) == 1 && checked.IsTuple(l.typeOf(e.Args[0])) {
		return l.unfollowed(e, "a call of "+name, l.exprs(e.Args...)...)
	}

	if len(e.Args) > 0 && checked.IsOpaque(l.typeOf(e.Args[0])) {
		switch name {
		case "make", "append":
			return l.unknown(e.Args[0], l.given(e.Args...)...)
		case "len":
			return ExprComputed{l.exprs(e.Args...)}
		}
	}

	switch name {
	case "new":
		if l.source.Types[e.Args[0]].IsType() {
			return ExprAddress{l.temporary(ExprZero{})}
		}
		return ExprAddress{l.temporary(l.expr(e.Args[0]))}
	case "make":
		switch l.typeOf(e).Underlying().(type) {
		case *types.Slice:
			return ExprAfter{ExprComputed{l.exprs(e.Args[2:]...)}, ExprList{l.newNumber(), l.expr(e.Args[1]), nil}}
		case *types.Map:
			return ExprAfter{ExprComputed{l.exprs(e.Args[1:]...)}, ExprMap{l.newNumber(), nil}}
		case *types.Chan:
			return ExprAddress{l.temporary(ExprComputed{l.exprs(e.Args[1:]...)})}
		}
		panic(l.doubt(e, "the making of a type parameter"))
	case "len":
		switch l.typeOf(e.Args[0]).Underlying().(type) {
		case *types.Slice, *types.Map, *types.Basic:
			return ExprLength{l.expr(e.Args[0])}
		}
	case "append":
		list := l.slice(e.Args[0])
		if e.Ellipsis.IsValid() {
			return ExprAppend{l.newNumber(), list, l.slice(e.Args[1])}
		}
		more := l.items(e.Args[1:], l.typeOf(e).Underlying().(*types.Slice).Elem(), 0)
		return ExprAppend{l.newNumber(), list, ExprList{l.newNumber(), ExprNumber{len(more)}, more}}
	case "copy":
		return ExprCopyItems{l.slice(e.Args[0]), l.slice(e.Args[1])}
	case "delete", "clear":
		return ExprAfter{ExprComputed{l.exprs(e.Args[1:]...)}, ExprRemoveItems{l.expr(e.Args[0])}}
	case "recover":
		return l.unfollowed(e, "a call of recover")
	}
	return ExprComputed{l.exprs(e.Args...)}
}

// ---- Imported code, and values of opaque types

func (l *lowerer) unknown(e ast.Expr, operands ...Expr) Expr {
	return ExprUnknown{l.doubt(e, "a use of "+checked.Written(e)), operands}
}

func (l *lowerer) hidden(e ast.Expr, value Expr) Expr {
	return ExprHidden{l.doubt(e, "a use of "+checked.Written(e)), value}
}

// given lowers what imported code is given. Nothing can be reached through a scalar.
func (l *lowerer) given(list ...ast.Expr) (lowered []Expr) {
	for _, e := range list {
		value := l.expr(e)
		if checked.IsScalar(l.typeOf(e)) {
			value = ExprComputed{[]Expr{value}}
		}
		lowered = append(lowered, value)
	}
	return lowered
}

// isUnread says whether a selector picks a field or a method that only imported code declares.
func (l *lowerer) isUnread(e *ast.SelectorExpr) bool {
	if !l.source.HasImports || l.source.IsQualified(e) {
		return false
	}
	found, _, _ := types.LookupFieldOrMethod(l.typeOf(e.X), true, l.source.Root, e.Sel.Name)
	return found == nil || l.source.Selections[e] == nil
}

// unreadOwners returns the addresses of what such a field or method may belong to. What a method can't
// change is only read.
func (l *lowerer) unreadOwners(e *ast.SelectorExpr, isMethod bool) []Expr {
	if _, isName := ast.Unparen(e.X).(*ast.Ident); isName && l.typeOf(e.X) == checked.Untold {
		return l.exprs(e.X)
	}
	whole := l.temporary(ExprAddress{l.place(e.X)})
	owners := []Expr{ExprComputed{[]Expr{ExprAddress{whole}}}}
	for _, part := range l.source.UnreadParts(l.source.TypeOf(e.X)) {
		place, t := members(PlaceTarget{ExprContent{PlaceLocal{whole.Site}}}, l.typeOf(e.X), part.Way)
		switch target := checked.WithoutPointer(t); {
		case isMethod && !l.source.MayChange(target, e.Sel.Name):
			owners = append(owners, ExprComputed{[]Expr{ExprContent{place}}})
		case types.IsInterface(t) || !types.Identical(target, t):
			owners = append(owners, ExprContent{place})
		default:
			owners = append(owners, ExprAddress{place})
		}
	}
	return owners
}

// opaqueExpr returns nil unless the expression can't be lowered in the usual way, for lack of a type.
func (l *lowerer) opaqueExpr(e ast.Expr) Expr {
	if !l.source.HasImports || l.source.IsImportedName(e) {
		return nil
	}
	if l.source.IsFixed(e) || l.source.Types[e].IsType() { // A type argument looks like an index.
		return ExprConstant{}
	}
	switch e := ast.Unparen(e).(type) {
	case *ast.SelectorExpr:
		if l.isUnread(e) {
			return l.unknown(e, ExprComputed{l.exprs(e.X)})
		}
	case *ast.IndexExpr:
		if checked.IsOpaque(l.typeOf(e.X)) {
			return l.opaqueItem(e.X, l.expr(e.X), l.expr(e.Index))
		}
	}
	return nil
}

// opaqueItem reads an item or a key of `container`, which is the value of e.
func (l *lowerer) opaqueItem(e ast.Expr, container, index Expr) Expr {
	if l.typeOf(e) != checked.Untold {
		return l.unknown(e, ExprComputed{[]Expr{container, index}})
	}
	return ExprContent{PlaceMapItem{l.hidden(e, container), ExprComputed{[]Expr{index}}, l.newNumber()}}
}

func (l *lowerer) opaqueSlice(e ast.Expr) Expr {
	// It may be an array, which can be written through the slice.
	if field, isField := ast.Unparen(e).(*ast.SelectorExpr); isField && l.isUnread(field) || l.typeOf(e) != checked.Untold {
		place, _ := throughPointer(l.place(e), l.typeOf(e))
		return l.unknown(e, ExprAddress{place})
	}
	switch value := l.expr(e).(type) {
	case ExprConstant, ExprComputed:
		return ExprCharacters{l.newNumber(), value}
	default:
		return value
	}
}

func (l *lowerer) opaqueLiteral(e *ast.CompositeLit) Expr {
	if len(e.Elts) == 0 {
		return ExprZero{}
	}
	return ExprUnknown{l.doubt(e, "a literal of an imported type"), l.given(e.Elts...)}
}

// opaqueCall returns nil if the function's type is known.
func (l *lowerer) opaqueCall(e *ast.CallExpr) Expr {
	doubt := func() Doubt { return l.doubt(e, "a call of "+checked.Written(e.Fun)) }
	if selector, isSelector := ast.Unparen(e.Fun).(*ast.SelectorExpr); isSelector && l.isUnread(selector) {
		return ExprImported{doubt(), append(l.unreadOwners(selector, true), l.given(e.Args...)...)}
	}
	if checked.IsOpaque(l.typeOf(e.Fun)) {
		return ExprImported{doubt(), append(l.exprs(e.Fun), l.given(e.Args...)...)}
	}
	if !l.source.LacksTypeArguments(e) {
		return nil
	}

	// An opaque argument is to blame. As with maps.Copy, it may be an empty map that's to be filled.
	var operands []Expr
	for _, argument := range e.Args {
		if checked.IsOpaque(l.typeOf(argument)) {
			operands = append(operands, l.opaqueSlice(argument))
		} else {
			operands = append(operands, l.given(argument)...)
		}
	}
	return ExprUnknown{l.doubt(e, "a generic call whose types can't be told"), operands}
}

func (l *lowerer) convertOpaque(e ast.Expr, value Expr, from, to types.Type) Expr {
	_, isFromSlice := from.Underlying().(*types.Slice)
	switch {
	case types.Identical(from, to):
		return value
	case to == checked.Untold && (isFromSlice || checked.IsScalar(from) || checked.IsOpaque(from)):
		return value
	case to == checked.Untold: // A write to one of its fields would be missed.
		return l.unknown(e, value)
	case checked.IsScalar(to), from == checked.Untold && checked.IsOpaque(to) && l.source.IsImmutable(to):
		return ExprConverted{l.hidden(e, value)}
	case checked.IsInterface(to) && !checked.MayBeInterface(from):
		return l.box(value, from)
	case checked.IsInterface(to) || checked.IsOpaque(to):
		return ExprHidden{l.doubt(e, "a conversion to "+l.source.NameIn(to, l.source.Positions.File(e.Pos()))), value}
	}
	return value
}
