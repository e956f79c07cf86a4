package checked

import "go/types"

// TypeArguments says what each type parameter stands for in one instance of a generic function.
type TypeArguments map[*types.TypeParam]types.Type

// Apply replaces the type parameters in a type.
func (a TypeArguments) Apply(t types.Type) types.Type {
	if len(a) == 0 {
		return t
	}
	switch t := types.Unalias(t).(type) {
	case *types.TypeParam:
		if argument, isGiven := a[t]; isGiven {
			return argument
		}
	case *types.Pointer:
		return types.NewPointer(a.Apply(t.Elem()))
	case *types.Slice:
		return types.NewSlice(a.Apply(t.Elem()))
	case *types.Array:
		return types.NewArray(a.Apply(t.Elem()), t.Len())
	case *types.Map:
		return types.NewMap(a.Apply(t.Key()), a.Apply(t.Elem()))
	case *types.Chan:
		return types.NewChan(t.Dir(), a.Apply(t.Elem()))
	case *types.Tuple:
		return a.applyToTuple(t)
	case *types.Signature:
		return types.NewSignatureType(nil, nil, nil, a.applyToTuple(t.Params()), a.applyToTuple(t.Results()), t.Variadic())
	case *types.Struct:
		var fields []*types.Var
		var tags []string
		for i := range t.NumFields() {
			field := t.Field(i)
			fields = append(fields, types.NewField(field.Pos(), field.Pkg(), field.Name(), a.Apply(field.Type()), field.Embedded()))
			tags = append(tags, t.Tag(i))
		}
		return types.NewStruct(fields, tags)
	case *types.Interface:
		var methods []*types.Func
		for i := range t.NumMethods() {
			method := t.Method(i)
			methods = append(methods, types.NewFunc(method.Pos(), method.Pkg(), method.Name(), a.Apply(method.Type()).(*types.Signature)))
		}
		return types.NewInterfaceType(methods, nil).Complete()
	case *types.Named:
		if t.TypeArgs().Len() > 0 {
			instance, err := types.Instantiate(nil, t.Origin(), a.ApplyToList(t.TypeArgs()), false)
			if err != nil {
				panic(err) // It only fails if it's asked to validate.
			}
			return instance
		}
	}
	return t
}

func (a TypeArguments) ApplyToList(list *types.TypeList) (applied []types.Type) {
	for i := range list.Len() {
		applied = append(applied, a.Apply(list.At(i)))
	}
	return applied
}

func (a TypeArguments) applyToTuple(tuple *types.Tuple) *types.Tuple {
	var variables []*types.Var
	for i := range tuple.Len() {
		variable := tuple.At(i)
		variables = append(variables, types.NewParam(variable.Pos(), variable.Pkg(), variable.Name(), a.Apply(variable.Type())))
	}
	return types.NewTuple(variables...)
}

// isInstance says whether t is `general`, or is what that gives for some choice of its type parameters.
// The two have the same declaration.
func isInstance(t, general *types.Named) bool {
	chosen := TypeArguments{}
	for i := range general.TypeArgs().Len() {
		if parameter, isParameter := general.TypeArgs().At(i).(*types.TypeParam); isParameter {
			chosen[parameter] = t.TypeArgs().At(i)
		}
	}
	return general == t.Origin() || types.Identical(t, chosen.Apply(general))
}
