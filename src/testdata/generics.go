package generics

type Stack[T any] struct{ items []T }

// Whether this is enough depends on T.
//
// want: .items[] unknown
func (s Stack[T]) Clone() Stack[T] { return Stack[T]{items: cloneSlice(s.items)} }

func cloneSlice[S ~[]E, E any](s S) S { return append(s[:0:0], s...) }

func cloneMap[K comparable, V any](m map[K]V) map[K]V {
	if m == nil {
		return nil
	}
	c := make(map[K]V, len(m))
	for k, v := range m {
		c[k] = v
	}
	return c
}

func cloneAll[T interface{ Copy() T }](list []T) []T { return mapped(list, T.Copy) }

func mapped[T any](list []T, f func(T) T) (out []T) {
	for _, item := range list {
		out = append(out, f(item))
	}
	return out
}

type Para struct {
	Runs     Stack[int]
	Children []*Para
}

// want: nothing
func (p *Para) Copy() *Para { return &Para{p.Runs.Clone(), cloneAll(p.Children)} }

type Doc struct {
	Undo  Stack[*Para]
	Paras []*Para
	Named map[string]*Para
}

// want: .Undo.items[] shared, .Paras[] shared, .Named[] shared
func (d *Doc) Shallow() *Doc {
	return &Doc{d.Undo.Clone(), cloneSlice[[]*Para](d.Paras), cloneMap[string, *Para](d.Named)}
}

// want: nothing
func (d *Doc) Deep() *Doc {
	c := &Doc{Stack[*Para]{cloneAll(d.Undo.items)}, nil, cloneMap(d.Named)}
	c.Paras = mapped(d.Paras, func(p *Para) *Para { return p.Copy() })
	for name, p := range d.Named {
		c.Named[name] = p.Copy()
	}
	return c
}
