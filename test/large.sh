#!/bin/sh
# Runs the built program on packages that are far larger than hand-written ones, in each of the
# ways that could make it slow.
set -eu

# Checks the last line that's printed for large.go.
expect_totals() {
  timeout 50 "$PROGRAM" large.go > out || true
  test "$(tail -n 1 out)" = "$1" || { echo "expected '$1', but got: $(tail -n 1 out)"; exit 1; }
}

# A struct with 400 lists, each copied by a loop of its own.
{
  echo 'package p; type P struct{ X int }; type D struct {'
  for i in $(seq 400); do echo "F$i []*P"; done
  echo '}; func (d *D) Clone() *D { c := *d'
  for i in $(seq 400); do
    echo "c.F$i = make([]*P, len(d.F$i)); for i, p := range d.F$i { q := *p; c.F$i[i] = &q }"
  done
  echo 'c.F200[0] = d.F200[0]; return &c }'
} > large.go
expect_totals 'Checked 1 copy method: 1 shared, 0 omitted, 0 unknown.'

# 200 layers of types, which have 2^200 paths.
{
  echo 'package p; type T0 struct{ X int }; func (t *T0) Clone() *T0 { return &T0{t.X} }'
  for i in $(seq 200); do
    echo "type T$i struct{ A, B *T$((i - 1)) }"
    echo "func (t *T$i) Clone() *T$i { return &T$i{t.A.Clone(), t.B.Clone()} }"
  done
} > large.go
expect_totals 'Checked 201 copy methods: 0 shared, 0 omitted, 0 unknown.'

# 100 kinds of node, which can each hold any of the others. Each method reports each Tags once.
{
  echo 'package p; type Node interface{ Clone() Node }'
  for i in $(seq 100); do
    echo "type T$i struct{ Children []Node; Tags []string }"
    echo "func (t *T$i) Clone() Node { c := &T$i{Tags: t.Tags}"
    echo 'for _, child := range t.Children { c.Children = append(c.Children, child.Clone()) }; return c }'
  done
} > large.go
expect_totals 'Checked 100 copy methods: 10000 shared, 0 omitted, 0 unknown.'

# The same, with the children marked.
sed -i 's|Children \[\]Node;|Children []Node //snapshot:skip\n|' large.go
expect_totals 'Checked 100 copy methods: 10000 shared, 0 omitted, 0 unknown.'

# 100 nodes that each have the one before on both sides, so that the first is at 2^100 places.
{
  echo 'package p; type N struct{ X int; A, B *N }; func (n *N) Clone() *N { n0 := n.A.Clone()'
  for i in $(seq 100); do echo "n$i := &N{n.X, n$((i - 1)), n$((i - 1))}"; done
  echo 'return n100 }'
} > large.go
expect_totals 'Checked 1 copy method: 0 shared, 0 omitted, 3 unknown.'

# 200 lists of pointers, each built field by field from the next, which its reason has to name.
{
  echo 'package p; type P struct{ X int }; type D struct {'
  for i in $(seq 200); do echo "F$i []*P"; done
  echo '}; func (d *D) Clone() *D { var c D'
  for i in $(seq 200); do
    echo "for _, p := range d.F$((i % 200 + 1)) { c.F$i = append(c.F$i, &P{p.X}) }"
  done
  echo 'return &c }'
} > large.go
expect_totals 'Checked 1 copy method: 0 shared, 200 omitted, 200 unknown.'
test "$(grep -c "is omitted: it's filled from F[0-9]* instead" out)" = 200

# An omitted field whose contents are at 2^100 places, with nothing in them to tell where it's from.
{
  echo 'package p; type N struct{ A, B *N }; type D struct{ K int; P *N }'
  echo 'func (d *D) Clone() *D { if d.K > 1 { return &D{K: d.K} }; n0 := &N{}'
  for i in $(seq 100); do echo "n$i := &N{n$((i - 1)), n$((i - 1))}"; done
  echo 'return &D{d.K, n100} }'
} > large.go
expect_totals 'Checked 1 copy method: 0 shared, 3 omitted, 0 unknown.'

# 400 defaults that are put right, and 400 maps that are made on their first items and given a constant.
{
  echo 'package p; type D struct {'
  for i in $(seq 400); do echo "B$i bool; M$i map[int]int"; done
  echo '}; func (d *D) Clone() *D { var c D'
  for i in $(seq 400); do
    echo "c.B$i = true; if !d.B$i { c.B$i = false }"
    echo "for k, v := range d.M$i { if c.M$i == nil { c.M$i = map[int]int{0: 1} }; c.M$i[k] = int(int64(v)) }"
  done
  echo 'c.B200 = true; return &c }'
} > large.go
expect_totals 'Checked 1 copy method: 0 shared, 1 omitted, 0 unknown.'

# 400 lists and maps that the standard library copies, and 400 imported values that are lent out.
{
  echo 'package p; import ("bytes"; "maps"; "slices"; "sync"); type D struct { sync.Mutex'
  for i in $(seq 400); do echo "L$i []int; M$i map[int]int; B$i bytes.Buffer"; done
  echo '}; func (d *D) Clone() *D { d.Lock(); defer d.Unlock(); var c D'
  for i in $(seq 400); do
    echo "c.L$i, c.M$i = slices.Clone(d.L$i), maps.Clone(d.M$i); c.B$i.Write(d.B$i.Bytes())"
  done
  echo 'return &c }'
} > large.go
expect_totals 'Checked 1 copy method: 0 shared, 0 omitted, 400 unknown.'

# 200 layers of types with a marked field in each, and 400 marked lists, of which one is shared.
{
  echo 'package p; type T0 struct{ X int }; func (t *T0) Clone() *T0 { return &T0{t.X} }'
  for i in $(seq 200); do
    printf '%s\n' "type T$i struct{ A *T$((i - 1)) //snapshot:skip" "B *T$((i - 1)) }"
    echo "func (t *T$i) Clone() *T$i { return &T$i{t.A.Clone(), t.B.Clone()} }"
  done
  echo 'type D struct {'
  for i in $(seq 400); do echo "F$i []struct{ X int } //snapshot:skip"; done
  echo '}; func (d *D) Clone() *D { return &D{F200: d.F200} }'
} > large.go
expect_totals 'Checked 202 copy methods: 1 shared, 0 omitted, 0 unknown.'

# 100 layers of helpers, which each give imported code a part of what the next one made.
{
  echo 'package p; import "sort"; type T0 struct{ L []int }; func (t *T0) dup() *T0 { return &T0{} }'
  for i in $(seq 100); do
    echo "type T$i struct{ L []int; A, B *T$((i - 1)) }; func (t *T$i) dup() *T$i {"
    echo "sort.Ints(t.A.dup().L); sort.Ints(t.B.dup().L); return &T$i{t.L, t.A, t.B} }"
  done
  echo 'func (t *T100) Clone() *T100 { return t.dup() }'
} > large.go
expect_totals 'Checked 1 copy method: 3 shared, 0 omitted, 0 unknown.'

# 200 lists and maps of computed items, of which one stops early.
{
  echo 'package p; type D struct {'
  for i in $(seq 200); do echo "L$i []int; M$i map[int]int"; done
  echo '}; func (d *D) Clone() *D { var c D'
  for i in $(seq 200); do
    echo "c.M$i = map[int]int{}; for k, v := range d.M$i { c.M$i[k+1] = v + 1 }"
    echo "for _, v := range d.L$i { c.L$i = append(c.L$i, v+1); $(test "$i" != 100 || echo break) }"
  done
  echo 'return &c }'
} > large.go
expect_totals 'Checked 1 copy method: 0 shared, 0 omitted, 1 unknown.'

# A switch over 200 empty structs, which takes one for another.
{
  echo 'package p; type Mark interface{ mark() }; type D struct{ Marks []Mark }'
  for i in $(seq 200); do echo "type T$i struct{}; func (T$i) mark() {}"; done
  echo 'func (d D) Clone() (c D) { for _, m := range d.Marks { switch m.(type) {'
  for i in $(seq 200); do echo "case T$i: m = T$((i == 100 ? 1 : i)){}"; done
  echo '}; c.Marks = append(c.Marks, m) }; return c }'
} > large.go
expect_totals 'Checked 1 copy method: 0 shared, 1 omitted, 0 unknown.'
