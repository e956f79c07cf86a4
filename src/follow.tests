import ./go_source { GoSource, SourceFile }

// The struct that a method with this body returns a pointer to.
fn copy_made_by(body: Str) -> Value {
  code = """
    package doc
    type Doc struct \{ A, B *int }
    func (d *Doc) Clone() *Doc \{ {body} }
    """

  package = GoSource.load([SourceFile { name: "doc.go", text: copy code.bytes }], ["Clone"])
  outcome = outcome_of(package, Copier { function: 0 })
  outcome.heap.load(outcome.result)
}

fn original(name: Str) -> Value { Value.of(:original([:target, :field(name)])) }

test "a write through an alias is seen" {
  made = copy_made_by("c := &Doc\{}; alias := &c.A; *alias = d.B; return c")
  expect made.part(:field("A")) == original("B") and made.part(:field("B")) == Value.zero()
}

test "both sides of a swap are read before either is written" {
  made = copy_made_by("c := *d; c.A, c.B = c.B, c.A; return &c")
  expect made.part(:field("A")) == original("B") and made.part(:field("B")) == original("A")
}

test "nothing after a return is run" {
  expect copy_made_by("c := *d; return &c; c.A = nil; return nil").part(:field("A"))
    == original("A")
}

test "an operator's left side is evaluated first" {
  operator = each("==", "!=", "<", "<=", ">", ">=", "+ 1 == 1 +")
  made = copy_made_by("""
    c, set := &Doc\{}, func(c *Doc, p *int) int \{ c.A = p; return *p }
    if set(c, d.A) {operator} set(c, d.B) \{}
    return c
    """)

  expect made.part(:field("A")) == original("B")
}
