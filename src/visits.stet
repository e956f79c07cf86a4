// One place that a walk comes to, and the places that are directly inside it.
part of classify

// Whose outcome a value is from.
data Context { copier: Copier, is_delegated: Bool = false }

// A value that's still to be looked at.
data Visit {
  spot: Spot,
  value: Value,
  context: Context,
  is_shallow: Bool = false,  // Another visit looks inside it.
  field: Text = "",  // With `within`, this is the path from where the walk began, as in a Finding.
  within: Text = "",
  declared: Declared? = none,         // the last field on that path
  calls: List<(Copier, Route)> = [],  // the parts of results that it came through, at this path
}

// A struct, and the name of one of its fields.
type Declared = (TypeId, Text)

fn Visit.path(self) -> Text { @field + @within }

fn Visit.is_within(self, outer: Str) -> Bool {
  path = @path()
  path.starts_with(outer) and path.get(outer.size) is none | some('.' | '[')
}

fn Visit.with_full_path(self, inner: Finding) -> Finding {
  if inner.field.is_empty() {
    Finding { ..inner, field: @field, within: @within + inner.within }
  } else {
    Finding { ..inner, field: @field + @within + inner.field }
  }
}

// The visits to what's directly inside `value`, which is all or some of the visit's own.
fn Classifier.inner_visits(self, visit: Visit, value: Value) -> List<Visit> {
  if value == Value {} { return [] }
  heap = @outcomes[visit.context.copier].heap
  outer = @package.types[visit.spot.type_id]
  var inner = List<(Step, TypeId, Value)>()
  match outer.shape {
    :record(fields) => for field in fields {
      inner.push((:field(field.name), field.type_id, value.part(:field(field.name))))
    }
    :pointer(target) => inner.push((:target, target, heap.load(value)))
    :slice(item) => inner.push((:item(:all), item, heap.items_of(value)))
    :array(item, length) => if length > 0 { inner.push((:item(:all), item, value.part(:items))) }
    :map(key, item) => for (step, type_id) in [(Step.key(:all), key), (Step.item(:all), item)] {
      inner.push((step, type_id, heap.load(entry_pointer(value, step))))
    }
    :interface(holds) => for type_id in holds.boxed {
      name = @package.types[type_id].name
      if value.sources.any(source => source is :boxed(held, _) and held == type_id) {
        inner.push((:holding(name), type_id, heap.unbox(value, type_id, name)))
      }
    }
    :scalar | :channel | :function | :parameter => {}
  }

  enters_chain =
    visit.spot.matching == :exactly and value.sources.any(source => heap.is_chain(source))
  holder = judge.holder(visit.spot.type_id, value)
  inner.map(((step, type_id, content)) => {
    var next = visit.after(step, type_id, content, outer.is_immutable)
    next.spot.holders.push(holder)
    if enters_chain { next.spot.matching = :along_chain }
    next
  })
}

fn Visit.after(self, step: Step, type_id: TypeId, take value: Value, freezes: Bool) -> Visit {
  spot = Spot { ..@spot, type_id, is_frozen: @spot.is_frozen or freezes }
  var next = Visit { ..self, spot, value, calls: [] }

  // If the method returns an interface, its paths still begin at its own type.
  if not @context.is_delegated and routes.is_whole(@spot.route + [step]) { return next }
  next.spot.route.push(step)
  next.within += routes.text([step])
  if step is :field(name) {
    next.field += replace(edit next.within, "")
    next.declared = (@spot.type_id, name)
  }

  next
}
