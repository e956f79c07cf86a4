// One place that a walk comes to, and the places that are directly inside it.
part of classify

// Whose outcome a value is from.
data Context { copier: Copier, is_delegated: Bool = false }

// A value that's still to be looked at.
data Visit {
  spot: Spot,
  value: Value,
  context: Context,
  is_shallow: Bool = false,  // Another visit looks inside it.
  is_unlisted: Bool = false,  // It's in a field below a marked one, so only its faults are told.
  field: Text = "",  // With `within`, this is the path from where the walk began, as in a Finding.
  within: Text = "",
  declared: Declared? = none,         // the last field on that path
  calls: List<(Copier, Route)> = [],  // the parts of results that it came through, at this path
}

// A struct, and the name of one of its fields.
type Declared = (TypeId, Text)

fn Visit.path(self) -> Text { @field + @within }

fn Visit.is_within(self, outer: Str) -> Bool {
  path = @path()
  path.starts_with(outer) and path.get(outer.size) is none | some('.' | '[')
}

fn Visit.with_full_path(self, inner: Finding) -> Finding {
  claim result.field + result.within == @field + @within + inner.field + inner.within
  claim result.verdict == inner.verdict

  if inner.field.is_empty() {
    Finding { ..inner, field: @field, within: @within + inner.within }
  } else {
    Finding { ..inner, field: @field + @within + inner.field }
  }
}

spec fn is_same_place(visit: Visit, next: Visit) -> Bool {
  next.field == visit.field
    and next.within == visit.within
    and next.spot.type_id == visit.spot.type_id
    and next.spot.is_frozen == visit.spot.is_frozen
    and next.spot.is_marked == visit.spot.is_marked
}

// Whether `next` is one step inside the visit, by its route and by the path that's reported.
spec fn is_after(visit: Visit, step: Step, next: Visit) -> Bool {
  route = visit.spot.route + [step]
  is_unwritten = not visit.context.is_delegated and route.all(each => each is :target | :holding(_))
  has_path = match step {
    :field(name) => next.field == visit.field + visit.within + "." + name and next.within == ""
    :item(_) => next.field == visit.field and next.within == visit.within + "[]"
    else => next.field == visit.field
  }

  has_path and next.spot.route == if is_unwritten { visit.spot.route } else { route }
}

// The visits to what's directly inside `value`, which is all or some of the visit's own.
fn Classifier.inner_visits(self, visit: Visit, value: Value) -> List<Visit> {
  spec made = @outcomes[visit.context.copier].heap
  spec parts = parts_of(@package, made, visit.spot.type_id, value)

  // Every part gets a visit.
  claim result.size == if value == Value {} { 0 } else { parts.size }
  claim every at, next in result {
    is_after(visit, parts[at].step, next)
      and next.spot.type_id == parts[at].type_id
      and identical(next.value, parts[at].value)
  }

  // Sharing is excused exactly inside an unchanging type.
  claim every next in result {
    next.spot.is_frozen == (visit.spot.is_frozen or @package.types[visit.spot.type_id].is_immutable)
  }

  // A mark covers its own field and what's inside that, and no other.
  claim every at, next in result {
    next.spot.is_marked
      == (visit.spot.is_marked
        or @package.types[visit.spot.type_id].shape is :record(fields) and fields[at].is_marked)
  }

  // The matching changes only on the way into a chain that a loop has linked.
  claim every next in result {
    if next.spot.matching != visit.spot.matching {
      visit.spot.matching == :exactly
        and next.spot.matching == :along_chain
        and any source in value.sources { made.is_chain(source) }
    }
  }

  if value == Value {} { return [] }
  heap = @outcomes[visit.context.copier].heap
  var inside = copy visit.spot
  inside.holders.push(judge.holder(inside.type_id, value))
  if @package.types[inside.type_id].is_immutable { inside.is_frozen = true }
  if visit.value.notes.all().any(note => visit.spot.is_for_only_some(note)) {
    inside.is_partial = true
  }

  if inside.matching == :exactly and value.sources.any(source => heap.is_chain(source)) {
    inside.matching = :along_chain
  }

  parts_of(@package, heap, visit.spot.type_id, value).map(part => visit.after(part, inside))
}

data InnerPart { step: Step, type_id: TypeId, value: Value, is_marked: Bool }

spec fn is_part(part: InnerPart, step: Step, type_id: TypeId, value: Value) -> Bool {
  part.step == step and part.type_id == type_id and identical(part.value, value)
}

fn parts_of(package: Package, heap: Heap, outer: TypeId, value: Value) -> List<InnerPart> {
  spec shape = package.types[outer].shape

  // They go by the type, so a field that the method never mentions is among them.
  claim if shape is :record(fields) {
    result.size == fields.size and every at, field in fields {
      is_part(result[at], :field(field.name), field.type_id, value.part(:field(field.name)))
    }
  }

  claim every at, part in result {
    part.is_marked == (shape is :record(fields) and fields[at].is_marked)
  }

  claim if shape is :pointer(target) {
    result is [part] and is_part(part, :target, target, heap.load(value))
  }

  // A container's items are a part of their own, however the container was made.
  claim if shape is :slice(item) {
    result is [part] and is_part(part, :item(:all), item, heap.items_of(value))
  }

  claim if shape is :array(item, length) and length > 0 {
    result is [part] and is_part(part, :item(:all), item, value.part(:items))
  }

  claim if shape is :map(key, item) {
    result is [keys, items]
      and is_part(keys, :key(:all), key, heap.load(entry_pointer(value, :key(:all))))
      and is_part(items, :item(:all), item, heap.load(entry_pointer(value, :item(:all))))
  }

  claim if shape is :interface(holds) {
    every source in value.sources {
      if source is :boxed(held, _) and holds.boxed.has(held) {
        any part in result {
          part.type_id == held
            and identical(part.value, heap.unbox(value, held, package.types[held].name))
        }
      }
    }
  }

  match package.types[outer].shape {
    :record(fields) => fields.map(field => {
      InnerPart(:field(field.name), field.type_id, value.part(:field(field.name)), field.is_marked)
    })
    :pointer(target) => [InnerPart(:target, target, heap.load(value))]
    :slice(item) => [InnerPart(:item(:all), item, heap.items_of(value))]
    :array(item, length) if length > 0 => [InnerPart(:item(:all), item, value.part(:items))]
    :map(key, item) => [
      InnerPart(:key(:all), key, heap.load(entry_pointer(value, :key(:all)))),
      InnerPart(:item(:all), item, heap.load(entry_pointer(value, :item(:all)))),
    ]
    :interface(holds) => holds.boxed
      .filter(type_id => value.sources.any(source => source is :boxed(held, _) and held == type_id))
      .map(type_id => {
        name = package.types[type_id].name
        InnerPart(:holding(name), type_id, heap.unbox(value, type_id, name))
      })
    :array(_, _) | :scalar | :channel | :function | :parameter | :opaque => []
  }
}

fn InnerPart.new(
  take step: Step,
  type_id: TypeId,
  take value: Value,
  is_marked: Bool = false,
) -> InnerPart {
  InnerPart { step, type_id, value, is_marked }
}

// `inside` is the visit's spot, with what all of its parts have in common.
fn Visit.after(self, part: InnerPart, inside: Spot) -> Visit {
  claim if inside.route == @spot.route { is_after(self, part.step, result) }
  claim result.spot.type_id == part.type_id and identical(result.value, part.value)
  claim result.spot.is_frozen == inside.is_frozen and result.spot.matching == inside.matching
  claim result.spot.is_marked == (inside.is_marked or part.is_marked)

  InnerPart { step, type_id, value, is_marked } = part
  spot = Spot { ..inside, type_id, is_marked: inside.is_marked or is_marked }
  var next = Visit { ..self, spot, value, calls: [] }

  // If the method returns an interface, its paths still begin at its own type.
  if not @context.is_delegated and routes.is_whole(@spot.route + [step]) { return next }
  next.spot.route.push(step)
  next.within += routes.text([step])
  if step is :field(name) {
    next.field += replace(edit next.within, "")
    next.declared = (@spot.type_id, name)
    next.is_unlisted = inside.is_marked
  }

  next
}
