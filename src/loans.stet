// Imported code that's given the address of a field, as by `c.Body.Reset()`, can't reach the fields
// beside it. But it may keep the address, so that field stays in doubt whatever is put there later.
part of heap

// Lends out the fields that a value points to. Returns the rest of the value, and what they hold.
pub fn Heap.lend(edit self, take value: Value, doubt: Doubt) -> List<Value> {
  var given = List<Value>()
  for source in value.sources.keys() {
    address = address_of(source) else continue
    if not address.route.any(step => step is :field(_)) { continue }
    value.sources.swap_remove(source)
    given.push(@content_at(address))
    edit object = @objects[address.object]
    _ = object.loans.get_or_insert(routes.outline(address.route), doubt)
    add_doubt(edit object.content, address.route, doubt)
  }

  given + [value]
}

// Something has just been written through a pointer or a slice.
pub fn Heap.renew_loans(edit self, written: Value) {
  for id in written.sources.filter_map(object_of) {
    for route, doubt in copy @objects[id].loans {
      add_doubt(edit @objects[id].content, route, doubt)
      @let_out(@objects[id].content.at(route), Leak { doubt })
    }
  }
}

// It applies to every item, and leaves a loop's items told apart, as a write to all of them
// wouldn't.
fn add_doubt(edit value: Value, route: [Step], doubt: Doubt) {
  [step, ..] = route else {
    value = value.either(Value.of(:unknown(doubt)))
    return
  }

  parts: List<Part> = match step {
    :field(name) => [:field(name)]
    else => value.parts.keys().filter(part => part is :current(_) | :done(_)) + [:items]
  }

  for part in parts {
    var inner = value.part(part)
    add_doubt(edit inner, route[1..], doubt)
    value.parts[part] = inner
  }
}
