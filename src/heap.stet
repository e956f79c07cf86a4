// The variables and other objects that a method has made, and reading and writing through pointers.
import graph
import ./go_source { Doubt, Position }
import ./values { Address, ObjectId, Source, Value, any_of }

// The original, or code that isn't followed, can reach an object.
pub data Leak { doubt: Doubt, is_to_original: Bool = false }

pub data Object { content: Value, leak: Leak? = none }
pub data Heap { objects: Map<ObjectId, Object> = Map() }

// The object of the method's own that a source refers to.
pub fn object_of(source: Source) -> ObjectId? {
  if source is :address(address) { address.object } else { none }
}

// `pointer` has to be a pointer. A nil one adds nothing, since the method would panic.
pub fn Heap.load(self, pointer: Value) -> Value {
  any_of(pointer.sources.map(source => match source {
    :original(route) => Value.of(:original(route + [:target]))
    :into_original(route) => Value.of(:original(route))
    :address(address) => {
      object = @objects[address.object]
      value = object.content.at(address.route)
      if object.leak is some(leak) { value.either(Value.of(:unknown(leak.doubt))) } else { value }
    }
    :foreign(_) | :unknown(_) => Value.of(source)
    else => Value {}
  }))
}

// Returns a pointer to a field of the struct that `pointer` points to.
pub fn field_pointer(pointer: Value, name: Str) -> Value {
  sources = pointer.sources.filter_map(source => match source {
    :original(route) => :into_original(route + [:target, :field(name)])
    :into_original(route) => :into_original(route + [:field(name)])
    :address(address) => :address(Address { ..address, route: address.route + [:field(name)] })
    :foreign(_) | :unknown(_) => source
    else => none
  })

  Value { sources: Set.of(sources) }
}

// `here` is the statement that stores the value.
pub fn Heap.store(edit self, pointer: Value, value: Value, here: Position) {
  for source in pointer.sources {
    if source is :address(address) { @objects[address.object].content.write(address.route, value) }
    if @leak_through(source, here) is some(leak) { @let_out(value, leak) }
  }
}

// Says who else gets hold of what's stored through a pointer.
fn Heap.leak_through(self, pointer: Source, here: Position) -> Leak? {
  match pointer {
    :original(_) | :into_original(_) => Leak {
      doubt: Doubt { position: here, reason: "a write to the original" },
      is_to_original: true,
    }
    :foreign(doubt) | :unknown(doubt) => Leak { doubt }
    else => @objects[try object_of(pointer)].leak
  }
}

// Marks all that can be reached from a value as leaked.
pub fn Heap.let_out(edit self, value: Value, leak: Leak) {
  for id in @reachable(value) {
    edit object = @objects[id]
    if object.leak is none or leak.is_to_original and object.leak?.is_to_original == false {
      object.leak = leak
    }
  }
}

fn Heap.reachable(self, value: Value) -> Set<ObjectId> {
  graph.reachable(
    value.all_sources().filter_map(object_of),
    id => @objects[id].content.all_sources().filter_map(object_of),
  )
}
