const here = Position { file: "doc.go", line: 1 }
const first = ObjectId { site: 1 }
const second = ObjectId { site: 2 }

fn pointer_to(object: ObjectId) -> Value { Value.of(:address(Address { object })) }

// The first object is a shallow copy of the original, and the second is empty.
fn two_objects() -> Heap {
  var heap = Heap {}
  heap.objects[first] = Object { content: heap.load(Value.of(:original([]))) }
  heap.objects[second] = Object { content: Value.zero() }
  heap
}

test "a write changes one field, and the others are still the original's" {
  var heap = two_objects()
  heap.store(field_pointer(pointer_to(first), "Next"), pointer_to(second), here)
  expect heap.load(field_pointer(pointer_to(first), "Next")) == pointer_to(second)
  expect heap.load(field_pointer(pointer_to(first), "Tags"))
    == Value.of(:original([:target, :field("Tags")]))
}

test "what the original is given leaks, before or after it's linked" {
  var heap = two_objects()
  link = (field_pointer(pointer_to(first), "Next"), pointer_to(second))
  leak = (field_pointer(Value.of(:original([])), "Last"), pointer_to(first))
  for (place, value) in each([link, leak], [leak, link]) { heap.store(place, value, here) }
  expect heap.objects.all((_, object) => object.leak?.is_to_original == true)
}
