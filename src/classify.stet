// Walks a copy method's result beside its type, and gives every field a verdict.
import ./follow { Outcome }
import ./go_source { FunctionId, Package, TypeId }
import ./heap { entry_pointer, object_of }
import ./judge { Spot }
import ./report { Finding }
import ./routes { Step }
import ./sharing
import ./values { Source, Value }

pub type Classifier {
  package: read Package,
  keeps_fresh: Bool,
  groups: List<u32>,
  outcomes: Map<FunctionId, Outcome> = Map(),
}

// A value that's still to be looked at.
data Visit {
  spot: Spot,
  value: Value,
  function: FunctionId,  // whose outcome the value is from
  field: Text = "",  // With `within`, this is the path from where the walk began, as in a Finding.
  within: Text = "",
  declared: (TypeId, Text)? = none,  // the struct and the name of the last field on that path
}

pub fn Classifier.new(package: Package, keeps_fresh: Bool) -> Classifier {
  Classifier { package, keeps_fresh, groups: sharing.recursive_groups(package) }
}

// A field may have several findings, about its different parts.
pub fn Classifier.classify(edit self, method: FunctionId) -> List<Finding> {
  @outcomes[method] = follow.outcome_of(@package, method)
  spot = Spot { type_id: @package.functions[method].results[0].type_id }
  @walk_group(Visit { spot, value: @outcomes[method].result, function: method })
    .filter(finding => finding.verdict != :fresh or not finding.field.is_empty())
}

// Walks a value for as long as its types stay in one recursive group, and starts a new walk for
// each part that leaves the group. The paths within a group have no end, so there it looks into
// each object once, nearest first, and keeps one finding for each declared field.
fn Classifier.walk_group(edit self, take start: Visit) -> List<Finding> {
  group = @groups[start.spot.type_id]
  var queue = Deque<Visit>(), entered = Set<(FunctionId, Source, Bool)>()
  var worst = Map<((TypeId, Text)?, Text), Finding>()
  queue.push_back(Visit { ..start, field: "", within: "", declared: none })
  while queue.pop_front() is some(visit) {
    var found = List<Finding>()
    if @groups[visit.spot.type_id] != group {
      found = @walk_group(visit)
    } else {
      found.push(@own_finding(visit))
      unseen = @inner_value(visit).sources.filter(source => {
        object_of(source) is none or entered.add((visit.function, source, visit.spot.is_frozen))
      })

      for inner in @inner_visits(visit, Value { sources: unseen, parts: visit.value.parts }) {
        queue.push_back(inner)
      }
    }

    for finding in found {
      if finding.verdict == :fresh and not @keeps_fresh { continue }
      key = (
        visit.declared,
        if finding.field.is_empty() { "" } else { visit.within + finding.field },
      )
      if worst.get(key) is some(kept) and not finding.is_worse_than(kept) { continue }
      worst[key] = visit.with_full_path(finding)
    }
  }

  worst.values()
}

fn Visit.with_full_path(self, inner: Finding) -> Finding {
  if inner.field.is_empty() {
    Finding { ..inner, field: @field, within: @within + inner.within }
  } else {
    Finding { ..inner, field: @field + @within + inner.field }
  }
}

// Go copies a struct or an array part by part.
fn Classifier.is_composite(self, visit: Visit) -> Bool {
  @package.types[visit.spot.type_id].shape is :record(_) | :array(_, _)
}

// A struct that's wholly omitted or unknown gets one finding, and not one for each of its fields.
// The copy itself is always taken apart.
fn Classifier.is_judged_whole(self, visit: Visit) -> Bool {
  not @is_composite(visit)
    or visit.value.parts.is_empty() and not routes.text(visit.spot.route).is_empty()
}

fn Classifier.own_finding(self, visit: Visit) -> Finding {
  is_judged = @is_judged_whole(visit) and not sharing.is_hollow(@package, visit.spot.type_id)
  sources = visit.value.sources.keys().filter(source => is_judged or source is :absent(_))
  judge.judge(@package, @outcomes[visit.function].heap, visit.spot, sources)
}

// The value without the sources that its own finding has settled.
fn Classifier.inner_value(self, visit: Visit) -> Value {
  if not @is_judged_whole(visit) { return visit.value }
  heap = @outcomes[visit.function].heap
  is_accepted =
    visit.spot.is_frozen or sharing.verdict_if_assigned(@package, visit.spot.type_id) == :fresh
  Value {
    sources: visit.value.sources.filter(source => match source {
      :original(_) => @is_composite(visit) and not is_accepted
      else => object_of(source) is some(id) and heap.objects[id].leak is none
    }),
  }
}

// The visits to what's directly inside `value`, which is all or some of the visit's own.
fn Classifier.inner_visits(self, visit: Visit, value: Value) -> List<Visit> {
  if value == Value {} { return [] }
  heap = @outcomes[visit.function].heap
  outer = @package.types[visit.spot.type_id]
  var inner = List<(Step, TypeId, Value)>()
  match outer.shape {
    :record(fields) => for field in fields {
      inner.push((:field(field.name), field.type_id, value.part(:field(field.name))))
    }
    :pointer(target) => inner.push((:target, target, heap.load(value)))
    :slice(item) => inner.push((:item(:all), item, heap.items_of(value)))
    :array(item, length) => if length > 0 { inner.push((:item(:all), item, value.part(:items))) }
    :map(key, item) => for (step, type_id) in [(Step.key(:all), key), (Step.item(:all), item)] {
      inner.push((step, type_id, heap.load(entry_pointer(value, step))))
    }
    :scalar | :channel | :function | :interface | :parameter => {}
  }

  inner.map(((step, type_id, content)) => visit.after(step, type_id, content, outer.is_immutable))
}

fn Visit.after(self, step: Step, type_id: TypeId, take value: Value, freezes: Bool) -> Visit {
  spot = Spot { type_id, route: @spot.route + [step], is_frozen: @spot.is_frozen or freezes }
  var next = Visit { ..self, spot, value, within: @within + routes.text([step]) }
  if step is :field(name) {
    next.field += replace(edit next.within, "")
    next.declared = (@spot.type_id, name)
  }

  next
}
