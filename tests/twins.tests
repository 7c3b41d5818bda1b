// Makes each call on both the real heap and the model, and compares them at every collection.

import heapcheck { AssertionId, Failure, Field, Label, Object, ObjectHeap, Path, Report, Type }
import ./model { Census, Kind, Model, Node, Statement, field_names }
import ./plain_twin { PlainTwin }

// Up to this many live objects, each statement is also judged by the model's plainest search.
const small_heap = 150

pub type Twins {
  pub readonly model: Model = Model {},
  heap: ObjectHeap,
  types: List<Type>,
  // The real object for each of the model's numbers.
  objects: List<Object> = [],
  pub readonly standing: List<(AssertionId, Statement)> = [],
  pub readonly withdrawn: List<AssertionId> = [],
  plain: PlainTwin? = none,
}

// The model's kinds get the type numbers from this one up.
pub fn Twins.new(first_type_number: Size = 0) -> Twins {
  var heap = ObjectHeap.new(), types = List<Type>()
  for number in 0..first_type_number { _ = heap.define_type("Unused{number}", ["unused"]) }
  names: List<Str> = field_names.map(name => name[..])
  for kind in Kind.all {
    types.push(heap.define_type(kind.name, names[..kind.fields]))
  }

  Twins { heap, types }
}

// These also make each call on the plain version, and expect its answers.
pub fn Twins.with_plain() -> Twins { Twins { ..Twins.new(), plain: PlainTwin.new() } }

// Returns the new object's number.
pub fn Twins.allocate(edit self, kind: Kind, items: Size = 0) -> ignorable Int {
  object = @heap.allocate(@types[Int(kind)], items)
  if edit @plain is some(plain) { plain.allocate(kind, items, object) }
  @objects.push(object)
  @model.nodes.push(Node { kind, cells: List<Int?>.filled(kind.fields + items, none) })
  @objects.size - 1
}

pub fn Twins.set(edit self, holder: Int, cell: Int, target: Int?) {
  @model.nodes[holder].cells[cell] = target
  kind = @model.nodes[holder].kind
  if edit @plain is some(plain) { plain.set(kind, holder, cell, target) }
  if cell < kind.fields {
    @heap.set(@objects[holder], @field(kind, cell), @object(target))
  } else {
    @heap.set_item(@objects[holder], cell - kind.fields, @object(target))
  }
}

pub fn Twins.set_root(edit self, name: Str, target: Int?) {
  if target is some(n) { @model.roots[name] = n } else { @model.roots.swap_remove(name) }
  @heap.set_root(name, @object(target))
  if edit @plain is some(plain) { plain.set_root(name, target) }
}

pub fn Twins.assert(edit self, statement: Statement) {
  id = match statement {
    :dead(n) => @heap.assert_dead(@objects[n])
    :unshared(n) => @heap.assert_unshared(@objects[n])
    :owned(n, owner) => @heap.assert_owned(@objects[n], @objects[owner])
    :at_most(kind, limit) => @heap.assert_at_most(limit, @types[Int(kind)])
  }

  if edit @plain is some(plain) { plain.assert(statement, id) }
  @standing.push((id, statement))
}

pub fn Twins.withdraw(edit self, position: Int) {
  @withdrawn.push(@standing.remove(position).0)
  @withdraw_id(@withdrawn[@withdrawn.size - 1])
}

// This should do nothing.
pub fn Twins.withdraw_again(edit self, position: Int) { @withdraw_id(@withdrawn[position]) }

fn Twins.withdraw_id(edit self, id: AssertionId) {
  @heap.withdraw(id)
  if edit @plain is some(plain) { plain.withdraw(id) }
}

// Counting scans copies the list of all the test's scans so far, so a long test can't afford it.
pub fn Twins.collect(edit self, counts_scans: Bool = true) -> ignorable Report {
  count_before = @model.unfreed().size
  @model.collect()
  report = if counts_scans { @collect_with_few_scans() } else { @heap.collect() }
  expect report.live_count == @model.unfreed().size
  expect report.freed_count == count_before - report.live_count
  expect report.rescanned_count <= report.live_count
  @expect_same_objects()

  census = Census.of(@model)
  if report.live_count <= small_heap {
    for (_, statement) in @standing {
      expect census.is_true(statement) == @model.is_true(statement)
    }
  }

  untrue = @standing.filter(((_, statement)) => not census.is_true(statement))
  expect report.failures.map(failure => failure.id) == untrue.map(((id, _)) => id)
  for at, failure in report.failures { @expect_shown(untrue[at].1, failure) }
  if edit @plain is some(plain) { plain.collect(report, @model) }
  report
}

// No object is scanned more than twice, and garbage isn't scanned at all. Each live object that has
// cells has to be counted, or else the counting has missed some code.
fn Twins.collect_with_few_scans(edit self) -> Report {
  (report, scans) = heapcheck.collect_and_count_scans(edit @heap)
  live = @model.unfreed()
  counts = live.map(n => scans.get(@objects[n].slot) else 0)
  expect counts.sum() == scans.values().sum()
  for at, n in live { expect min(@model.nodes[n].cells.size, 1) <= counts[at] <= 2 }
  report
}

// Expects that a failure's paths are enough to show that the statement is false.
fn Twins.expect_shown(self, statement: Statement, failure: Failure) {
  walks = failure.paths.map(path => @walk(path))
  ends = walks.map(walk => walk[walk.size - 1])
  expect failure.way == match statement {
    :dead(_) => :not_dead
    :unshared(_) => :shared
    :owned(_, owner) if @model.nodes[owner].is_freed => :outlived_owner
    :owned(_, _) => :reached_around_owner
    :at_most(_, _) => :over_limit
  }

  match statement {
    :dead(n) => expect failure.assertion == :dead(@objects[n]) and ends == [n]
    :unshared(n) => {
      expect failure.assertion == :unshared(@objects[n]) and ends == [n, n]
      expect last_reference(failure.paths[0]) != last_reference(failure.paths[1])
    }
    :owned(n, owner) => {
      expect failure.assertion == :owned(@objects[n], @objects[owner])
      expect ends == [n] and not walks[0].has(owner)
    }
    :at_most(kind, limit) => {
      expect failure.assertion == :at_most(@types[Int(kind)], limit)
      expect ends == @model.instances(kind)
    }
  }
}

// The holder of the reference that a path ends in, unless that's a root, and its label.
fn last_reference(path: Path) -> (Object?, Label) {
  steps = path.steps()
  (steps.get(steps.size - 2)?.object, steps[steps.size - 1].label)
}

// Follows a path's labels through the model, and returns the objects that it comes to.
fn Twins.walk(self, path: Path) -> List<Int> {
  var walk = List<Int>()
  for step in path.steps() {
    holder = walk.last().map(n => @model.nodes[n])
    next: Int? = match (holder, step.label) {
      (none, :root(name)) => @model.roots.get(name)
      (some(node), :field(name)) => node.field(name)
      (some(node), :item(index)) => node.cells[node.kind.fields + index]
      else => none
    }

    n = next else panic("the path follows a reference that isn't there")
    expect step.object == @objects[n] and step.type_name == @model.nodes[n].kind.name
    walk.push(n)
  }

  expect path.object() == @object(walk.last())
  walk
}

fn Twins.expect_same_objects(self) {
  for name, n in @model.roots { expect @heap.root(name) == @objects[n] }
  for n, node in @model.nodes {
    expect @heap.has(@objects[n]) == not node.is_freed
    if node.is_freed { continue }
    expect @heap.type_of(@objects[n]) == @types[Int(node.kind)]
    expect @heap.item_count(@objects[n]) == node.cells.size - node.kind.fields
    for cell, target in node.cells { expect @get(n, cell) == @object(target) }
  }
}

fn Twins.get(self, holder: Int, cell: Int) -> Object? {
  kind = @model.nodes[holder].kind
  if cell < kind.fields {
    @heap.get(@objects[holder], @field(kind, cell))
  } else {
    @heap.item(@objects[holder], cell - kind.fields)
  }
}

fn Twins.field(self, kind: Kind, index: Int) -> Field {
  @heap.field(@types[Int(kind)], field_names[index])
}

pub fn Twins.slot_of(self, number: Int) -> Int { @objects[number].slot }

fn Twins.object(self, number: Int?) -> Object? { @objects[try number] }
