// A slow, plain heap, written from the spec's words. It calls nothing of the package's. Objects are
// numbered in the order that they were made, and a number is never used again.

pub table Kind | fields: Int {
  leaf         | 0
  link         | 1
  pair         | 2
  triple       | 3
  quad         | 4
}

// A kind has the first few of these.
pub const field_names: List<Text> = ["left", "right", "up", "down"]

pub data Node { kind: Kind, cells: List<Int?>, is_freed: Bool = false }

pub fn Node.field(self, name: Str) -> Int? { @cells[try field_names[..@kind.fields].find(name)] }

pub type Statement = dead(Int) | unshared(Int) | owned(Int, Int) | at_most(Kind, Size)

pub data Model { nodes: List<Node> = [], roots: Map<Text, Int> = Map() }

pub fn Model.unfreed(self) -> List<Int> {
  List.filled_by(@nodes.size, n => n).filter(n => not @nodes[n].is_freed)
}

pub fn Model.reachable(self, avoided: Int? = none) -> Set<Int> {
  var found = Set<Int>(), pending = @roots.values()
  while pending.pop() is some(n) {
    if found.has(n) or n == avoided { continue }
    found.add(n)
    pending.append(@nodes[n].cells.filter_map(cell => cell))
  }

  found
}

fn Model.reference_count(self, target: Int) -> Int {
  from_objects = @reachable().keys().sum(n => @nodes[n].cells.count(cell => cell == target))
  from_objects + @roots.count((_, n) => n == target)
}

pub fn Model.instances(self, kind: Kind) -> List<Int> {
  @reachable().keys().filter(n => @nodes[n].kind == kind).sorted()
}

pub fn Model.is_true(self, statement: Statement) -> Bool {
  match statement {
    :dead(n) => not @reachable().has(n)
    :unshared(n) => @reference_count(n) <= 1
    :owned(n, owner) => not @reachable(avoided: owner).has(n)
    :at_most(kind, limit) => @instances(kind).size <= limit
  }
}

// Who refers to each object, so that a statement can be judged without a search of the whole heap.
// Only roots and reachable objects count, and a root is none.
pub type Census { model: read Model, referrers: List<List<Int?>> }

pub fn Census.of(model: Model) -> Census {
  var referrers = List.filled(model.nodes.size, List<Int?>())
  for _, n in model.roots { referrers[n].push(none) }
  for holder in model.reachable() {
    for n in model.nodes[holder].cells.filter_map(cell => cell) { referrers[n].push(holder) }
  }

  Census { model, referrers }
}

// The same as Model.is_true, and quick enough for a large heap.
pub fn Census.is_true(self, statement: Statement) -> Bool {
  match statement {
    :dead(n) => @referrers[n].is_empty()
    :unshared(n) => @referrers[n].size <= 1
    :owned(n, owner) => not @leads_back_to_root(n, avoided: owner)
    :at_most(_, _) => @model.is_true(statement)
  }
}

fn Census.leads_back_to_root(self, start: Int, avoided: Int) -> Bool {
  var found = Set<Int>(), pending: List<Int> = [start]
  while pending.pop() is some(n) {
    if found.has(n) or n == avoided { continue }
    found.add(n)
    for referrer in @referrers[n] { pending.push(referrer else return true) }
  }

  false
}

pub fn Model.collect(edit self) {
  live = @reachable()
  for n in 0..@nodes.size { @nodes[n].is_freed = not live.has(n) }
}
