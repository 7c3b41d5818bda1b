// Judges each assertion by what marking found, and gathers the paths for those that are false.

import ./assertions { Assertion, Entry }
import ./marking { Marks }
import ./paths { KnownTrails, Trail, Trails }
import ./report { Failure }
import ./store { Object, Slot, Store }

// Why an assertion is false.
data Evidence { message: Text, trails: List<Trail> }

type Checker {
  memory: read Store,
  marks: read Marks,
  trails: Trails = Trails.new(),
  marked_trails: KnownTrails = KnownTrails.new(),
}

// Tells marking what to look out for. The entries have to have been pruned.
pub fn prepare(edit marks: Marks, entries: [Entry]) {
  for entry in entries {
    match entry.assertion {
      :unshared(object) => marks.watch_for_sharing(object.slot)
      :dead(_) => {}
    }
  }
}

// The heap has to have been swept, and the entries pruned, so that each is about a live object.
pub fn find_failures(memory: Store, marks: Marks, entries: [Entry]) -> List<Failure> {
  var checker = Checker { memory, marks }, refuted = List<(Entry, Evidence)>()
  for entry in entries {
    if checker.refute(entry.assertion) is some(evidence) { refuted.push((entry, evidence)) }
  }

  trails = Frozen.of(take checker.trails)
  var failures = List<Failure>()
  for (entry, evidence) in take refuted {
    failures.push(Failure {
      id: entry.id,
      assertion: entry.assertion,
      message: evidence.message,
      paths: evidence.trails.map(trail => paths.path_of(trails, trail)),
    })
  }

  failures
}

fn Checker.refute(edit self, assertion: Assertion) -> Evidence? {
  match assertion {
    :dead(object) => @refute_dead(object)
    :unshared(object) => @refute_unshared(object)
  }
}

fn Checker.refute_dead(edit self, object: Object) -> Evidence {
  Evidence {
    message: "{@memory.describe(object)} should be dead, but is still reachable",
    trails: [@marked_trail(object.slot)],
  }
}

fn Checker.refute_unshared(edit self, object: Object) -> Evidence? {
  second = try @marks.second_reference(object.slot)
  to_holder = @marked_trail(second.holder)
  Evidence {
    message: "{@memory.describe(object)} should have one reference to it, but has at least two",
    trails: [
      @marked_trail(object.slot),
      @trails.extend(@memory, to_holder, second.index, object.slot),
    ],
  }
}

// The way that marking first came to an object.
fn Checker.marked_trail(edit self, target: Slot) -> Trail {
  @trails.add_tree_path(@memory, edit @marked_trails, target, slot => @marks.via(slot))
}
