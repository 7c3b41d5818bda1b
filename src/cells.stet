// The references that objects hold. An object's cells are its named fields, and then its items.
//
// Each slot has room for two cells, so most objects need no other memory. A larger object's cells
// are spilled to a run in one flat list, and its slot says where.

import ./scans { Scans }
import ./slots { Slot, capacity, null }

const pair_size = 2

// The low two bits of an object's tag are its form: its number of cells, or 3 if they're spilled.
pub const form_bits: u8 = 3
const spilled_form: u8 = 3

// The other bits count the cells that refer to it. The count may be too high, but never too low,
// since it stays at its limit once it gets there, and isn't lowered when a holder is freed.
const one_reference: u8 = 4
const many_references: u8 = ~form_bits

// A run shorter than this is kept for the next object of its size. Longer ones wait for compaction.
const reused_sizes = 32

pub type Cells {
  pub readonly tags: List<u8> = [0],
  // An object's cells, or the start and the size of its run.
  pairs: List<[u32; pair_size]> = [[null, null]],
  spilled: List<Slot> = [],
  // How many of the spilled cells belong to no object.
  unused_count: Size = 0,
  // The starts of the unused runs of each size.
  free_runs: List<List<u32>> = [],
}

pub fn Cells.new() -> Cells { Cells {} }

pub inline fn Cells.add_slot(edit self) {
  @tags.push(0)
  @pairs.push([null, null])
}

pub inline fn Cells.has_room(self, count: Int) -> Bool {
  count <= pair_size or count <= capacity - (@spilled.size - @unused_count)
}

// Gives a vacant slot this many cells, which are all null.
pub inline fn Cells.allocate(edit self, slot: Slot, count: Size) {
  if count <= pair_size {
    @pairs[slot] = [null, null]
    @tags[slot] = u8(count)
  } else {
    start = @take_run(count)
    @pairs[slot] = [start, u32(count)]
    @tags[slot] = spilled_form
  }
}

fn Cells.take_run(edit self, count: Size) -> u32 {
  if edit @free_runs.get(count) is some(starts) and starts.pop() is some(start) {
    if starts.get(starts.size - 4) is some(later) { @spilled.prefetch(later) }
    @unused_count -= count
    @spilled[start..start + count].fill(null)
    return start
  }

  if count > capacity - @spilled.size { @compact() }
  @spilled.grow_by(count, null)
  u32(@spilled.size - count)
}

pub inline fn Cells.free(edit self, slot: Slot) {
  if replace(edit @tags[slot], 0) & form_bits != spilled_form { return }
  [start, count] = @pairs[slot]
  @unused_count += count
  if count < reused_sizes {
    @free_runs.grow_to(count + 1, [])
    @free_runs[count].push(start)
  }
}

// Closes the gaps between runs, if they're over a quarter of the list.
pub fn Cells.tidy(edit self) {
  if @unused_count > @spilled.size / 4 { @compact() }
}

// Only a slot knows where its object's cells are, so no reference has to be rewritten.
fn Cells.compact(edit self) {
  var kept = List<Slot>()
  kept.reserve(@spilled.size - @unused_count)
  for slot, tag in @tags {
    if tag & form_bits != spilled_form { continue }
    start = u32(kept.size)
    kept.extend(@run_of(Slot(slot)))
    @pairs[slot][0] = start
  }

  @spilled = kept
  @unused_count = 0
  @free_runs.clear()
}

inline fn Cells.form(self, slot: Slot) -> u8 { @tags[slot] & form_bits }

// Whether more than one cell may refer to the object with this tag.
pub inline fn may_be_shared(tag: u8) -> Bool { tag >= 2 * one_reference }

// What each of an object's fields and items refers to.
pub inline fn Cells.of(self, slot: Slot) -> [Slot] {
  form = @form(slot)
  if form == spilled_form { @run_of(slot) } else { @pairs[slot][..form] }
}

// The same, for a collection that's going to follow them.
pub inline fn Cells.scan(self, slot: Slot) -> [Slot] {
  Scans.note(slot)
  @of(slot)
}

// The first few, to prefetch what they refer to. Following them would be a scan.
pub inline fn Cells.peek(self, slot: Slot) -> [Slot] { @of(slot).first_items(4) }

inline fn Cells.run_of(self, slot: Slot) -> [Slot] {
  [start, count] = @pairs[slot]
  @spilled[start..Int(start) + count]
}

// Scans an object's cells, and perhaps some nulls, given any byte that has its form in form_bits.
pub inline fn Cells.each_of(self, slot: Slot, form: u8, visit: fn(Slot)) {
  Scans.note(slot)
  if form & form_bits == spilled_form {
    for target in @run_of(slot) { visit(target) }
  } else {
    [first, second] = @pairs[slot]
    visit(first)
    visit(second)
  }
}

pub inline fn Cells.write(edit self, slot: Slot, index: Int, target: Slot) {
  previous = if @form(slot) == spilled_form {
    replace(edit @spilled[@pairs[slot][0] + index], target)
  } else {
    replace(edit @pairs[slot][index], target)
  }

  if previous != null and @tags[previous] < many_references { @tags[previous] -= one_reference }
  @tags[target] += if @tags[target] < many_references { one_reference } else { 0 }
}

pub inline fn Cells.prefetch_tag(self, slot: Slot) { @tags.prefetch(slot) }

pub inline fn Cells.prefetch_pair(self, slot: Slot) { @pairs.prefetch(slot) }

// This reads the slot's pair, so it should come some time after that was asked for.
pub inline fn Cells.prefetch_run(self, slot: Slot, form: u8) {
  if form & form_bits == spilled_form { @spilled.prefetch(@pairs[slot][0]) }
}
