// The references that objects hold. An object's cells are its named fields, and then its items.
//
// Each slot has room for two cells, so most objects need no other memory. A larger object's cells
// are spilled to a run in one flat list, and its slot says where.

part proofs/cells

import ./lookahead
import ./scans { Scans }
import ./slots { Slot, capacity, null }

const pair_size = 2

// The low two bits of an object's tag are its form: its number of cells, or 3 if they're spilled.
pub const form_bits: u8 = 3
const spilled_form: u8 = 3

// The other bits count the cells that refer to it. The count may be too high, but never too low,
// since it stays at its limit once it gets there, and isn't lowered when a holder is freed.
const one_reference: u8 = 4
const many_references: u8 = ~form_bits

// A run shorter than this is kept for the next object of its size. Longer ones wait for compaction.
const reused_sizes = 32

// One cell of an object.
pub data Place { holder: Slot, index: Int }

pub type Cells {
  pub readonly tags: List<u8> = [0],
  // An object's cells, or the start and the size of its run.
  pairs: List<[u32; pair_size]> = [[null, null]],
  spilled: List<Slot> = [],
  // How many of the spilled cells belong to no object.
  unused_count: Size = 0,
  // The starts of the unused runs of each size.
  free_runs: List<List<u32>> = [],
  // The slots that have been allocated, and not freed since.
  allocated: ProofOnly<SpecSet<Slot>> = proof_only(SpecSet<Slot>()),
  // The cells that each slot's count stands for.
  holders: ProofOnly<List<SpecSet<Place>>> = proof_only([SpecSet<Place>()]),
  // How many cells each slot has.
  sizes: ProofOnly<List<Size>> = proof_only([0]),
}
  claim @pairs.size == @tags.size == @holders.size == @sizes.size and @tags.size <= 1 << 32
  claim not @allocated.has(null)
  claim every slot: Slot { @is_laid_out(slot) }
  claim @runs_are_apart()
  claim @free_runs_are_unused()
  claim every slot, size in @sizes { size == @size_of(Slot(slot)) }
  claim every pub method {
    if (old self).counts_its_runs() { @counts_its_runs() }
  }
  // An object's count is never too low.
  claim every place: Place {
    slot = @target(place.holder, place.index)
    if @has(slot) { @holders.get(slot) is some(counted) and counted.has(place) }
  }
  claim every slot: Slot {
    if @has(slot) and @tags.get(slot) is some(tag) and tag < many_references {
      @holders[slot].size() <= tag / one_reference
    }
  }

pub spec fn Cells.has(self, slot: Slot) -> Bool { @allocated.has(slot) }

pub spec fn Cells.form_of(self, slot: Slot) -> Int { (@tags.get(slot) else 0) % 4 }

// How many cells the object in a slot has.
pub spec fn Cells.size_of(self, slot: Slot) -> Int {
  opaque
  if @form_of(slot) == spilled_form { @word(slot, 1) } else { @form_of(slot) }
}

// How many cells all the objects have.
pub spec fn Cells.total_size(self) -> Int { @sizes.sum() }

// No spilled cell counts as used unless an object has it.
pub spec fn Cells.counts_its_runs(self) -> Bool {
  @spilled.size - @unused_count == spilled_in(@sizes)
}

spec fn spilled_in(sizes: [Size]) -> Int {
  sizes.sum(size => if size > pair_size { size } else { 0 })
}

// What one of them refers to. It's null if there's no such cell.
pub spec fn Cells.target(self, slot: Slot, index: Int) -> Slot {
  opaque
  if not 0 <= index < @size_of(slot) { return null }
  if @form_of(slot) != spilled_form { return @word(slot, index) }
  @spilled.get(@word(slot, 0) + index) else null
}

// At most one cell in the whole heap refers to it, even counting those of garbage.
pub spec fn Cells.is_held_once(self, slot: Slot) -> Bool {
  opaque
  every first: Place {
    every second: Place {
      if @target(first.holder, first.index) == slot
          and @target(second.holder, second.index) == slot {
        first == second
      }
    }
  }
}

// Every cell is null or refers to an object.
pub spec fn Cells.has_no_dangling(self) -> Bool {
  every holder: Slot {
    every index: Int {
      @target(holder, index) == null or @has(@target(holder, index))
    }
  }
}

pub spec fn Cells.is_same_at(self, other: Cells, slot: Slot) -> Bool {
  @has(slot) == other.has(slot)
    and @size_of(slot) == other.size_of(slot)
    and every index: Int { @target(slot, index) == other.target(slot, index) }
}

pub spec fn Cells.differs_only_at(self, before: Cells, slot: Slot) -> Bool {
  @tags.size == before.tags.size
    and every other: Slot { other == slot or @is_same_at(before, other) }
}

spec fn Cells.word(self, slot: Slot, index: Int) -> u32 {
  if slot >= @pairs.size { null } else if index == 0 { @pairs[slot][0] } else { @pairs[slot][1] }
}

// A run is inside the list, and the rest of a pair is null.
spec fn Cells.is_laid_out(self, slot: Slot) -> Bool {
  form = @form_of(slot)
  if not @has(slot) { return form == 0 }
  slot < @tags.size
    and if form == spilled_form {
      @word(slot, 1) > pair_size and @word(slot, 0) + @word(slot, 1) <= @spilled.size
    } else {
      (form > 0 or @word(slot, 0) == null) and (form > 1 or @word(slot, 1) == null)
    }
}

// Whether a run has no cell in common with a slot's own run, if it has one.
spec fn Cells.is_clear_of(self, slot: Slot, start: Int, size: Int) -> Bool {
  @form_of(slot) != spilled_form or are_apart(@word(slot, 0), @word(slot, 1), start, size)
}

spec fn are_apart(start: Int, size: Int, other_start: Int, other_size: Int) -> Bool {
  start + size <= other_start or other_start + other_size <= start
}

spec fn Cells.runs_are_apart(self) -> Bool {
  every slot: Slot {
    every other: Slot {
      if other != slot and @form_of(other) == spilled_form {
        @is_clear_of(slot, @word(other, 0), @word(other, 1))
      }
    }
  }
}

spec fn Cells.is_unused(self, start: Int, size: Int) -> Bool {
  start + size <= @spilled.size and every slot: Slot { @is_clear_of(slot, start, size) }
}

spec fn Cells.free_runs_are_unused(self) -> Bool {
  every size, starts in @free_runs {
    every at, start in starts {
      @is_unused(start, size) and every other_size, others in @free_runs {
        every other_at, other in others {
          (other_size == size and other_at == at) or are_apart(start, size, other, other_size)
        }
      }
    }
  }
}

pub fn Cells.new() -> Cells {
  claim result.tags.size == 1 and every slot: Slot { not result.has(slot) }
  claim result.counts_its_runs()

  Cells {}
}

pub inline fn Cells.add_slot(edit self) {
  proved require @tags.size < 1 << 32
  claim @tags.size == old @tags.size + 1
  claim every slot: Slot { @is_same_at(old self, slot) }

  @tags.push(0)
  @pairs.push([null, null])
  @holders = proof_only(@holders + [SpecSet<Place>()])
  @sizes = proof_only(@sizes + [0])
}

pub inline fn Cells.has_room(self, count: Int) -> Bool {
  claim if @counts_its_runs() { result or @total_size() + count > capacity }

  count <= pair_size or count <= capacity - (@spilled.size - @unused_count)
}

// Gives a vacant slot this many cells, which are all null.
pub inline fn Cells.allocate(edit self, slot: Slot, count: Size) {
  proved require slot != null and not @has(slot) and @has_no_dangling()
  claim @has(slot) and @size_of(slot) == count and @differs_only_at(old self, slot)
  claim every index: Int { @target(slot, index) == null }

  if count <= pair_size {
    @pairs[slot] = [null, null]
    @tags[slot] = u8(count)
  } else {
    start = @take_run(count)
    @pairs[slot] = [start, u32(count)]
    @tags[slot] = spilled_form
  }

  @allocated = proof_only(@allocated.with_key(slot))
  @holders = proof_only(@holders.with_item_at(slot, SpecSet<Place>()))
  @sizes = proof_only(@sizes.with_item_at(slot, count))
}

fn Cells.take_run(edit self, count: Size) -> u32 {
  proved require count > pair_size
  claim @tags == old @tags and every slot: Slot { @is_same_at(old self, slot) }
  claim @is_unused(result, count) and every at in result..result + count { @spilled[at] == null }
  claim every size, starts in @free_runs {
    every start in starts { are_apart(start, size, result, count) }
  }

  claim if (old self).counts_its_runs() {
    @spilled.size - @unused_count == spilled_in(@sizes) + count
  }

  if edit @free_runs.get(count) is some(starts) and starts.pop() is some(start) {
    if starts.get(starts.size - lookahead.free_runs) is some(later) { @spilled.prefetch(later) }
    @unused_count -= count
    @spilled[start..start + count].fill(null)
    return start
  }

  if count > capacity - @spilled.size { @compact() }
  @spilled.grow_by(count, null)
  u32(@spilled.size - count)
}

pub inline fn Cells.free(edit self, slot: Slot) {
  claim not @has(slot) and @differs_only_at(old self, slot)

  tag = replace(edit @tags[slot], 0)
  @allocated = proof_only(@allocated.without(slot))
  @sizes = proof_only(@sizes.with_item_at(slot, 0))
  if tag & form_bits != spilled_form { return }
  [start, count] = @pairs[slot]
  @unused_count += count
  if count < reused_sizes {
    @free_runs.grow_to(count + 1, [])
    @free_runs[count].push(start)
  }
}

// Closes the gaps between runs, if they're over a quarter of the list.
pub fn Cells.tidy(edit self) {
  claim @tags == old @tags and every slot: Slot { @is_same_at(old self, slot) }

  if @unused_count > @spilled.size / 4 { @compact() }
}

// Only a slot knows where its object's cells are, so no reference has to be rewritten.
fn Cells.compact(edit self) {
  claim @tags == old @tags and every slot: Slot { @is_same_at(old self, slot) }
  claim @counts_its_runs()

  var kept = List<Slot>()
  kept.reserve(@spilled.size - @unused_count)
  for slot, tag in @tags {
    invariant @pairs.size == @tags.size and kept.size == spilled_in(@sizes[..slot])
    invariant every other: Slot {
      @word(other, 1) == (old self).word(other, 1)
        and if other < slot and @form_of(other) == spilled_form {
          @word(other, 0) + @word(other, 1) <= kept.size
        } else {
          @word(other, 0) == (old self).word(other, 0)
        }
    }

    invariant every other: Slot {
      if other < slot and @form_of(other) == spilled_form {
        every index in 0..@word(other, 1) {
          kept[@word(other, 0) + index] == @spilled[(old self).word(other, 0) + index]
        }
      }
    }

    invariant every later: Slot {
      every other: Slot {
        if other < later < slot
            and @form_of(other) == spilled_form
            and @form_of(later) == spilled_form {
          @word(other, 0) + @word(other, 1) <= @word(later, 0)
        }
      }
    }

    if tag & form_bits != spilled_form { continue }
    [start, count] = @pairs[slot]
    @pairs[slot][0] = u32(kept.size)
    kept.extend(@spilled[start..Int(start) + count])
  }

  @spilled = kept
  @unused_count = 0
  @free_runs.clear()
}

inline fn Cells.form(self, slot: Slot) -> u8 { @tags[slot] & form_bits }

// Whether more than one cell may refer to the object with this tag.
pub inline fn may_be_shared(tag: u8) -> Bool { tag >= 2 * one_reference }

// What each of an object's fields and items refers to.
pub inline fn Cells.of(self, slot: Slot) -> [Slot] {
  claim result.size == @size_of(slot)
  claim every index, target in result { target == @target(slot, index) }

  form = @form(slot)
  if form == spilled_form { @run_of(slot) } else { @pairs[slot][..form] }
}

// The same, for a collection that's going to follow them.
pub inline fn Cells.scan(self, slot: Slot) -> [Slot] {
  claim result.size == @size_of(slot)
  claim every index, target in result { target == @target(slot, index) }

  Scans.note(slot)
  @of(slot)
}

// The first few, to prefetch what they refer to. Following them would be a scan.
pub inline fn Cells.peek(self, slot: Slot) -> [Slot] {
  @of(slot).first_items(lookahead.first_cells)
}

inline fn Cells.run_of(self, slot: Slot) -> [Slot] {
  proved require @form_of(slot) == spilled_form
  claim result.size == @size_of(slot)
  claim every index, target in result { target == @target(slot, index) }

  [start, count] = @pairs[slot]
  @spilled[start..Int(start) + count]
}

// Scans an object's cells, and perhaps some nulls, given any byte that has its form in form_bits.
pub inline fn Cells.each_of(self, slot: Slot, form: u8, visit: fn(Slot)) {
  proved require form & form_bits == @form_of(slot)

  Scans.note(slot)
  if form & form_bits == spilled_form {
    for target in @run_of(slot) { visit(target) }
  } else {
    [first, second] = @pairs[slot]
    visit(first)
    visit(second)
  }
}

pub inline fn Cells.write(edit self, slot: Slot, index: Int, target: Slot) {
  proved require 0 <= index < @size_of(slot)
  claim @differs_only_at(old self, slot)
    and @has(slot)
    and @size_of(slot) == (old self).size_of(slot)
  claim every at: Int {
    @target(slot, at) == if at == index { target } else { (old self).target(slot, at) }
  }

  previous = if @form(slot) == spilled_form {
    replace(edit @spilled[@pairs[slot][0] + index], target)
  } else {
    replace(edit @pairs[slot][index], target)
  }

  if previous != null and @tags[previous] < many_references { @tags[previous] -= one_reference }
  @tags[target] += if @tags[target] < many_references { one_reference } else { 0 }
  spec place = Place { holder: slot, index }
  @holders = proof_only(@holders.with_item_at(previous, @holders[previous].without(place)))
  @holders = proof_only(@holders.with_item_at(target, @holders[target].with_key(place)))
}

pub inline fn Cells.prefetch_tag(self, slot: Slot) { @tags.prefetch(slot) }

pub inline fn Cells.prefetch_pair(self, slot: Slot) { @pairs.prefetch(slot) }

// This reads the slot's pair, so it should come some time after that was asked for.
pub inline fn Cells.prefetch_run(self, slot: Slot, form: u8) {
  if form & form_bits == spilled_form { @spilled.prefetch(@pairs[slot][0]) }
}
