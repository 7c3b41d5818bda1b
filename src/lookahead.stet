// How many items ahead each loop prefetches. These change only the speed, never an answer.
//
// A loop that does little for each item has to look further ahead, for the memory to come in time.

// Scanning an object waits for its slot, then any spilled cells, and then its targets' flags. So
// each is asked for later than the one before, when that should have arrived.
pub const scanned_slots = 32
pub const scanned_runs = 16
pub const scanned_targets = 8

// A contested object's targets also need their visits.
pub const contested_targets = 4

// The targets of this many of an object's cells are asked for before its scan. During it, the
// others are asked for in turn.
pub const first_cells = 4
pub const later_cells = 32

// Marking's log, as it's indexed by slot.
pub const indexed_visits = 32

// The dead objects, as they're freed and as their assertions are pruned.
pub const freed_objects = 48
pub const pruned_objects = 64

// The listed assertions as they're judged, and the objects in a search for a type's instances.
pub const judged_assertions = 16
pub const searched_objects = 64

// The free slots and the free runs, which allocations take from the ends of their lists.
pub const free_slots = 16
pub const free_runs = 4
