test "old handles stay stale as a slot's numbers outgrow a short header" {
  var headers = Headers.new()
  headers.add_slot()
  types: List<u32> = [0, 253, 254, 255, 0xffff_fffd]
  for generation in u32(0)..600 {
    type_number = types[generation % 5]
    expect headers.occupy(1, type_number) == generation and headers.type_number(1) == type_number
    for other in u32(0)..600 { expect headers.has(1, other) == (other == generation) }
    expect headers.vacate(1)
      and not headers.has(1, generation)
      and not headers.has(1, generation + 1)
  }
}

// No test would get this far, so this puts a slot just short of the limit.
pub fn wear_out(edit headers: Headers, slot: Slot) {
  headers.put(slot, Header { ..headers.get(slot), generation: last_generation - 1 })
}
