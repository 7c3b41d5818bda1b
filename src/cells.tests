test "a steady turnover of objects of every size needs no more memory" {
  var cells = Cells.new()
  for _ in 0..2 { cells.add_slot() }
  for size in 0..500 {
    cells.allocate(u32(1 + size % 2), size)
    cells.free(u32(2 - size % 2))
    cells.tidy()
    expect cells.spilled.size == if size > pair_size { size } else { 0 }
  }
}

test "a run is used again by an object of its size, and starts empty" {
  var cells = Cells.new()
  cells.add_slot()
  cells.allocate(1, 3)
  cells.write(1, 2, 1)
  cells.free(1)
  cells.allocate(1, 3)
  expect cells.spilled.size == 3 and cells.of(1) == [null, null, null]
}

test "an object that's held by several cells never passes for one that's held once" {
  var cells = Cells.new()
  for _ in 0..2 { cells.add_slot() }
  cells.allocate(1, 200)
  cells.allocate(2, 1)
  for index in 0..200 {
    cells.write(1, index, 2)
    expect may_be_shared(cells.tags[2]) == (index > 0) and cells.of(2).size == 1
  }

  for index in 0..198 {
    cells.write(1, index, null)
    expect may_be_shared(cells.tags[2]) and cells.of(2).size == 1
  }
}
