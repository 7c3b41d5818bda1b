// Turns the numbers that a trail stores into labels, and finds the runs of one label.

import ./path_text
import ./trails { Trail, Trails, start }

// Which reference a step follows.
pub type Label = root(Text) | field(Text) | item(Size)

pub Label is Shown {
  fn text(self) -> Text { path_text.of_label(self) }
}

// A label before its name is looked up. The index says which of the holder's cells it is, or which
// root if there's no holder. Two types' fields can have one name, so unequal ones may read alike.
pub data RawLabel { holder_type: u32?, index: u32 }

pub fn RawLabel.named(self, trails: Trails) -> Label {
  fields = trails.types.value_at(@holder_type else return :root(trails.root_names[@index]))
  if @index < fields.size { :field(fields[@index]) } else { :item(@index - fields.size) }
}

// It copies no name, since a run through several types asks at each step.
inline fn RawLabel.is_named(self, trails: Trails, label: Label) -> Bool {
  claim result == (@named(trails) == label)

  if label is :field(name) and @holder_type is some(holder) {
    fields = trails.types.value_at(holder)
    return @index < fields.size and fields[@index] == name
  }

  @named(trails) == label
}

inline fn last_label(trails: Trails, trail: Trail) -> RawLabel {
  proved require trails.has(trail)

  link = trails.last_link(trail)
  if link.previous == start { return RawLabel { holder_type: none, index: link.index } }
  RawLabel { holder_type: trails.last_link(link.previous).type_number, index: link.index }
}

// A path's front is its root.
pub type End = front | back

// Reads a trail's labels from either end.
//
// It keeps only the trail that ends at each step, which is much quicker than making the steps. That
// matters since one report's text can go through 400 paths of millions of steps.
pub type LabelReader {
  trails: read Trails,
  // From the last step to the first.
  steps: List<Trail>,
  read_from_front: Size = 0,
  read_from_back: Size = 0,
}
  claim every step in @steps { @trails.has(step) }

pub fn LabelReader.new(trails: Trails, trail: Trail) -> LabelReader {
  proved require trails.has(trail)

  var steps = List<Trail>(), step = trail
  while step != start {
    steps.push(step)
    step = trails.previous(step)
  }

  LabelReader { trails, steps }
}

pub fn LabelReader.unread_count(self) -> Size { @steps.size - @read_from_front - @read_from_back }

// The next label at one end, and how many unread steps in a row have it there.
pub inline fn LabelReader.next_run(self, end: End) -> (Label, Size) {
  trails = @trails
  unread = @steps[@read_from_back..@steps.size - @read_from_front]
  var raw = last_label(trails, step_from(end, unread, 0)), length = 1
  label = raw.named(trails)
  while length < unread.size {
    next = last_label(trails, step_from(end, unread, length))
    if next != raw and not next.is_named(trails, label) { break }
    raw = next
    length += 1
  }

  (label, length)
}

pub fn LabelReader.advance(edit self, end: End, count: Size) {
  match end {
    :front => @read_from_front += count
    :back => @read_from_back += count
  }
}

inline fn step_from(end: End, steps: [Trail], offset: Size) -> Trail {
  match end {
    :front => steps[steps.size - 1 - offset]
    :back => steps[offset]
  }
}
