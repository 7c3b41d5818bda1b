// Writes a path as an expression would read, such as cache.buckets[3](.next x40).value.
//
// The text is made of pieces. Each is one label, or a long run of one label with its count.

import ./labels { End, Label, LabelReader }
import ./paths { Path }
import ./wording { counted, name_in_path }

// A label that's repeated this often is written once, with a count.
const shortest_run = 4

// A shortened path has this many pieces at each end.
const pieces_per_end = 20

pub fn of_label(label: Label) -> Text {
  match label {
    :root(name) => name_in_path(name)
    :field(name) => ".{name_in_path(name)}"
    :item(index) => "[{index}]"
  }
}

pub fn whole(path: Path) -> Text {
  var reader = LabelReader.new(path.trails, path.trail), text = ""
  read_pieces(edit reader, :front, most: reader.unread_count(), piece => text.add(piece))
  text
}

// The path as a report shows it, with a count of steps in place of the middle of a long one.
//
// The last pieces are read from the back, so that the middle is never looked at. They're the same
// pieces as from the front: a run is equally long either way, a long one is always taken whole, and
// what's left of a short one is still short.
pub fn shortened(path: Path) -> Text {
  var reader = LabelReader.new(path.trails, path.trail), text = "", ending = ""
  read_pieces(edit reader, :front, most: pieces_per_end, piece => text.add(piece))
  read_pieces(edit reader, :back, most: pieces_per_end, piece => ending.insert(0, piece))
  if reader.unread_count() > 0 { text.add("({counted(reader.unread_count(), "more step")})") }
  text + ending
}

inline fn read_pieces(edit reader: LabelReader, end: End, most: Size, write: fn(Str)) {
  for _ in 0..most {
    if reader.unread_count() == 0 { break }
    (label, length) = reader.next_run(end)
    if length >= shortest_run {
      write("({label} x{length})")
      reader.advance(end, length)
    } else {
      write(of_label(label))
      reader.advance(end, 1)
    }
  }
}
