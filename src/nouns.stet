// A count and its noun, as in "1 instance" or "2500 instances". Int.with_noun would add commas, and
// a search of the log for the number would miss it.
pub fn counted(count: Size, noun: Str) -> Text {
  if count == 1 { "1 {noun}" } else { "{count} {noun}s" }
}
