// Scores a run of lines that share a layout. Only those on either side of a mark are read.
import ./layout { Layout }
import ./quick_line { margin, quick_line }
import ./tracker { Tracker }

// The first line of `text` fits the layout, and is the tracker's last reading. Adds the lines after
// it, for as long as they're plainly valid, and returns their size.
pub fn add_run(edit tracker: Tracker, layout: Layout, text: [u8]) -> Size {
  size = layout.ordered_size(text[..text.size - margin])

  // If the last line's numbers are in range, then so are the others'.
  (last, _) = quick_line(text, size) else return 0
  var line: Size = 0, stride = 0
  while tracker.next_change() <= last.distance {
    place = tracker.next_change()

    // The car probably took as many lines to get there as it did last time.
    var found = if tracker.is_on_mark() { line } else { min(line + stride, size) }
    while layout.distance(text, found) < place { found += layout.width }
    while layout.distance(text, found - layout.width) >= place { found -= layout.width }
    if not tracker.is_on_mark() { stride = found - line }
    tracker.add_in_order(layout.reading(text, found - layout.width))
    tracker.add_in_order(layout.reading(text, found))
    line = found
  }

  tracker.add_in_order(last)
  size
}
