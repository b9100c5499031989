import ./log_file

const spare = " ".repeat(64)

fn Layout.scanned(self, text: [u8]) -> (Size, List<u16>) {
  var steps: Steps = [0; longest_run / 4]
  (size, count) = @scan(text, text.size, edit steps)
  (size, copy steps[..count])
}

test "a step is noted where the km passes into another unit" {
  kms = ["0.98", "0.99", "1.00", "1.09", "1.10", "1.10", "3.11", "3.19", "3.20"]
  text = kms.map(km => "1,{km}\n").join("") + spare
  expect Layout.of_line("1,0.98\n", 1).scanned(text) == (56, [7, 21, 35, 49])
  expect Layout.of_line("1,0.98\n", 0).scanned(text) == (56, [7, 35])
}

test "no step is noted after a run's end" {
  text = List.filled_by(13, i => "{if i == 6 { 0 } else { 1 }},{10 + i}\n").join("") + spare
  expect Layout.of_line("1,10\n", 0).scanned(text) == (20, [0, 5, 10, 15])
}

test "a logger's lines are taken in blocks" {
  line =
    each("7,0\n", "12.5,0.250\n", "10062.7,141.03721\r\n", "00000001.0005,2.{"4".repeat(16)}\n")
  layout = Layout.of_line(line, 2)
  text = line.repeat(1 + 70 * layout.block_lines) + spare
  expect layout.scanned(text).0 == 70 * layout.block_size
  expect [layout.reading(text, line.size)] == log_file.parse(line).readings
}

test "a changed byte ends the run, unless the plain reader accepts it" {
  lines = List.filled_by(5, i => "{18 + i / 2}.{i % 2 * 5},{3 + i / 4}.{i * 25 % 100 / 10}9\r\n")
  layout = Layout.of_line(lines[0], 2)
  at = each(layout.width..5 * layout.width)
  var text = concat([lines.join(""), spare])
  expect layout.scanned(text).0 == 4 * layout.width
  for byte in 0..256 {
    text[at] = u8(byte)
    block = text[..5 * layout.width]
    readings = log_file.parse(block).readings catch _ { [] }
    fits = block.chunks(layout.width).all(line => layout.fits(line))
    expect (layout.scanned(text).0 > 0) == (fits and readings.size == 5)
    if fits {
      for i, reading in readings { expect layout.reading(text, i * layout.width) == reading }
    }
  }
}
