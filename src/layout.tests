import ./rows
import ./sample_lines { any_line, samples }
import ./sums { Frequency, missing }

fn places_of(word: fn(Int) -> u64, size: Size) -> List<Int> {
  List.filled_by(size, at => at).filter(at => ((word(at / 64) >> (at % 64)) & 1) == 1)
}

// Returns whether the tile is accepted. If it is, the plain reader has to agree about every line.
fn Layout.accepts(edit self, tile: [u8]) -> Bool {
  var text = concat([tile, "x 1 2\n#"])
  text.grow_to(max_tile_bytes, '7')
  count = @check(text, tile.size) else return false

  var lines = 0, at = 0, complete_ends = List<Int>()
  for line in tile[..tile.size - 1].split('\n') {
    expect not rows.is_blank_or_comment(line)
    var frequencies: [Frequency; 4] = [0; 4]
    _ = rows.parse_site(line, edit frequencies)
    if not frequencies.has(missing) { complete_ends.push(at + line.size) }
    (lines, at) = (lines + 1, at + line.size + 1)
  }

  expect count == lines
  expect places_of(word => @complete_ends[word], tile.size) == complete_ends
  true
}

test "the table gives every byte its class" {
  for byte in 0..256 {
    expect fast_class_of(u8(byte)) == class_of(u8(byte))
    expect (class_of(u8(byte)) <= 1) == u8(byte).is_space()
  }
}

test "a damage mark and each frequency get a value mark" {
  var layout = Layout.new()
  expect layout.accepts("c 5 1 0.5 1.0 1 0\n")
  expect places_of(_ => layout.value_marks.load_le64(marks_margin), 64) == [4, 7, 10, 14, 17]
}

test "a line may begin anywhere in a word or a row" {
  sample = samples[each(0..samples.size)]
  var layout = Layout.new()
  for before in 440..520 {
    filler = "1 1 0 0 0 0 0\n".repeat(before / 14) + " ".repeat(before % 14)
    expect layout.accepts("{filler}{sample}\n{sample}\n")
  }
}

test "any one byte may be changed, added or removed" {
  sample = samples[each(0..samples.size)].bytes
  var layout = Layout.new()
  for at in 0..sample.size {
    _ = layout.accepts(concat([sample[..at], sample[at + 1..], "\n"]))
    for byte in "\n\t.NA#012x".bytes {
      _ = layout.accepts(concat([sample[..at], [byte], sample[at + 1..], "\n"]))
      _ = layout.accepts(concat([sample[..at], [byte], sample[at..], "\n"]))
    }
  }
}

test "generated lines are only accepted if they're valid" (count: u8) {
  var layout = Layout.new()
  for _ in 0..20 {
    tile = "1 1 0 0 0 0 0\n".repeat(count % 40) + any_line() + any_line()
    _ = layout.accepts(tile)
  }
}

test "unusual lines are left to the other readers, wherever they begin" {
  line = each(
    "",
    "#1 1 0 0 0 0 0",
    "1 1 0 0 0 0",
    "1 1 0 0 0 0 0 0",
    "1 1 0\n0 0 0",
    "1 0 0 NA 0 0 0",
    "1 9223372036854775808 0 NA 0 0 0",
    "1 1 2 NA 0 0 0",
    "1 1 00 NA 0 0 0",
    "1 1 0 NA 0 0 1e-5",
    "1 1 0 NA 0 0 1.0000005",
    "1 1 0 NA 0 0 .5",
    "1 1 0 NA 0 0 1.{"0".repeat(130)}1",
    "1 1 0 NA 0 0 0.{"1".repeat(130)}x",
    "1 1 0 NA{" 0.{"1".repeat(45)}".repeat(3)}",
  )

  var layout = Layout.new()
  for indent in 0..64 { expect not layout.accepts("{" ".repeat(indent)}{line}\n") }
}

test "a tile may be full" {
  var layout = Layout.new()
  expect layout.accepts("chr 1 0 0 1 0 1\n".repeat(max_tile_bytes / 16))
}
