import system { FakeDisk }

with Fs, Disk, FileInfo, FileControl = FakeDisk.new()

test "a file that has become shorter is an error, and not the end of the input" {
  io.save("in", "12345")
  var span = Span { at: 0, end: 6 }, into = [u8(0); 8]
  expect span.read(io.open("in"), edit into) fails io.Error { reason: :busy, .. }
}
