test "a pipe that breaks is an error, and not the end of the input" {
  var stream = Stream { at: 0, unused: "1 1 0 1 0 1 0.2" }
  Stdin.read_into.answer_next(each(:failed(:other), :canceled, :timed_out, :malformed))
  expect stream.next_batch(none, 100) fails io.Error { .. }
}
