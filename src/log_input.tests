import system { FakeDisk }

test "a file that can't be compared with a streamed log isn't taken to be safe"
    with Fs, Disk, FileInfo, FileControl = FakeDisk.new() {
  input = LogInput { contents: "the log".bytes, source: :stream(none) }
  io.save("old.csv", "another file")
  expect not input.would_be_overwritten_by("old.csv")

  Disk.open.answer_next(:failed(:denied))
  expect input.would_be_overwritten_by("old.csv") fails io.Error { reason: :denied, .. }
}
