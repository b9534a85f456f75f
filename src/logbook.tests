const morning = Moment.from_ms(1_799_314_200_999)

test "a line has the time in whole seconds, the ID and the text" {
  expect line_for(morning, 4711, "started ./analysis")
    == "2027-01-07T09:30:00Z 4711 started ./analysis\n"
}

// A tab is left as it is, as on standard error.
test "no text can break its line" (text: Text) {
  expect line_for(morning, 4711, text).bytes.count(byte => byte < ' ' and byte != '\t') == 1
}

with Fs, Disk, FileInfo, FileControl = system.FakeDisk.new()

test "a line that's still being written isn't taken for one that was cut short" {
  io.save("jobs.log", "x".repeat(4096))
  is_continued = each(true, false)
  (is_torn, _) = tasks.all(
    () => ends_within_line(io.open("jobs.log")),
    () => {
      _ = tasks.sleep(100ms)
      if is_continued { file_details.append("jobs.log", "x\n", 0o666) }
    },
  )

  expect is_torn == not is_continued
}
