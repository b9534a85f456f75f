const morning = Moment.from_ms(1_799_314_200_999)

test "a line has the time in whole seconds, the ID and the text" {
  expect line_for(morning, 4711, "started ./analysis")
    == "2027-01-07T09:30:00Z 4711 started ./analysis\n"
}

// A tab is left as it is, as on standard error.
test "no text can break its line" (text: Text) {
  expect line_for(morning, 4711, text).bytes.count(byte => byte < ' ' and byte != '\t') == 1
}
