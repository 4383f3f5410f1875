test "each new tune goes first and replaces none, whichever way the clock has moved" (
  times: List<u32>,
) {
  var shelf = Map<Text, Sheet>(), names = List<Text>()
  for at, time in times {
    now = Moment.checked_from_ms(Int(time)) else panic("that's a time")
    id = next_key(shelf, now, [0; 16])
    shelf[id] = Sheet { title: "{at}" }
    names.insert(0, "{at}")
  }

  expect newest_first(shelf).map(tune => tune.sheet.title) == names
}
