fn stored(number: Size) -> Text {
  var room = [u8(0); 24]
  size = store_number(edit room, 0, number)
  room[..size].utf8_lossy()
}

test "numbers are written in decimal" (number: Size) { expect stored(number) == "{number}" }

test "every group of four digits is written in every place" {
  for group in 0..10_000 {
    number = group * 1_0001_0001
    expect stored(group) == "{group}" and stored(number) == "{number}"
  }
}
