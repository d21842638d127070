test "a cell is its kind, its payload's size, its payload and zeros" {
  expect Cell { kind: :stream, payload: "hi" }.encode() == concat(["S\0\x02hi", "\0".repeat(1019)])
}

test "empty and full cells read back" {
  cell = Cell { kind: each(Kind.all), payload: List.filled(each(0, 1, capacity), u8(each(0, 255))) }
  expect cell.encode().size == 1024
  expect decode(cell.encode()) == cell
}

test "bytes of the wrong length, kind or payload size aren't a cell" {
  expect decode("S\0\0") is none
  expect decode(concat(["?", "\0".repeat(1023)])) is none
  expect decode(concat([['S', 3, 254], "\0".repeat(1021)])) is none
}
