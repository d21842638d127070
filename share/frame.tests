expect Frame.message("hi").encode() == "\0\0\0\x02hi"
expect Frame.message("").encode() == "\0\0\0\0"
expect Frame.end.encode() == [255, 255, 255, 255]

expect first("\0\0\0\x02hi\0") == Frame.message("hi")
expect first("\0\0\0\x02h") is none

test "a size over the limit is refused before the message arrives" {
  expect first([0, 16, 0, 0]) is none
  expect first([0, 16, 0, 1]) fails TooLarge {}
}

test "taking a frame from a list gives the one that was sent, and leaves what follows it" (
  sent: Frame,
  rest: List<u8>,
) {
  var bytes = sent.encode() + rest
  expect front_of(bytes) == :whole(sent.encoded_size())
  expect take_first(edit bytes, sent.encoded_size()) == sent and bytes == rest
}
