test "the format, worked by hand" {
  frame = Frame {
    size: 300,
    references: [:slot(1), :register(3)],
    derived: [Derived { pointer: :slot(64), base: :register(3) }],
    saved: [Saved { register: 3, slot: 0 }],
  }

  expect encode(frame) == [0xac, 0x02, 2, 2, 7, 1, 0x80, 0x01, 7, 1, 3, 0]
}

test "a frame reads back the same, among other bytes" (before: [u8], frame: Frame, after: [u8]) {
  bytes = concat([before, encode(frame), after])
  var reader = Reader.new(bytes, before.size)
  expect reader.frame() == frame
  expect reader.at == bytes.size - after.size
}
