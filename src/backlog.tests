import /test/frames

test "a backlog is held until a DIAL is whole, or is too large by its header" {
  (strays, dial) = (frames.blank(0x07, 2), frames.blank(0x05, body_size: 14))
  expect of([]) == :held and of(strays) == :held
  expect of(strays + dial[..16]) == :held
  expect of(dial) == :dial_behind(0)
  expect of(strays + dial + strays + dial) == :dial_behind(2)
  expect of(strays + [0x05, 0x10, 0]) == :held
  expect of(strays + [0x05, 0x10, 1]) == :dial_behind(2)
}

test "a backlog is full at 65,536 bytes, and only the whole frames among them count" {
  waits = frames.blank(0x02, 21_845)
  expect of(waits) == :held
  expect of(waits + [0x02]) == :full(21_845)
  expect of(waits + frames.blank(0x05)) == :full(21_845)
  expect of(frames.blank(0x02, body_size: 65_533)) == :full(1)
  expect of(frames.blank(0x02, body_size: 65_534)) == :oversized
}

test is_first_frame_held {
  []                 => false
  [0x05, 0]          => false
  [0x07]             => true
  [0x07, 0, 0, 0x05] => true
}
