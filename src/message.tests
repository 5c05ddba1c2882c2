expect encode(:register("101")) == [0x01, 0, 5, 0x81, 3, '1', '0', '1']

expect encode(:refused(Refusal { cause: :missing_element, culprit: 0x84 }))
  == [0x26, 0, 6, 0x88, 1, 5, 0x89, 1, 0x84]

test "a message reads back as it was written" (message: Message) {
  expect decode(encode(message)) == message
}

expect decode([]) fails Refusal { cause: :bad_length, culprit: 0 }
expect decode([0x01, 0]) fails Refusal { cause: :bad_length, culprit: 0x01 }
expect decode([0x01, 0, 1]) fails Refusal { cause: :bad_length, culprit: 0x01 }
expect decode([0x7f, 0, 0]) fails Refusal { cause: :unknown_message, culprit: 0x7f }

fn frame_of(kind: Kind, elements: [Element]) -> List<u8> {
  body = element.encode(elements)
  concat([[kind.code], u16(body.size).be_bytes(), body])
}

test "an extension is 1 to 15 digits" {
  expect decode(encode(:register("012345678901234"))) == :register("012345678901234")

  value = each("", "1a", " 1", "-1", "١", "0123456789012345")
  frame = frame_of(:register, [Element { tag: extension_tag, value: copy value.bytes }])
  expect decode(frame) fails Refusal { cause: :invalid_value, culprit: 0x81 }
}
