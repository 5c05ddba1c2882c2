const mandatory: List<u8> = [0x81, 0x82, 0x83]

fn tagged(tags: [u8]) -> List<Element> { tags.map(tag => Element { tag, value: [tag] }) }

test "an element is its tag, its length and its value" {
  elements = [Element { tag: 0x81, value: [7, 8] }, Element { tag: 0x05, value: [] }]
  expect encode(elements) == [0x81, 2, 7, 8, 0x05, 0]
}

test "elements read back as they were written" (elements: List<Element>) {
  expect decode(encode(elements)) == elements
}

test "the longest value reads back" {
  elements = [Element { tag: 0x81, value: List.filled(255, u8(9)) }]
  expect decode(encode(elements)) == elements
}

test "an element that is cut short is named, even if it could have been skipped" {
  bytes: List<u8> = [0x81, 1, 7, 0x05, 2, 8, 9]
  expect decode(bytes[..each(4..7)]) fails Refusal { cause: :truncated_element, culprit: 0x05 }
}

test "an unknown element is skipped or refused by its top bit, wherever it stands" {
  tag = each(u8(0x00), 0x01, 0x7f, 0x80, 0x84, 0xff)
  var tags = copy mandatory
  tags.insert(each(0..=3), tag)
  if tag < 0x80 {
    expect select(tagged(tags), mandatory) == tagged(mandatory)
  } else {
    expect refusal_of(tags) == Refusal { cause: :unknown_element, culprit: tag }
  }
}

fn refusal_of(tags: [u8]) -> Refusal? {
  _ = select(tagged(tags), mandatory) catch refusal { return refusal }
  none
}

expect refusal_of([]) == Refusal { cause: :missing_element, culprit: 0x81 }
expect refusal_of([0x81, 0x83]) == Refusal { cause: :missing_element, culprit: 0x82 }
expect refusal_of([0x81, 0x82, 0x03]) == Refusal { cause: :missing_element, culprit: 0x83 }
expect refusal_of([0x81, 0x83, 0x82]) == Refusal { cause: :misplaced_element, culprit: 0x83 }
expect refusal_of([0x82, 0x81, 0x83]) == Refusal { cause: :misplaced_element, culprit: 0x82 }
expect refusal_of([0x81, 0x81, 0x82, 0x83]) == Refusal { cause: :repeated_element, culprit: 0x81 }
expect refusal_of([0x81, 0x82, 0x83, 0x82]) == Refusal { cause: :repeated_element, culprit: 0x82 }
expect refusal_of([0x83, 0x99]) == Refusal { cause: :unknown_element, culprit: 0x99 }
