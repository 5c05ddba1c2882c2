expect encode(:register("101")) == [0x01, 0, 5, 0x81, 3, '1', '0', '1']

expect encode(:refused(Refusal { cause: :missing_element, culprit: 0x84 }))
  == [0x26, 0, 6, 0x88, 1, 5, 0x89, 1, 0x84]

test "a message reads back as it was written" (message: Message) {
  expect decode(encode(message)) == message
}

expect decode([]) fails Refusal { cause: :bad_length, culprit: 0 }
expect decode([0x01, 0]) fails Refusal { cause: :bad_length, culprit: 0x01 }
expect decode([0x01, 0, 1]) fails Refusal { cause: :bad_length, culprit: 0x01 }
expect decode([0x7f, 0, 0]) fails Refusal { cause: :unknown_message, culprit: 0x7f }

fn frame_of(kind: Kind, elements: [Element]) -> List<u8> {
  body = element.encode(elements)
  concat([[kind.code], u16(body.size).be_bytes(), body])
}

test "an extension is 1 to 15 digits" {
  expect decode(encode(:register("012345678901234"))) == :register("012345678901234")

  value = each("", "1a", " 1", "-1", "١", "0123456789012345")
  frame = frame_of(:register, [Element { tag: extension_tag, value: copy value.bytes }])
  expect decode(frame) fails Refusal { cause: :invalid_value, culprit: 0x81 }
}

expect decode([0x01, 0, 3, 0x81, 1, 0xff]) fails Refusal { cause: :invalid_value, culprit: 0x81 }

const setup: Message = :setup(Setup { reference: 0x0102, calling: "7", called: "42" })

test "each message has the bytes that README.md gives it" {
  expect encode(:wait) == [0x02, 0, 0]
  expect encode(setup) == [0x03, 0, 11, 0x82, 2, 1, 2, 0x83, 1, '7', 0x84, 2, '4', '2']
  expect encode(:respond(9, :reject)) == [0x04, 0, 13, 0x85, 8, 0, 0, 0, 0, 0, 0, 0, 9, 0x86, 1, 2]
  expect encode(:registered("7")) == [0x21, 0, 3, 0x81, 1, '7']
  expect encode(:waiting) == [0x22, 0, 0]
  expect encode(:offer(Offer { id: 9, calling: "7", called: "4" }))
    == [0x23, 0, 16, 0x85, 8, 0, 0, 0, 0, 0, 0, 0, 9, 0x83, 1, '7', 0x84, 1, '4']
  expect encode(:outcome(5, :timed_out)) == [0x24, 0, 7, 0x82, 2, 0, 5, 0x87, 1, 4]
  expect encode(:ended(9, :busy)) == [0x25, 0, 13, 0x85, 8, 0, 0, 0, 0, 0, 0, 0, 9, 0x87, 1, 3]
  expect encode(:dial(Setup { reference: 7, calling: "200", called: "101" }))
    == [0x05, 0, 0x0e, 0x82, 2, 0, 7, 0x83, 3, '2', '0', '0', 0x84, 3, '1', '0', '1']
  expect encode(:open(9)) == [0x06, 0, 10, 0x85, 8, 0, 0, 0, 0, 0, 0, 0, 9]
  expect encode(:release) == [0x07, 0, 0]
  expect encode(:unlock(7)) == [0x27, 0, 4, 0x82, 2, 0, 7]
  expect encode(:opening(9)) == [0x28, 0, 10, 0x85, 8, 0, 0, 0, 0, 0, 0, 0, 9]
  expect encode(:released(:caller)) == [0x29, 0, 3, 0x8a, 1, 1]
}

test "each cause, outcome, response and releaser has the number that README.md gives it" {
  expect Cause.all.map(cause => "{cause.code} {cause.name}").join(", ")
    == "1 bad_length, 2 unknown_message, 3 truncated_element, 4 unknown_element, "
      + "5 missing_element, 6 repeated_element, 7 misplaced_element, 8 invalid_value, "
      + "9 out_of_turn, 10 not_registered, 11 no_such_offer, 12 not_connected"
  expect Outcome.all.map(outcome => "{outcome.code} {outcome.name}").join(", ")
    == "1 answered, 2 rejected, 3 busy, 4 timed_out"
  expect Response.all.map(response => "{response.code} {response.name}").join(", ")
    == "1 answer, 2 reject, 3 busy, 4 stay"
  expect Releaser.all.map(releaser => "{releaser.code} {releaser.name}").join(", ")
    == "1 caller, 2 terminal, 3 switch"
}

fn refusal_of(kind: Kind, elements: [Element]) -> Refusal? {
  _ = decode(frame_of(kind, elements)) catch refusal { return refusal }
  none
}

test "any mandatory element that is left out is named" (message: Message) {
  for at, left_out in to_elements(message) {
    var elements = to_elements(message)
    _ = elements.remove(at)
    expect refusal_of(message.kind(), elements)
      == Refusal { cause: :missing_element, culprit: left_out.tag }
  }
}

test "of two elements that are swapped, the one that comes too soon is named" (message: Message) {
  for late, early_element in to_elements(message) {
    for early in 0..late {
      var elements = to_elements(message)
      elements.swap(early, late)
      expect refusal_of(message.kind(), elements)
        == Refusal { cause: :misplaced_element, culprit: early_element.tag }
    }
  }
}

test "a newer terminal's element is skipped or refused" (message: Message, added: Element) {
  kind = message.kind()
  if kind.mandatory.has(added.tag) { return }
  for at in 0..=kind.mandatory.size {
    var elements = to_elements(message)
    elements.insert(at, added)
    if added.tag < 0x80 {
      expect decode(frame_of(kind, elements)) == message
    } else {
      expect refusal_of(kind, elements) == Refusal { cause: :unknown_element, culprit: added.tag }
    }
  }
}

test "an element that is empty or too long is named" (message: Message) {
  for at, original in to_elements(message) {
    for value in [List<u8>(), original.value + List.filled(15, u8('1'))] {
      var elements = to_elements(message)
      elements[at].value = value
      expect refusal_of(message.kind(), elements)
        == Refusal { cause: :invalid_value, culprit: original.tag }
    }
  }
}

test "a number that is one byte too long or too short is named" {
  (message, at) = each(
    (setup, 0),
    (Message.outcome(7, :busy), each(0, 1)),
    (Message.respond(9, :answer), each(0, 1)),
    (Message.ended(9, :busy), each(0, 1)),
    (Message.offer(Offer { id: 9, calling: "7", called: "4" }), 0),
    (Message.refused(Refusal { cause: :bad_length, culprit: 1 }), each(0, 1)),
    (Message.dial(Setup { reference: 7, calling: "7", called: "4" }), 0),
    (each(Message.open(9), Message.opening(9), Message.unlock(7), Message.released(:switch)), 0),
  )
  var elements = to_elements(message)
  Element { tag, value } = elements[at]
  elements[at].value = each(value + [0], value + [1], [0] + value, copy value[1..])
  expect refusal_of(message.kind(), elements) == Refusal { cause: :invalid_value, culprit: tag }
}

test "of several faults, the one that NOTES.md lists first is named" {
  [reference, calling, called] = to_elements(setup) else panic("a setup has three elements")
  (invalid_reference, unknown) = (byte(reference_tag, 7), byte(0xff, 0))
  expect refusal_of(:setup, [invalid_reference, called, calling])?.cause == :misplaced_element
  expect refusal_of(:setup, [invalid_reference, calling, called, called])?.cause
    == :repeated_element
  expect refusal_of(:setup, [calling, reference, reference])?.cause == :missing_element
  expect refusal_of(:setup, [calling, unknown])?.cause == :unknown_element
  expect decode([0x03, 0, 3, 0xff, 0, 0x05]) fails Refusal { cause: :truncated_element, .. }
  expect decode([0x7f, 0, 1, 0x05]) fails Refusal { cause: :unknown_message, .. }
  expect decode([0x7f, 0, 2, 0x05]) fails Refusal { cause: :bad_length, .. }
}

test "a terminal can only answer, reject, signal busy or stay" {
  elements = [offer_element(1), byte(response_tag, each(u8(0), 5, 255))]
  expect refusal_of(:respond, elements) == Refusal { cause: :invalid_value, culprit: 0x86 }
}

test "a releaser is the caller, the terminal or the switch" {
  elements = [byte(releaser_tag, each(u8(0), 4, 255))]
  expect refusal_of(:released, elements) == Refusal { cause: :invalid_value, culprit: 0x8a }
}
