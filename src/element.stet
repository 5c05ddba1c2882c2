// Tagged elements: a tag byte, a length byte, and a value of that length.
import ./refusal { Refusal }

pub type Value = List<u8> where it.size <= 255
pub data Element { tag: u8, value: Value }

fn must_understand(tag: u8) -> Bool { (tag & 0x80) != 0 }

pub fn encode(elements: [Element]) -> List<u8> {
  var bytes = List<u8>()
  for element in elements {
    bytes.push(element.tag)
    bytes.push(u8(element.value.size))
    bytes.extend(element.value)
  }

  bytes
}

pub fn decode(bytes: [u8]) -> List<Element> fails Refusal {
  var elements = List<Element>(), rest = bytes
  while rest.first() is some(tag) {
    if rest.size < 2 or rest.size - 2 < rest[1] {
      fail Refusal { cause: :truncated_element, culprit: tag }
    }

    end = 2 + Int(rest[1])
    elements.push(Element { tag, value: copy rest[2..end] })
    rest = rest[end..]
  }

  elements
}

// Returns the elements that `mandatory` lists, which have to come once each and in its order. Any
// other element is unknown to this type of message.
pub fn select(elements: [Element], mandatory: [u8]) -> List<Element> fails Refusal {
  for element in elements {
    if must_understand(element.tag) and not mandatory.has(element.tag) {
      fail Refusal { cause: :unknown_element, culprit: element.tag }
    }
  }

  known = elements.filter(element => mandatory.has(element.tag))
  check_order(known.map(element => element.tag), mandatory)
  known
}

fn check_order(tags: [u8], mandatory: [u8]) fails Refusal {
  for tag in mandatory {
    if not tags.has(tag) { fail Refusal { cause: :missing_element, culprit: tag } }
  }

  for at, tag in tags {
    if tags[..at].has(tag) { fail Refusal { cause: :repeated_element, culprit: tag } }
    if mandatory.get(at) != tag { fail Refusal { cause: :misplaced_element, culprit: tag } }
  }
}
