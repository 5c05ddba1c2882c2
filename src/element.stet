// Tagged elements: a tag byte, a length byte, and a value of that length.
import ./refusal { Refusal }

pub type Value = List<u8> where it.size <= 255
pub data Element { tag: u8, value: Value }

fn must_understand(tag: u8) -> Bool { (tag & 0x80) != 0 }

pub fn encode(elements: [Element]) -> List<u8> {
  claim result == written(elements)

  var bytes = List<u8>()
  for element in elements {
    bytes.push(element.tag)
    bytes.push(u8(element.value.size))
    bytes.extend(element.value)
  }

  bytes
}

pub fn decode(bytes: [u8]) -> List<Element> fails Refusal {
  claim succeeds == is_whole(bytes)
  claim if succeeds { result == elements_in(bytes) }

  var elements = List<Element>(), rest = bytes
  while rest.first() is some(tag) {
    // What has been read and what is left make up the whole.
    invariant elements_in(bytes) == elements + elements_in(rest)

    if rest.size < 2 or rest.size - 2 < rest[1] {
      fail Refusal { cause: :truncated_element, culprit: tag }
    }

    end = 2 + Int(rest[1])
    elements.push(Element { tag, value: copy rest[2..end] })
    rest = rest[end..]
  }

  elements
}

// Returns the elements that `mandatory` lists, which have to come once each and in its order. Any
// other element is unknown to this type of message.
pub fn select(elements: [Element], mandatory: [u8]) -> List<Element> fails Refusal {
  proved require has_no_repeats(mandatory)
  claim succeeds == is_acceptable(elements, mandatory)
  claim if succeeds {
    result == listed(elements, mandatory) and result.size == mandatory.size
  }

  claim if fails Refusal(refusal) { is_to_blame(refusal, elements, mandatory) }
  claim if has_unknown_demand(elements, mandatory) { fails Refusal { cause: :unknown_element, .. } }

  for element in elements {
    if must_understand(element.tag) and not mandatory.has(element.tag) {
      fail Refusal { cause: :unknown_element, culprit: element.tag }
    }
  }

  known = elements.filter(element => mandatory.has(element.tag))
  check_order(known.map(element => element.tag), mandatory)
  known
}

fn check_order(tags: [u8], mandatory: [u8]) fails Refusal {
  proved require has_no_repeats(mandatory)
  claim succeeds == (tags == mandatory)
  claim if fails Refusal(refusal) { breaks_order(refusal, tags, mandatory) }

  for tag in mandatory {
    if not tags.has(tag) { fail Refusal { cause: :missing_element, culprit: tag } }
  }

  for at, tag in tags {
    if tags[..at].has(tag) { fail Refusal { cause: :repeated_element, culprit: tag } }
    if mandatory.get(at) != tag { fail Refusal { cause: :misplaced_element, culprit: tag } }
  }

  // The tags begin the mandatory list, and can't stop short, since the next one would be missing.
  prove every at in 0..tags.size { mandatory.get(at) == tags[at] }
  prove if tags.size < mandatory.size { tags.has(mandatory[tags.size]) }
}

pub spec fn written(elements: [Element]) -> [u8] {
  elements.flat_map(element => [element.tag, u8(element.value.size)] + element.value)
}

// Whether the bytes divide into elements, with none cut short.
pub spec fn is_whole(bytes: [u8]) -> Bool {
  bytes.size == 0
    or (bytes.size >= 2 and bytes.size >= 2 + bytes[1] and is_whole(bytes[2 + bytes[1]..]))
}

pub spec fn elements_in(bytes: [u8]) -> [Element] {
  if bytes.size < 2 or bytes.size < 2 + bytes[1] { return [] }
  end = 2 + bytes[1]
  [Element { tag: bytes[0], value: bytes[2..end] }] + elements_in(bytes[end..])
}

pub proof fn elements_read_back(elements: [Element]) {
  claim is_whole(written(elements)) and elements_in(written(elements)) == elements

  if elements.first() is some(first) {
    elements_read_back(elements[1..])
    prove elements == [first] + elements[1..]
  }
}

pub spec fn has_no_repeats(tags: [u8]) -> Bool {
  every later in 0..tags.size {
    every earlier in 0..later { tags[earlier] != tags[later] }
  }
}

pub spec fn listed(elements: [Element], mandatory: [u8]) -> [Element] {
  elements.filter(element => mandatory.has(element.tag))
}

pub spec fn listed_tags(elements: [Element], mandatory: [u8]) -> [u8] {
  listed(elements, mandatory).map(element => element.tag)
}

pub spec fn has_unknown_demand(elements: [Element], mandatory: [u8]) -> Bool {
  any element in elements { element.tag >= 128 and not mandatory.has(element.tag) }
}

pub spec fn is_acceptable(elements: [Element], mandatory: [u8]) -> Bool {
  listed_tags(elements, mandatory) == mandatory and not has_unknown_demand(elements, mandatory)
}

// Whether what a refusal says of its culprit is true.
pub spec fn is_to_blame(refusal: Refusal, elements: [Element], mandatory: [u8]) -> Bool {
  tag = refusal.culprit
  if refusal.cause is :unknown_element {
    tag >= 128 and not mandatory.has(tag) and any element in elements { element.tag == tag }
  } else {
    breaks_order(refusal, listed_tags(elements, mandatory), mandatory)
  }
}

pub spec fn breaks_order(refusal: Refusal, tags: [u8], mandatory: [u8]) -> Bool {
  tag = refusal.culprit
  match refusal.cause {
    :missing_element => mandatory.has(tag) and not tags.has(tag)
    :repeated_element => any at in 0..tags.size { tags[at] == tag and tags[..at].has(tag) }
    :misplaced_element => any at in 0..tags.size { tags[at] == tag and mandatory.get(at) != tag }
    else => false
  }
}
