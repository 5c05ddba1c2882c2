// The protocol's messages. On the wire, each is a frame: a type byte, the size of the body in two
// bytes, and a body of tagged elements.
import ./element { Element }
import ./refusal { Cause, Refusal }

pub const header_size = 3

pub const extension_tag: u8 = 0x81
pub const cause_tag: u8 = 0x88
pub const culprit_tag: u8 = 0x89

pub type Extension = Text where 1 <= it.size <= 15 and it.bytes.all(byte => byte.is_digit())

pub type Message =
  // To the switch
  | register(Extension)
  // From the switch
  | registered(Extension)
  | refused(Refusal)

// Each type of message, with its mandatory elements in their order.
pub table Kind | code: u8 | mandatory: [u8] {
  register     | 0x01     | [extension_tag]
  registered   | 0x21     | [extension_tag]
  refused      | 0x26     | [cause_tag, culprit_tag]
}

pub fn Message.kind(self) -> Kind {
  match self {
    :register(_) => :register
    :registered(_) => :registered
    :refused(_) => :refused
  }
}

pub fn encode(message: Message) -> List<u8> {
  body = element.encode(to_elements(message))
  var frame: List<u8> = [message.kind().code]
  frame.put_be16(u16(body.size))
  frame.extend(body)
  frame
}

pub fn decode(frame: [u8]) -> Message fails Refusal {
  code = frame.first() else fail Refusal { cause: :bad_length, culprit: 0 }
  if body_size(frame) != frame.size - header_size {
    fail Refusal { cause: :bad_length, culprit: code }
  }

  kind = Kind.all.first_where(kind => kind.code == code)
    else fail Refusal { cause: :unknown_message, culprit: code }
  from_elements(kind, element.select(element.decode(frame[header_size..]), kind.mandatory))
}

// Returns the size that a frame's header gives for its body, or none if the header isn't whole.
pub fn body_size(frame: [u8]) -> Int? { Int(try frame.be16(1)) }

fn to_elements(message: Message) -> List<Element> {
  match message {
    :register(extension) | :registered(extension) => [digits(extension_tag, extension)]
    :refused(refusal) => [byte(cause_tag, refusal.cause.code), byte(culprit_tag, refusal.culprit)]
  }
}

fn digits(tag: u8, extension: Extension) -> Element { Element { tag, value: copy extension.bytes } }

fn byte(tag: u8, value: u8) -> Element { Element { tag, value: [value] } }

fn from_elements(kind: Kind, elements: [Element]) -> Message fails Refusal {
  require elements.size == kind.mandatory.size

  match kind {
    :register => :register(read_extension(elements[0]))
    :registered => :registered(read_extension(elements[0]))
    :refused =>
      :refused(Refusal { cause: read_cause(elements[0]), culprit: read_byte(elements[1]) })
  }
}

fn read_extension(from: Element) -> Extension fails Refusal {
  text = from.value.utf8() else fail invalid(from)
  Extension.of(text) else fail invalid(from)
}

fn read_cause(from: Element) -> Cause fails Refusal {
  code = read_byte(from)
  Cause.all.first_where(cause => cause.code == code) else fail invalid(from)
}

fn read_byte(from: Element) -> u8 fails Refusal {
  [value] = from.value else fail invalid(from)
  value
}

fn invalid(offender: Element) -> Refusal {
  Refusal { cause: :invalid_value, culprit: offender.tag }
}
