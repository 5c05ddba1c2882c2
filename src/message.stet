// The protocol's messages. On the wire, each is a frame: a type byte, the size of the body in two
// bytes, and a body of tagged elements.
import ./call { Extension, Offer, OfferId, Outcome, Releaser, Response, Setup }
import ./element { Element }
import ./refusal { Cause, Refusal }

pub const header_size = 3

pub const extension_tag: u8 = 0x81
pub const reference_tag: u8 = 0x82
pub const calling_tag: u8 = 0x83
pub const called_tag: u8 = 0x84
pub const offer_tag: u8 = 0x85
pub const response_tag: u8 = 0x86
pub const outcome_tag: u8 = 0x87
pub const cause_tag: u8 = 0x88
pub const culprit_tag: u8 = 0x89
pub const releaser_tag: u8 = 0x8a

pub type Message =
  // To the switch
  | register(Extension)
  | wait
  | setup(Setup)
  | respond(offer: OfferId, response: Response)
  | dial(Setup)
  | open(OfferId)
  | release
  // From the switch
  | registered(Extension)
  | waiting
  | offer(Offer)
  | outcome(reference: u16, outcome: Outcome)
  | ended(offer: OfferId, outcome: Outcome)
  | refused(Refusal)
  | unlock(reference: u16)
  | opening(OfferId)
  | released(Releaser)

// Each type of message, with its mandatory elements in their order.
pub table Kind | code: u8 | mandatory: [u8] {
  register     | 0x01     | [extension_tag]
  wait         | 0x02     | []
  setup        | 0x03     | [reference_tag, calling_tag, called_tag]
  respond      | 0x04     | [offer_tag, response_tag]
  dial         | 0x05     | [reference_tag, calling_tag, called_tag]
  open         | 0x06     | [offer_tag]
  release      | 0x07     | []
  registered   | 0x21     | [extension_tag]
  waiting      | 0x22     | []
  offer        | 0x23     | [offer_tag, calling_tag, called_tag]
  outcome      | 0x24     | [reference_tag, outcome_tag]
  ended        | 0x25     | [offer_tag, outcome_tag]
  refused      | 0x26     | [cause_tag, culprit_tag]
  unlock       | 0x27     | [reference_tag]
  opening      | 0x28     | [offer_tag]
  released     | 0x29     | [releaser_tag]
}

pub fn Message.kind(self) -> Kind {
  match self {
    :register(_) => :register
    :wait => :wait
    :setup(_) => :setup
    :respond(_, _) => :respond
    :dial(_) => :dial
    :open(_) => :open
    :release => :release
    :registered(_) => :registered
    :waiting => :waiting
    :offer(_) => :offer
    :outcome(_, _) => :outcome
    :ended(_, _) => :ended
    :refused(_) => :refused
    :unlock(_) => :unlock
    :opening(_) => :opening
    :released(_) => :released
  }
}

pub fn encode(message: Message) -> List<u8> {
  claim carries(result, message)

  body = element.encode(to_elements(message))
  proof element.elements_read_back(to_elements(message))
  var frame: List<u8> = [message.kind().code]
  frame.put_be16(u16(body.size))
  frame.extend(body)
  prove frame[header_size..] == body
  frame
}

pub fn decode(frame: [u8]) -> Message fails Refusal {
  // A frame is accepted only with its mandatory elements in order, and nothing else that matters.
  claim if succeeds {
    is_framed(frame, result.kind())
      and element.is_acceptable(elements_of(frame), result.kind().mandatory)
  }

  // The frame holds exactly the message that's returned, so no byte of a value is dropped.
  claim if succeeds { carries(frame, result) }

  claim every kind: Kind {
    if is_framed(frame, kind) and not element.is_acceptable(elements_of(frame), kind.mandatory) {
      fails Refusal(refusal) and element.is_to_blame(refusal, elements_of(frame), kind.mandatory)
    }
  }

  claim every kind: Kind {
    if is_framed(frame, kind) and element.has_unknown_demand(elements_of(frame), kind.mandatory) {
      fails Refusal { cause: :unknown_element, .. }
    }
  }

  // What it says depends on its mandatory elements alone.
  claim every sent: Message {
    if carries(frame, sent) { succeeds and result == sent }
  }

  code = frame.first() else fail Refusal { cause: :bad_length, culprit: 0 }
  if body_size(frame) != frame.size - header_size {
    fail Refusal { cause: :bad_length, culprit: code }
  }

  kind = Kind.all.first_where(kind => kind.code == code)
    else fail Refusal { cause: :unknown_message, culprit: code }
  from_elements(kind, element.select(element.decode(frame[header_size..]), kind.mandatory))
}

// Returns the size that a frame's header gives for its body, or none if the header isn't whole.
pub fn body_size(frame: [u8]) -> Int? { Int(try frame.be16(1)) }

fn to_elements(message: Message) -> List<Element> {
  claim result.map(each => each.tag) == message.kind().mandatory

  match message {
    :register(extension) | :registered(extension) => [digits(extension_tag, extension)]
    :wait | :waiting | :release => []
    :setup(setup) | :dial(setup) => {
      Setup { reference, calling, called } = setup
      [reference_element(reference), digits(calling_tag, calling), digits(called_tag, called)]
    }
    :respond(id, response) => [offer_element(id), byte(response_tag, response.code)]
    :offer(Offer { id, calling, called }) => {
      [offer_element(id), digits(calling_tag, calling), digits(called_tag, called)]
    }
    :outcome(reference, outcome) => [reference_element(reference), byte(outcome_tag, outcome.code)]
    :ended(id, outcome) => [offer_element(id), byte(outcome_tag, outcome.code)]
    :refused(refusal) => [byte(cause_tag, refusal.cause.code), byte(culprit_tag, refusal.culprit)]
    :open(id) | :opening(id) => [offer_element(id)]
    :unlock(reference) => [reference_element(reference)]
    :released(releaser) => [byte(releaser_tag, releaser.code)]
  }
}

fn digits(tag: u8, extension: Extension) -> Element { Element { tag, value: copy extension.bytes } }

fn byte(tag: u8, value: u8) -> Element { Element { tag, value: [value] } }

fn reference_element(reference: u16) -> Element {
  Element { tag: reference_tag, value: copy reference.be_bytes()[..] }
}

fn offer_element(id: OfferId) -> Element {
  Element { tag: offer_tag, value: copy id.be_bytes()[..] }
}

fn from_elements(kind: Kind, elements: [Element]) -> Message fails Refusal {
  require elements.size == kind.mandatory.size
  claim if succeeds { result.kind() == kind }
  claim if succeeds and elements.map(each => each.tag) == kind.mandatory {
    to_elements(result) == elements
  }

  claim every sent: Message {
    if sent.kind() == kind and elements == to_elements(sent) { succeeds and result == sent }
  }

  match kind {
    :register => :register(read_extension(elements[0]))
    :wait => :wait
    :setup => :setup(read_setup(elements[0], elements[1], elements[2]))
    :respond => :respond(read_offer_id(elements[0]), read_response(elements[1]))
    :dial => :dial(read_setup(elements[0], elements[1], elements[2]))
    :open => :open(read_offer_id(elements[0]))
    :release => :release
    :registered => :registered(read_extension(elements[0]))
    :waiting => :waiting
    :offer => :offer(Offer {
      id: read_offer_id(elements[0]),
      calling: read_extension(elements[1]),
      called: read_extension(elements[2]),
    })
    :outcome => :outcome(read_reference(elements[0]), read_outcome(elements[1]))
    :ended => :ended(read_offer_id(elements[0]), read_outcome(elements[1]))
    :refused =>
      :refused(Refusal { cause: read_cause(elements[0]), culprit: read_byte(elements[1]) })
    :unlock => :unlock(read_reference(elements[0]))
    :opening => :opening(read_offer_id(elements[0]))
    :released => :released(read_releaser(elements[0]))
  }
}

fn read_setup(reference: Element, calling: Element, called: Element) -> Setup fails Refusal {
  Setup {
    reference: read_reference(reference),
    calling: read_extension(calling),
    called: read_extension(called),
  }
}

fn read_extension(from: Element) -> Extension fails Refusal {
  text = from.value.utf8() else fail invalid(from)
  Extension.of(text) else fail invalid(from)
}

fn read_reference(from: Element) -> u16 fails Refusal {
  if from.value.size > 2 { fail invalid(from) }
  from.value.be16(0) else fail invalid(from)
}

fn read_offer_id(from: Element) -> OfferId fails Refusal {
  if from.value.size > 8 { fail invalid(from) }
  from.value.be64(0) else fail invalid(from)
}

fn read_response(from: Element) -> Response fails Refusal {
  code = read_byte(from)
  Response.all.first_where(response => response.code == code) else fail invalid(from)
}

fn read_outcome(from: Element) -> Outcome fails Refusal {
  code = read_byte(from)
  Outcome.all.first_where(outcome => outcome.code == code) else fail invalid(from)
}

fn read_releaser(from: Element) -> Releaser fails Refusal {
  code = read_byte(from)
  Releaser.all.first_where(releaser => releaser.code == code) else fail invalid(from)
}

fn read_cause(from: Element) -> Cause fails Refusal {
  code = read_byte(from)
  Cause.all.first_where(cause => cause.code == code) else fail invalid(from)
}

fn read_byte(from: Element) -> u8 fails Refusal {
  [value] = from.value else fail invalid(from)
  value
}

fn invalid(offender: Element) -> Refusal {
  Refusal { cause: :invalid_value, culprit: offender.tag }
}

// Whether `frame` has the type `kind`, the size that it claims, and no element that is cut short.
spec fn is_framed(frame: [u8], kind: Kind) -> Bool {
  frame.size >= 3
    and frame[0] == kind.code
    and frame.size == 3 + 256 * frame[1] + frame[2]
    and element.is_whole(frame[3..])
}

spec fn elements_of(frame: [u8]) -> [Element] {
  if frame.size < 3 { [] } else { element.elements_in(frame[3..]) }
}

// Whether `frame` holds the elements of `message`, with only skippable ones added anywhere.
pub spec fn carries(frame: [u8], message: Message) -> Bool {
  mandatory = message.kind().mandatory
  is_framed(frame, message.kind())
    and element.listed(elements_of(frame), mandatory) == to_elements(message)
    and not element.has_unknown_demand(elements_of(frame), mandatory)
}

// The round trip, which is here to be proved.
pub fn reads_back(message: Message) -> Bool fails Refusal {
  claim succeeds and result

  decode(encode(message)) == message
}
