// The terms that the protocol and the switch's rules share.

pub type Extension = Text where 1 <= it.size <= 15 and it.bytes.all(byte => byte.is_digit())

// The switch's number for an offer. It's never used twice at one extension.
pub type OfferId = u64

// A caller's request. `reference` is the caller's own number for the call.
pub data Setup { reference: u16, calling: Extension, called: Extension }

// What a terminal is told of an incoming call.
pub data Offer { id: OfferId, calling: Extension, called: Extension }

pub table Outcome | code: u8 {
  answered        | 1
  rejected        | 2
  busy            | 3
  timed_out       | 4
}

// What a ringing terminal may say. With `stay`, it answers and asks for the call to be connected.
pub table Response | code: u8 | outcome: Outcome {
  answer           | 1        | :answered
  reject           | 2        | :rejected
  busy             | 3        | :busy
  stay             | 4        | :answered
}

// Who ended an answered call.
pub table Releaser | code: u8 {
  caller           | 1
  terminal         | 2
  switch           | 3
}
