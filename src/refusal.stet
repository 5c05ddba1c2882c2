// Why a message is turned down.

pub table Cause     | code: u8 {
  bad_length        | 1
  unknown_message   | 2
  truncated_element | 3
  unknown_element   | 4
  missing_element   | 5
  repeated_element  | 6
  misplaced_element | 7
  invalid_value     | 8
  out_of_turn       | 9
  not_registered    | 10
  no_such_offer     | 11
  not_connected     | 12
}

// `culprit` is the tag of the offending element. If the message as a whole is at fault, it's the
// message's type.
pub data Refusal { cause: Cause, culprit: u8 }
