// Builds and splits runs of frames, for the tests in src/ and for run.stet.
import /src/message { Message }

pub fn of(messages: [Message]) -> List<u8> { messages.flat_map(each => message.encode(each)) }

// Returns `count` frames of type `code`. Each body is all zeros, and a pair of zeros is an element
// that's skipped.
pub fn blank(code: u8, count: Size = 1, body_size: u16 = 0) -> List<u8> {
  concat([[code], body_size.be_bytes(), List.filled(body_size, u8(0))]).repeat(count)
}

// Removes the whole frames from the front of `input`, and returns their messages.
pub fn take_messages(edit input: List<u8>) -> List<Message> {
  var messages = List<Message>(), start = 0
  while message.body_size(input[start..]) is some(body_size) {
    end = start + message.header_size + body_size
    if end > input.size { break }
    messages.push(message.decode(input[start..end]) catch _ {
      panic("the switch sent a malformed frame")
    })

    start = end
  }

  input.remove_range(0, start)
  messages
}
