// What a waiting terminal has sent that has no reply yet. It's held until the terminal rings, which
// is when an old intercom expects the reply, unless a DIAL follows or there's too much of it.
import ./message { Kind }
import ./wire

const max_size = 64 << 10

pub type Backlog =
  | held
  | dial_behind(frame_count: Size)  // A DIAL, well formed or not, follows that many other frames.
  | full(frame_count: Size)         // That many whole frames lie within the limit.
  | oversized                       // Its first frame alone is over the limit.

pub fn of(input: [u8]) -> Backlog {
  var rest = input.first_items(max_size), frame_count = 0
  while message.body_size(rest) is some(body_size) {
    frame_size = message.header_size + body_size

    // A DIAL that's too large is refused by its header, so its body isn't waited for.
    if begins_with_dial(rest) and (body_size > wire.max_body_size or rest.size >= frame_size) {
      return :dial_behind(frame_count)
    }

    rest = rest.slice(frame_size, rest.size) else break
    frame_count += 1
  }

  if input.size < max_size { return :held }
  if frame_count > 0 { :full(frame_count) } else { :oversized }
}

// Whether the first frame has to wait for its turn. Only a DIAL has its turn at once.
pub fn is_first_frame_held(input: [u8]) -> Bool {
  not input.is_empty() and not begins_with_dial(input)
}

fn begins_with_dial(input: [u8]) -> Bool { input.first() == Kind.dial.code }
