// The rules of one dialed call, apart from its offer: whether it's connected, how often its door
// was opened, and who released it.
import ./call { Releaser }
import ./line { TerminalId }

const max_open_count = 1000

pub table Side | releaser: Releaser | other: Releaser {
  caller       | :caller            | :terminal
  terminal     | :terminal          | :caller
}

// What a side of an answered call has to be told.
pub data Status { open_count: Int, releaser: Releaser? }

pub type OpenResult = opened | not_connected | over_limit

// It's kept from the DIAL until both sides are dropped, as either may be the last to look at it.
pub type Talk {
  pub readonly terminal: TerminalId? = none,  // the one that answered and stayed
  pub readonly open_count: Int = 0,
  pub readonly releaser: Releaser? = none,
  pub readonly has_caller: Bool = true,
  pub readonly has_terminal: Bool = false,
}
  claim @open_count <= max_open_count
  // Once a call is released, its door stays shut and its releaser stays the same.
  claim every method {
    if old @releaser is not none {
      @releaser == old @releaser and @open_count == old @open_count
    }
  }

  claim every method except [open] { @open_count == old @open_count }

pub spec fn Talk.is_connected(self) -> Bool { @terminal is not none and @releaser is none }

pub fn Talk.new() -> Talk { Talk {} }

pub fn Talk.is_unused(self) -> Bool { not @has_caller and not @has_terminal }

// Returns none unless a terminal has stayed.
pub fn Talk.status(self) -> Status? {
  if @terminal is none { none } else { Status { open_count: @open_count, releaser: @releaser } }
}

pub fn Talk.connect(edit self, terminal: TerminalId) {
  @terminal = terminal
  @has_terminal = true
}

// Changes nothing unless the call is connected at `terminal` and has an opening left.
pub fn Talk.open(edit self, terminal: TerminalId) -> OpenResult {
  claim result
    == if (old self).is_connected() and @terminal == terminal {
      if old @open_count < 1000 { :opened } else { :over_limit }
    } else {
      :not_connected
    }

  claim self
    == Talk { ..old self, open_count: old @open_count + if result is :opened { 1 } else { 0 } }

  if @terminal != terminal or @releaser is not none { return :not_connected }
  if @open_count >= max_open_count { return :over_limit }
  @open_count += 1
  :opened
}

// Returns false, and changes nothing, unless the call is connected.
pub fn Talk.release(edit self, releaser: Releaser) -> Bool {
  claim result == (old self).is_connected()
  claim self == if result { Talk { ..old self, releaser } } else { old self }

  if @terminal is none or @releaser is not none { return false }
  @releaser = releaser
  true
}

// `side` is done with the call. If that was still connected, this side has released it.
pub fn Talk.drop_side(edit self, side: Side) {
  claim @releaser == if (old self).is_connected() { side.releaser } else { old @releaser }

  _ = @release(side.releaser)
  match side {
    :caller => @has_caller = false
    :terminal => @has_terminal = false
  }
}
