// Small things that the tests of several modules use.
import ./scanner { Flash }

// The longest Duration.
pub const forever = Duration.from_seconds(Int.max_value())

pub data CableFault {}

// A flash's bits, group, ticks and whether it ends its refresh.
pub type Seen = (List<u8>, Int, Int, Bool)

pub fn seen_of(flash: Flash) -> Seen {
  (copy flash.bits, flash.group, flash.ticks, flash.ends_refresh)
}
