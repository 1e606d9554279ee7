// Tells a wink from any other press of the button.

const longest_wink = 25

// A press is `brief` for as long as it could still turn out to be a wink.
pub type Press = up | brief(ticks: WinkTicks) | spoiled
type WinkTicks = Int where 1 <= it <= longest_wink

// Takes in one tick. Returns true if the button has just been let go, and that press was a wink.
pub fn Press.step(edit self, is_held: Bool, is_watched: Bool) -> Bool {
  claim result == (old self is :brief(_) and not is_held)
  claim (self == :up) == not is_held

  is_wink = not is_held and self is :brief(_)
  self = match self {
    _ if not is_held => :up
    _ if is_watched => :spoiled
    :up => :brief(1)
    :brief(ticks) if ticks < longest_wink => :brief(ticks + 1)
    else => :spoiled
  }

  is_wink
}

// Takes a press, as whether she watched each of its ticks, and says whether it's a wink.
pub fn is_a_wink(watched: [Bool]) -> Bool {
  claim result == (1 <= watched.size <= 25 and not watched.has(true))

  var press = Press.up
  for i, is_watched in watched {
    invariant match press {
      :up => i == 0
      :brief(ticks) => ticks == i and not watched[..i].has(true)
      :spoiled => i > 25 or watched[..i].has(true)
    }

    _ = press.step(true, is_watched)
  }

  press.step(false, false)
}

expect is_a_wink([false]) and is_a_wink([false; 25])
expect not is_a_wink([]) and not is_a_wink([false; 26])
expect not is_a_wink([true, false]) and not is_a_wink([false, true])
