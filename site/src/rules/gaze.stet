// The dog's eyes, which sweep from wall to wall unless the player holds them.
import ./room { Place, Position, Sight, distance }

// The eyes turn back at these points, just past the middles of the outermost places.
pub const leftmost = 400
pub const rightmost = 11_500

// Guilt slows the eyes while they're this near the plate.
const guilty_reach = 600

// Millimeters in a tick. It's at least 2, so that even guilty eyes keep moving.
pub type Speed = Int where 2 <= it <= 100

// How the eyes moved in the last tick. The slower they go, the more it interests the owner.
pub table Pace | interest: Int {
  drifting     | 0
  lingering    | 4
  frozen       | 5
}

claim every pace: Pace { (pace.interest > 0) == (pace != :drifting) }

// All that the owner can see in the dog's face in one tick.
pub data Glimpse { sight: Sight, pace: Pace }

pub type Gaze {
  pub readonly position: Position,
  pub readonly is_going_right: Bool = true,
  pub readonly pace: Pace = :drifting,
}
  claim leftmost <= @position <= rightmost

pub fn Gaze.new(start: Place) -> Gaze { Gaze { position: start.middle } }

pub fn Gaze.step(edit self, is_held: Bool, speed: Speed, plate: Position) {
  // Holding freezes the eyes, and nothing else does.
  claim is_held == (@position == old @position)
  claim is_held == (@pace == :frozen)
  claim if is_held { @is_going_right == old @is_going_right }
  claim distance(@position, old @position) <= speed

  // Free eyes go the way that they're heading, and turn back only at a wall.
  claim if not is_held { @is_going_right == (@position > old @position) }
  claim if leftmost < old @position < rightmost { @is_going_right == old @is_going_right }

  // They slow down just when they're over the plate.
  claim if not is_held {
    (@pace == :lingering) == (distance(old @position, plate) <= guilty_reach)
  }

  claim if not is_held and leftmost < @position < rightmost {
    distance(@position, old @position) == if @pace == :lingering { speed / 2 } else { speed }
  }

  if is_held {
    @pace = :frozen
    return
  }

  if @position == rightmost { @is_going_right = false }
  if @position == leftmost { @is_going_right = true }
  @pace = if distance(@position, plate) <= guilty_reach { :lingering } else { :drifting }
  stride = if @pace == :lingering { speed / 2 } else { speed }
  @position = if @is_going_right {
    min(@position + stride, rightmost)
  } else {
    max(@position - stride, leftmost)
  }
}

pub fn Gaze.seen_from(self, owner: Position) -> Glimpse {
  // She sees the eyes as they really are.
  claim result.pace == @pace
  claim match result.sight {
    :owner => distance(@position, owner) <= room.owner_reach
    :place(place) => distance(@position, owner) > room.owner_reach
      and distance(@position, place.middle) <= room.share / 2
  }

  Glimpse { sight: room.sight_at(@position, owner), pace: @pace }
}
