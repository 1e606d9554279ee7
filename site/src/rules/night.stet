// The evenings that can be played, from the easiest to the hardest.
import ./gaze { Speed }

// The rules move in whole ticks, and a second of play is a minute on the living room clock.
pub const ticks_per_minute = 100
const first_hour = 7

pub type Ticks = Int where 1 <= it <= 10_000

// How quick the eyes and the owner are, and how long she takes to turn round and to look.
pub data Tempo { gaze: Speed, walk: Speed, turn: Ticks, glance: Ticks }

// A night's `traces` are the clues against the dog that lie about, apart from the plate.
pub table Night | cake: Str       | bedtime: Ticks | traces: Size | tempo: Tempo {
  sponge        | "Sponge cake"   | 7000           | 0            | Tempo { gaze: 30, walk: 24, turn: 100, glance: 230 }
  carrot        | "Carrot cake"   | 7500           | 1            | Tempo { gaze: 34, walk: 26, turn: 90, glance: 220 }
  birthday      | "Birthday cake" | 8000           | 2            | Tempo { gaze: 39, walk: 28, turn: 70, glance: 200 }
  wedding       | "Wedding cake"  | 9000           | 2            | Tempo { gaze: 45, walk: 30, turn: 50, glance: 190 }
}

pub fn Night.next(self) -> Night? { Night.all.get(Int(self) + 1) }

pub fn minutes_since_noon(tick: Int) -> Int { first_hour * 60 + tick / ticks_per_minute }

pub fn clock_time(tick: Int) -> Text {
  minutes = minutes_since_noon(tick)
  "{minutes / 60}:{(minutes % 60).zero_pad(2)}"
}

expect clock_time(0) == "7:00"
expect clock_time(599) == "7:05"
expect clock_time(Night.wedding.bedtime) == "8:30"
