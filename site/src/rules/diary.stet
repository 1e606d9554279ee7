// What happened in an evening, kept for the chart at the end. The owner never reads it.
import ./evening { Evening }
import ./room { Position }

// The owner's path is sampled this often.
const ticks_per_sample = 20

pub data Sample { tick: Int, position: Position }

pub type Diary {
  pub readonly route: List<Sample> = [],
  // For each time that she looked round, where the dog's eyes were while she did.
  pub readonly glances: List<List<Sample>> = [],
  // Where the plate was at the start, when it was picked up and put down, and at the end.
  pub readonly plate: List<Sample> = [],
  was_looking: Bool = false,
  was_carried: Bool = false,
}

pub fn Diary.new(evening: Evening) -> Diary {
  Diary {
    route: [Sample { tick: evening.now, position: evening.owner.position }],
    plate: [Sample { tick: evening.now, position: evening.plate_position() }],
  }
}

// Call this once after each tick.
pub fn Diary.record(edit self, evening: Evening) {
  // The chart never says that she saw him looking while her back was turned.
  claim if evening.owner.attention != :looking { @glances == old @glances }

  is_carried = evening.errand.carried_plate() is not none
  if is_carried != @was_carried or evening.is_over() {
    @plate.push(Sample { tick: evening.now, position: evening.plate_position() })
  }

  @was_carried = is_carried
  if evening.now % ticks_per_sample != 0 and not evening.is_over() { return }
  @route.push(Sample { tick: evening.now, position: evening.owner.position })

  is_looking = evening.owner.attention == :looking
  if is_looking and not @was_looking { @glances.push([]) }
  if is_looking {
    @glances[@glances.size - 1].push(Sample { tick: evening.now, position: evening.gaze.position })
  }

  @was_looking = is_looking
}

pub fn Diary.owner_at(self, tick: Int) -> Position? {
  @route.last_where(sample => sample.tick <= tick)?.position
}
