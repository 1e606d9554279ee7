// A chart of the evening: time runs to the right, and the room runs from top to bottom.
import ./art/portrait { CluePicture }
import ./rules/diary { Diary, Sample }
import ./rules/evening { Evening }
import ./rules/night { clock_time }
import ./rules/notebook { Note }
import ./rules/room { Place, Position }

const left = 80.0
const width = 900.0
const lane_height = 26.0
const height = 182.0
const ticks_per_label = 1000

fn x_of(tick: Int, bedtime: Int) -> F64 { left + width * F64(tick) / F64(bedtime) }

fn y_of(position: Position) -> F64 { height * F64(position) / F64(room.width) }

fn points(samples: [Sample], bedtime: Int) -> Text {
  samples
    .map(sample => "{x_of(sample.tick, bedtime).to_fixed(1)},{y_of(sample.position).to_fixed(1)}")
    .join(" ")
}

// A thing goes in the middle of its place's lane, though she stood to one side to find it.
fn where_to_pin(note: Note, diary: Diary) -> Position? {
  match note.clue {
    :found(_, place, _) => place.middle
    :shiftiness => diary.owner_at(note.tick)
  }
}

pub view Chart(evening: Evening, diary: Diary) {
  live bedtime = evening.night.bedtime

  // The band runs the full width of the chart, even if he was caught early.
  live plate_at_bedtime = Sample { tick: @bedtime, position: evening.plate_position() }

  <figure>
    <figcaption>
      <b>"How you led her"</b>
      <span><i class="band"></i>"Where the plate was"</span>
      <span><i class="route"></i>"Where she was"</span>
      <span><i class="glance"></i>"Where she saw you looking"</span>
    </figcaption>
    <div class="scroller">
      <svg
        viewBox="0 -8 1000 212"
        role="img"
        aria-label="Her route round the room, and your gaze when she was watching"
      >
        <Lanes plate={diary.plate} bedtime={@bedtime}/>
        <polyline class="band" points={points(diary.plate + [@plate_at_bedtime], @bedtime)}/>
        <polyline class="route" points={points(diary.route, @bedtime)}/>
        for i, glance in diary.glances key i {
          <polyline class="glance" points={points(glance, @bedtime)}/>
        }
        for note in evening.notes {
          position = where_to_pin(note, diary) else continue
          <g
            class="pin"
            transform="translate({x_of(note.tick, @bedtime).to_fixed(1)} {y_of(position).to_fixed(1)})"
          >
            <circle r="14"/>
            <svg x="-12" y="-12" width="24" height="24">
              <CluePicture clue={note.clue}/>
            </svg>
          </g>
        }
      </svg>
    </div>
  </figure>
}

view Lanes(plate: [Sample], bedtime: Int) {
  for i, place in Place.all key i {
    had_plate = plate.any(sample => sample.position == place.middle)
    <g class="lane" class.plate={had_plate} transform="translate(0 {F64(i) * lane_height})">
      <rect x={left} y="1" width={width} height={lane_height - 2.0} rx="4"/>
      <text x={left - 8.0} y="18" text-anchor="end">{place.label}</text>
    </g>
  }
  for tick in 0..=bedtime by ticks_per_label {
    <text class="time" x={x_of(tick, bedtime)} y={height + 18.0} text-anchor="middle">
      {clock_time(tick)}
    </text>
  }
}
