// The whole picture of an evening.
import ../rules/evening { Evening }
import ../rules/night
import ../rules/room { Place }
import ./dog { Dog, Mood }
import ./living_room { LivingRoom }
import ./scenery { x_of }
import ./spotlight { Spotlight, dog_x }

pub view Scene(evening: Evening) {
  live look = (x_of(evening.gaze.position) - dog_x) / dog_x

  <svg viewBox="0 70 1190 560" role="img" aria-label="The living room">
    <LivingRoom
      minutes={night.minutes_since_noon(evening.now)}
      dusk={F64(evening.now / 50 * 50) / F64(evening.night.bedtime)}
      searched={place_being_searched(evening)}
      evidence={evening.stash.evidence}
    />
    if not evening.is_over() { <Spotlight gaze={evening.gaze}/> }
    <g transform="translate({dog_x} 540)">
      <Dog look={@look} mood={mood_of(evening)} is_staring={evening.gaze.pace == :frozen}/>
    </g>
  </svg>
}

fn place_being_searched(evening: Evening) -> Place? {
  owner = evening.owner
  is_searching = owner.attention == :busy and owner.is_at_goal() and not evening.is_over()
  if is_searching { some(owner.goal()) } else { none }
}

fn mood_of(evening: Evening) -> Mood {
  if evening.is_caught() { return :ashamed }
  if evening.is_over() { return :smug }
  if evening.owner.attention == :looking and evening.glimpse().sight == :owner { return :pleading }
  if evening.owner.goal() == evening.stash.evidence { :nervous } else { :shifty }
}
