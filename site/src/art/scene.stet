// The whole picture of an evening.
import ../rules/errand { Outing }
import ../rules/evening { Evening }
import ../rules/night
import ../rules/room { Place }
import ./bystanders { WalkingCat, WalkingToddler }
import ./dog { Dog, Mood }
import ./figure { Figure, Pose }
import ./living_room { LivingRoom }
import ./scenery { x_of }
import ./spotlight { Spotlight, dog_x }

const ticks_to_show_a_wink = 40

pub view Scene(evening: Evening) {
  live look = (x_of(evening.gaze.position) - dog_x) / dog_x

  <svg viewBox="0 70 1190 560" role="img" aria-label="The living room">
    <LivingRoom
      minutes={night.minutes_since_noon(evening.now)}
      dusk={F64(evening.now / 50 * 50) / F64(evening.night.bedtime)}
      being_searched={place_being_searched(evening)}
      plate_place={evening.plate_place()}
      errand={evening.errand}
    />
    if evening.errand is :away(outing) {
      <WalkingHelper
        outing={outing}
        heading={outing.next_stop(evening.stash)}
        has_plate={evening.errand.carried_plate() is not none}
      />
    }
    <Searcher evening={evening}/>
    if not evening.is_over() { <Spotlight gaze={evening.gaze}/> }
    <g transform="translate({dog_x} 540)">
      <Dog
        look={@look}
        mood={mood_of(evening)}
        is_staring={evening.gaze.pace == :frozen}
        is_winking={is_winking(evening)}
      />
    </g>
  </svg>
}

fn is_winking(evening: Evening) -> Bool {
  evening.last_wink is some(tick)
    and evening.now - tick < ticks_to_show_a_wink
    and not evening.is_over()
}

view WalkingHelper(outing: Outing, heading: Place, has_plate: Bool) {
  live facing = if heading.middle < outing.position { -1 } else { 1 }

  <g class="helper" transform="translate({x_of(outing.position)} 430) scale({@facing} 1)">
    <ellipse rx="44" ry="7" fill="#000" opacity="0.18"/>
    match outing.helper {
      :cat => <WalkingCat/>
      :toddler => <WalkingToddler has_plate={has_plate}/>
    }
  </g>
}

fn place_being_searched(evening: Evening) -> Place? {
  owner = evening.owner
  is_searching = owner.attention == :busy and owner.is_at_goal() and not evening.is_over()
  if is_searching { some(owner.goal()) } else { none }
}

fn mood_of(evening: Evening) -> Mood {
  if evening.is_caught() { return :ashamed }
  if evening.is_over() { return :smug }
  if evening.has_eye_contact() { return :pleading }
  if evening.hidden_at(evening.owner.goal()) == :plate { :nervous } else { :shifty }
}

fn pose_of(evening: Evening) -> Pose {
  if evening.is_caught() { return :furious }
  if evening.is_over() { return :watching }
  match evening.owner.attention {
    :busy => if evening.owner.is_at_goal() { :searching } else { :walking }
    :turning => :turning
    :looking => if evening.has_eye_contact() { :melting } else { :watching }
  }
}

view Searcher(evening: Evening) {
  live x = x_of(evening.owner.position)
  live goal = evening.owner.goal()
  live facing = if evening.owner.is_at_goal() { @goal.middle } else { @goal.stand }
  live pose = pose_of(evening)

  <g class="owner" transform="translate({@x} 434)">
    <Figure pose={@pose} faces_left={@facing < evening.owner.position}/>
    if @pose == :melting {
      for side in [-1, 1] {
        <g transform="translate({side * 52} -238)">
          <path class="heart" d="M0 12c-22-14-10-30 0-18c10-12 22 4 0 18" fill="#ff8fb0"/>
        </g>
      }
    }
  </g>
}
