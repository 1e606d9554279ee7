// Puts the furniture, the cat and the toddler in their places.
import ../rules/errand { Errand }
import ../rules/room { Place }
import ./bystanders { Cat, Toddler }
import ./scenery { Armchair, Curtains, PeekingPlate, Piano, Plant, Sofa, Spot, WallClock, Walls }

// Whatever is being searched shakes, or looks alarmed. A helper that's ready bounces.
pub view LivingRoom(
  minutes: Int,
  dusk: F64,
  being_searched: Place?,
  plate_place: Place?,
  errand: Errand = :unasked,
) {
  <Walls/>
  <WallClock minutes={minutes}/>
  for place in Place.all {
    is_being_searched = being_searched == place
    is_away = errand.is_away_from(place)
    <Spot place={place}>
      if plate_place == place { <PeekingPlate/> }
      <g class.rummaged={is_being_searched} class.eager={errand.is_ready_at(place)}>
        match place {
          :curtains => <Curtains dusk={dusk}/>
          :armchair => <Armchair/>
          :toddler => <Toddler is_alarmed={is_being_searched} is_away={is_away}/>
          :sofa => <Sofa/>
          :plant => <Plant/>
          :cat => <Cat is_alarmed={is_being_searched} is_away={is_away}/>
          :piano => <Piano/>
        }
      </g>
    </Spot>
  }
}
