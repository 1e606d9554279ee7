// Puts the furniture, the cat and the toddler in their places.
import ../rules/errand { Errand }
import ../rules/room { Place }
import ./bystanders { Cat, Toddler }
import ./scenery { Armchair, Curtains, PeekingPlate, Piano, Plant, Sofa, Spot, WallClock, Walls }

// Whatever is at `searched` shakes, or looks alarmed. A helper that's ready bounces.
pub view LivingRoom(
  minutes: Int,
  dusk: F64,
  searched: Place?,
  evidence: Place?,
  errand: Errand = :unasked,
) {
  <Walls/>
  <WallClock minutes={minutes}/>
  for place in Place.all {
    <Spot place={place}>
      if evidence == place { <PeekingPlate/> }
      <g class.rummaged={searched == place} class.eager={errand.is_ready_at(place)}>
        match place {
          :curtains => <Curtains dusk={dusk}/>
          :armchair => <Armchair/>
          :toddler => <Toddler is_alarmed={searched == place} is_away={errand.is_away_from(place)}/>
          :sofa => <Sofa/>
          :plant => <Plant/>
          :cat => <Cat is_alarmed={searched == place} is_away={errand.is_away_from(place)}/>
          :piano => <Piano/>
        }
      </g>
    </Spot>
  }
}
