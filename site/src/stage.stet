// The picture, with what she's saying and a warning of when she's looking.
import icons { Icon }
import ./art/portrait { Portrait }
import ./art/scene { Scene }
import ./rules/evening { Evening }
import ./rules/owner { Attention }
import ./rules/remarks
import ./rules/room

table warning(attention: Attention) -> Str {
  :busy    => "Her back is turned"
  :turning => "She's turning round…"
  :looking => "She's watching you"
}

pub view Stage(evening: Evening) {
  live attention = if evening.is_over() { Attention.busy } else { evening.owner.attention }

  <div class="stage {@attention.name}">
    <Scene evening={evening}/>
    <Speech evening={evening}/>
    if not evening.is_over() {
      <p class="warning-light">
        <Icon name={if @attention == :busy { icons.eye_closed } else { icons.eye }}/>
        {warning(@attention)}
      </p>
    }
  </div>
}

view Speech(evening: Evening) {
  live clue = remarks.fresh_clue(evening)

  <p
    class="speech"
    class.outcry={@clue is not none}
    style.--x="{F64(evening.owner.position * 1000 / room.width) / 10.0}%"
  >
    if @clue is some(clue) { <Portrait suspect={clue.suspect()} is_accused={true}/> }
    {remarks.remark(evening)}
  </p>
}
