// The first screen, which explains the game and offers the cakes.
import icons { Icon }
import ./art/cakes { Cake, EmptyStand }
import ./art/dog { Dog }
import ./art/figure { Figure }
import ./art/living_room { LivingRoom }
import ./game
import ./records
import ./rules/night { Night }

pub view Title() {
  <div class="title">
    <Poster/>
    <section>
      <h1 tabindex="-1" autofocus>"Who Ate the Cake"</h1>
      <p class="lede">
        "You did. Now keep your owner away from the plate until bedtime, using only your eyes."
      </p>
      <HowToPlay/>
      <h2>"Which cake was it?"</h2>
      <div class="cakes">
        for night in Night.all { <CakeButton night={night}/> }
      </div>
    </section>
  </div>
}

view Poster() {
  var look = -0.9

  task dart_eyes {
    loop {
      await sleep(1500ms)
      @look = -@look
    }
  }

  <svg
    class="poster"
    viewBox="340 92 520 590"
    role="img"
    aria-label="A guilty dog beside an empty cake stand"
  >
    <LivingRoom minutes={420} dusk={0.0} being_searched={none} plate_place={none}/>
    <rect y="640" width="1190" height="60" fill="#a8413c"/>
    <g transform="translate(716 424)"><Figure pose={:watching} faces_left={false}/></g>
    <g transform="translate(414 560) scale(0.8)"><EmptyStand/></g>
    <g transform="translate(640 560) scale(1.3)"><Dog look={@look} mood={:nervous}/></g>
  </svg>
}

view HowToPlay() {
  <ul class="rules">
    <li>
      <Icon name={icons.hand}/>
      <p>
        <b>"Your eyes wander. Hold to freeze them."</b>
        " Use Space, the mouse or a finger."
        " Your eyes slow down over the plate, and she notices if she's watching."
      </p>
    </li>
    <li>
      <Icon name={icons.search}/>
      <p>
        <b>"She searches whatever she sees you stare at."</b>
        " Lead her to clues that blame the cat or the toddler."
      </p>
    </li>
    <li>
      <Icon name={icons.eye_off}/>
      <p>
        <b>"She notices what you avoid."</b> " Now and then, let her see you drift past the plate."
      </p>
    </li>
    <li>
      <Icon name={icons.heart}/>
      <p><b>"Meet her eye sometimes."</b> " Looking shifty counts as a clue against you."</p>
    </li>
  </ul>
}

table difficulty(night: Night) -> Str {
  :sponge   => "Start here"
  :carrot   => "Tricky"
  :birthday => "Hard"
  :wedding  => "Unforgivable"
}

view CakeButton(night: Night) {
  live stars = records.best(night)

  <button class="cake" aria-label="{night.cake}, {@stars} of 3 stars" on.click={game.set_up(night)}>
    <Cake night={night}/>
    <b>{night.cake}</b>
    <small>{difficulty(night)}</small>
    <span class="stars">
      for star in 1..=3 {
        <span class.won={star <= @stars}><Icon name={icons.star}/></span>
      }
    </span>
  </button>
}
