// The screen on which an evening is played.
import icons { Icon }
import widgets/dialog
import ./game
import ./keys
import ./rules/errand { Helper, will_help }
import ./rules/night { clock_time }
import ./rules/remarks
import ./sound { SoundButton }
import ./stage { Stage }
import ./suspicions { CaseSoFar, Legend, PlaceCards }

pub view Board() {
  <div class="board" class.waiting={game.phase is :briefing | :paused}>
    <Header/>
    <div
      class="table"
      on.pointerdown={if event.button == 0 { game.press(:pointer(event.id)) }}
      // Listening for moves keeps the pointer, so that it's heard even if it's let go outside.
      on.pointermove={}
      on.pointerup={game.release(:pointer(event.id))}
      on.pointercancel={game.release(:pointer(event.id))}
      on.contextmenu.prevent={}
    >
      <PlaceCards evening={game.evening}/>
      <Stage evening={game.evening}/>
      <CaseSoFar evening={game.evening}/>
      <HoldButton/>
    </div>
    <footer class="under">
      <p class="advice" role="status">
        if game.phase != :over { {remarks.advice(game.evening)} }
      </p>
      <Legend/>
    </footer>
    if game.phase == :briefing { <Briefing/> }
    if game.phase == :paused { <Paused/> }
  </div>
}

view Header() {
  live bedtime = game.evening.night.bedtime

  <header>
    <h1>"Who ate the " {game.evening.night.cake.lower_ascii()} "?"</h1>
    <div class="clock">
      <b role="timer">{clock_time(game.evening.now)}</b>
      <progress aria-label="Time until bedtime" max={@bedtime} value={game.evening.now}></progress>
      <span><Icon name={icons.moon}/>"Bed at {clock_time(@bedtime)}"</span>
    </div>
    <SoundButton/>
    <button
      class="ghost icon"
      aria-label="Pause"
      disabled={game.phase != :playing}
      on.click={game.pause()}
    >
      <Icon name={icons.pause}/>
    </button>
  </header>
}

// The pointer is heard by everything round this button, and Space by the whole page.
view HoldButton() {
  <button
    class="hold"
    aria-label="Hold to freeze your eyes"
    aria-pressed={game.is_held}
    autofocus={game.phase == :playing}
    disabled={game.phase != :playing}
    on.keydown.enter={keys.enter_down_on_hold_button()}
  >
    <b>
      if game.is_held { "Staring" } else { "Hold to stare" }
    </b>
    <small>
      if game.is_held { "Let go to drift on" } else { "Here, or with Space" }
    </small>
  </button>
}

table how_to_send(helper: Helper) -> Str {
  :cat     => "then at any furniture but the plate's, to swap what's there for a hairball that blames her."
  :toddler => "then at searched furniture, to move the plate there and leave a bib that blames him."
}

view Briefing() {
  live helpers = Helper.all.filter(helper => will_help(helper, game.evening.night))

  <section class="briefing" class.long={not @helpers.is_empty()}>
    <p>
      "The plate is hidden by " <b>{game.evening.stash.last_plate_place.phrase}</b>
      ". Keep her away from it until {clock_time(game.evening.night.bedtime)}."
    </p>
    if not @helpers.is_empty() {
      <ul class="errands">
        <li>"You get one errand. To wink, tap quickly while your owner isn't watching."</li>
        for helper in @helpers {
          <li><strong>"Wink at the {helper.name},"</strong> " {how_to_send(helper)}"</li>
        }
      </ul>
    }
    <div>
      <button class="primary" autofocus on.click={game.play()}>"Act natural"</button>
      <button class="ghost" on.click={game.show_title()}>"All cakes"</button>
    </div>
  </section>
}

view Paused() {
  // A keydown never leaves a dialog, so this passes it on as the page does.
  <dialog.Dialog aria-label="Paused" on.close={game.play()} on.keydown={keys.down(event)}>
    <h2>"Paused"</h2>
    <p>"Nobody move."</p>
    <footer class="row">
      <button class="primary" autofocus on.click={game.play()}>"Carry on"</button>
      <button on.click={game.set_up(game.evening.night)}>"Start again"</button>
      <button on.click={game.show_title()}>"All cakes"</button>
    </footer>
  </dialog.Dialog>
}
