// All that the keys do.
//
//   Space   holds the dog's eyes, wherever the focus is. It also works the page's button that has
//           the focus, as in any page, except while the game owns it.
//   Enter   holds his eyes only on the big button, and works the other buttons as usual.
//   Escape  pauses. A second press closes the pause's dialog, which carries on.
import ./game

// Whether Space is kept from the page's buttons. Nobody can stop tapping at the very moment that a
// game ends, so this lasts until her report.
pub live game_owns_space = game.phase is :playing | :over

pub fn down(event: KeyEvent) {
  // A key that's still down when the game stops mustn't press whichever button comes up.
  if event.repeat and event.key is " " | "Enter" | "Escape" { event.prevent_default() }

  if event.key == " " {
    game.press(:key(" "))
    if @game_owns_space { event.prevent_default() }
  }

  if event.key == "Escape" and game.phase == :playing and not event.repeat {
    game.pause()
    event.prevent_default()
  }
}

pub fn enter_down_on_hold_button() { game.press(:key("Enter")) }

pub fn up(event: KeyEvent) {
  // A browser works a button as Space comes up, so that has to be kept from it too.
  if event.key == " " and @game_owns_space { event.prevent_default() }
  game.release(:key(event.key))
}
