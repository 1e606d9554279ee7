// Who Ate the Cake: a one-button game about a guilty dog's wandering eyes.
import notices { Notices }
import ./board { Board }
import ./game
import ./keys
import ./records
import ./report { Report }
import ./rules/evening { Evening }
import ./sound
import ./title { Title }

with sound.Speaker = sound.Synthesizer {}

// Nothing on the page moves an evening on, except by the function that passes on the button.
claim never uses Evening.step except [game.step_evening]
claim never uses Evening.let_go_between_ticks except [game.release]

// Stars are only saved for the evening that's being played, once it's over.
claim before records.record(evening) { evening == game.evening and evening.is_over() }
claim never uses Storage.set except [records.record, sound.toggle]

view Page() {
  <main class="dark" on.keydown={keys.down(event)} on.keyup={keys.up(event)}>
    match game.phase {
      :title => <Title/>
      :report => <Report evening={game.evening} diary={game.diary}/>
      else => <Board/>
    }
    // Left to itself, Stet puts a notice outside <main>, where its button would take Space.
    if keys.game_owns_space { <Notices status class="notices light"/> }
  </main>
}
