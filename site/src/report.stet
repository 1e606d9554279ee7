// The screen after an evening, with her reasoning and her accusation.
import icons { Icon }
import ./art/dog { DogFace }
import ./art/portrait { CluePicture, Portrait }
import ./chart { Chart }
import ./game
import ./rules/diary { Diary }
import ./rules/evening { Evening }
import ./rules/night { clock_time }
import ./rules/notebook { accuse, stars_for }
import ./rules/reasoning { Line }

const goals: List<Text> = [
  "Last until bedtime",
  "Escape the blame",
  "Frame someone, with no clue against you",
]

pub view Report(evening: Evening, diary: Diary) {
  // The lines appear one by one, and the accusation waits for the last of them.
  <div class="report" style.--lines="{evening.notes.size}">
    <Notebook evening={evening}/>
    <Verdict evening={evening}/>
    <Chart evening={evening} diary={diary}/>
  </div>
}

view Notebook(evening: Evening) {
  <section class="notebook">
    <h1 tabindex="-1" autofocus>
      if evening.is_caught() { "Caught at {clock_time(evening.now)}" } else { "Bedtime" }
      <small>"Her notes on the matter of the {evening.night.cake.lower_ascii()}"</small>
    </h1>
    <ol>
      for i, line in reasoning.explanation(evening.notes) key i {
        <NoteLine line={line} number={i + 1}/>
      }
    </ol>
    <p class="summing-up">{reasoning.summing_up(evening.notes)}</p>
  </section>
}

view NoteLine(line: Line, number: Int) {
  <li style.--line="{number}">
    <time>{line.time}</time>
    <p>"{line.lead_up} " <b>{line.discovery}</b></p>
    <span role="img" aria-label="Points to the {line.clue.suspect().name}">
      <CluePicture clue={line.clue}/>
    </span>
  </li>
}

view Verdict(evening: Evening) {
  live accusation = accuse(evening.notes)
  live stars = stars_for(evening.notes)

  <section class="verdict">
    <div class="reveal">
      <div class="lineup">
        for suspect in reasoning.accused(@accusation) {
          <Portrait suspect={suspect} is_accused={true}/>
        }
      </div>
      <h2>"“{reasoning.accusation_text(@accusation)}”"</h2>
      <p class="aftermath">
        if @accusation != :dog {
          <svg viewBox="-125 -95 250 185" aria-hidden="true">
            <DogFace look={0.0} mood={:smug}/>
          </svg>
        }
        {reasoning.aftermath(evening.notes)}
      </p>
      <ul class="goals">
        for i, goal in goals key i {
          <li class.won={i < @stars}>
            <Icon name={icons.star}/>
            <span class="sr-only">
              if i < @stars { "Won: " } else { "Missed: " }
            </span>
            {goal}
          </li>
        }
      </ul>
    </div>
    <NextSteps evening={evening} got_off={@stars >= 2}/>
  </section>
}

view NextSteps(evening: Evening, got_off: Bool) {
  live next = if got_off { evening.night.next() } else { none }

  <div class="next-steps">
    if @next is some(next) {
      <button class="primary" on.click={game.set_up(next)}>"Next cake"</button>
    }
    <button class.primary={@next is none} on.click={game.set_up(evening.night)}>
      "Play again"
    </button>
    <button on.click={game.show_title()}>"All cakes"</button>
  </div>
}
