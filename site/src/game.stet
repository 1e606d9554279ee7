// The evening that's being played, the button, and the clock that drives them.
import router
import ./records
import ./rules/cues { Cue, cues_for }
import ./rules/diary { Diary }
import ./rules/evening { Evening }
import ./rules/night { Night }
import ./rules/what_if { evening_after_step }
import ./sound

const tick_ms = 10.0

// A slow or hidden tab loses time, so that the evening never jumps ahead of the player.
const longest_frame_ms = 100.0

// When it's `over`, the room stays in view for a moment before her report.
pub type Phase = title | briefing | playing | paused | over | report

// Several things can press the button at once, and it's down until the last of them lets go.
pub type Presser = key(Text) | pointer(Int)

pub var phase = Phase.title
pub var evening = Evening(:sponge, new_seed())
pub var diary = Diary(@evening)
var pressers = Set<Presser>()

pub live is_held = @pressers.size > 0

// Only the board hears a pointer let go, so one that outlasted it would press the button for good.
tested claim @phase is :briefing | :playing | :paused
  or @pressers.all(presser => presser is :key(_))

// An address such as /?room=7 deals the same room every time.
fn new_seed() -> Int { router.query("room")?.to_int() else Random.below(1_000_000) }

pub fn set_up(night: Night) {
  claim @evening.night == night and @evening.now == 0

  @evening = Evening(night, new_seed())
  @diary = Diary(@evening)
  @phase = :briefing
}

pub fn show_title() { stop(:title) }

pub fn play() {
  sound.switch_on()
  if @phase is :briefing | :paused { @phase = :playing }
}

// Whatever is pressing the button may still be there when the game carries on.
pub fn pause() {
  claim @pressers == old @pressers

  if @phase == :playing { @phase = :paused }
}

// The board is about to go, and with it the handlers that would hear a pointer let go.
fn stop(phase: Phase) {
  claim @phase == phase and @pressers.size == 0

  @phase = phase
  @pressers = Set<Presser>()
}

// A press may begin before the clock runs, but not on a board that's about to go.
pub fn press(presser: Presser) {
  claim @pressers.has(presser) == (@phase != :over or old @pressers.has(presser))

  if @phase != :over { @pressers.add(presser) }
}

pub fn release(presser: Presser) {
  claim not @pressers.has(presser)
  claim every other in old @pressers { other == presser or @pressers.has(other) }

  was_held = @is_held
  @pressers.swap_remove(presser)

  // A tap can be over between two frames, so the rules are told whenever a press ends. They take it
  // for a wink here only if no tick saw it. Any longer press is judged by the next tick.
  if was_held and not @is_held and @phase == :playing { @evening.let_go_between_ticks() }
}

fn step_evening() {
  // On every cake, the rules are told that the button is held just when something is pressing it.
  claim @evening == evening_after_step(old @evening, old @pressers.size > 0)

  _ = @evening.step(@is_held)
}

fn tick() {
  claim step_evening.calls.size == 1

  // Her warning is played just when she starts to turn, and no other sound of the tick is left out.
  spec was_busy = old @evening.owner.attention == :busy
  spec next = evening_after_step(old @evening, old @pressers.size > 0)
  claim (sound.play(:turning) called)
    == (was_busy and next.owner.attention == :turning and not next.is_over())
  claim after cues_for returned due {
    every cue in due { sound.play(cue) called }
  }

  attention_before = @evening.owner.attention
  step_evening()
  @diary.record(@evening)
  cues = cues_for(@evening, attention_before)
  for i, cue in cues {
    invariant every any_cue: Cue { (sound.play(any_cue) called) == cues[..i].has(any_cue) }

    sound.play(cue)
  }
}

task run_clock {
  run while @phase == :playing

  var last_frame = await Window.next_frame(), unspent_ms = 0.0
  while not @evening.is_over() {
    now = await Window.next_frame()
    unspent_ms += min(now - last_frame, longest_frame_ms)
    last_frame = now
    while unspent_ms >= tick_ms and not @evening.is_over() {
      tick()
      unspent_ms -= tick_ms
    }
  }

  stop(:over)
  records.record(@evening)
}

task move_on_to_report {
  run while @phase == :over

  await sleep(2200ms)
  @phase = :report
}

// A key that's let go in another window is never reported, so leaving pauses and lets go.
task pause_when_away {
  loop {
    await Window.wait_for(["blur", "visibilitychange"])
    pause()
    @pressers = Set<Presser>()
  }
}
