// Whole games of random presses, each set boiled down to one number. The numbers were taken from
// earlier versions of the game, so any change in how these games play shows here.
import ./evening { Evening }
import ./night { Night }
import ./players { RandomPlayer }
import ./reasoning
import ./remarks
import ./room { Place }

fn mix(edit digest: Int, number: Int) { digest = (digest * 31 + number) % 1_000_000_007 }

fn mix_words(edit digest: Int, words: Str) {
  for byte in words.bytes { mix(edit digest, Int(byte)) }
}

// Boils down where they both were, what was said and what she wrote, and maybe the bars. Each game
// stops if the plate is picked up. It also counts the games in which a helper was sent.
fn digest_of(
  night: Night,
  take player: RandomPlayer,
  games: Int,
  has_bars: Bool = false,
) -> (Int, Int) {
  var digest = 0, errands = 0
  for seed in 0..games {
    var evening = Evening(night, seed)
    while not evening.is_over() and evening.errand.carried_plate() is none {
      _ = evening.step(player.holds(evening))
      mix(edit digest, evening.gaze.position + evening.owner.position)
      if has_bars {
        for place in Place.all { mix(edit digest, evening.owner.mind.lead(place).suspicion()) }
      }

      if evening.now % 50 == 0 {
        mix_words(edit digest, remarks.remark(evening) + remarks.advice(evening))
      }
    }

    if evening.errand.has_begun() { errands += 1 }
    for line in reasoning.explanation(evening.notes) {
      mix_words(edit digest, "{line.time} {line.lead_up} {line.discovery}")
    }
  }

  (digest, errands)
}

// The numbers come from the game as it was before there were errands.
test "a game with no errand plays exactly as before" {
  set_time_limit(120s)
  digests = Night.all.map(night => {
    // Where there's a helper, no press is short enough to be a wink.
    shortest_press = if night == :sponge { 1 } else { 26 }
    player = RandomPlayer(1, :between(shortest_press, 150), :between(1, 150))
    digest_of(night, player, 25)
  })

  expect digests == [(637_702_845, 0), (93_291_541, 0), (292_367_452, 0), (345_750_404, 0)]
}

// The numbers come from the game as it was before she had second thoughts.
test "until the plate is moved, a game plays exactly as before, even with an errand" {
  set_time_limit(120s)
  winker = RandomPlayer(2, :one_of([5, 20, 150]), :between(1, 90))
  expect [Night.carrot, :birthday, :wedding].map(
    night => digest_of(night, winker, 20, has_bars: true)
  ) == [(695_813_044, 18), (356_244_829, 9), (60_111_747, 17)]
}
