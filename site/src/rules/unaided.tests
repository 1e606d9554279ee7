// Games in which the plate stays where it was dealt, which have to play as they always have.
import random
import ./evening { Evening }
import ./night { Night }
import ./reasoning
import ./remarks
import ./room { Place }

fn mix(edit digest: Int, number: Int) { digest = (digest * 31 + number) % 1_000_000_007 }

fn mix_words(edit digest: Int, words: Str) {
  for byte in words.bytes { mix(edit digest, Int(byte)) }
}

// Boils down where they both were, what was said and what she wrote, in games of drawn presses.
fn digest_of_games(night: Night, shortest_press: Int) -> Int {
  var digest = 0, rng = random.new(1)
  for seed in 0..25 {
    var evening = Evening(night, seed), is_held = false, next_change = 0
    while not evening.is_over() {
      if evening.now == next_change {
        is_held = not is_held
        next_change += rng.between(if is_held { shortest_press } else { 1 }, 150)
      }

      _ = evening.step(is_held)
      mix(edit digest, evening.gaze.position + evening.owner.position)
      if evening.now % 50 == 0 {
        mix_words(edit digest, remarks.remark(evening) + remarks.advice(evening))
      }
    }

    for line in reasoning.explanation(evening.notes) {
      mix_words(edit digest, "{line.time} {line.lead_up} {line.discovery}")
    }
  }

  digest
}

// The numbers come from the game as it was then. Where there's a helper, no press is a wink.
test "a game with no errand plays exactly as before" {
  set_time_limit(120s)
  expect [
    digest_of_games(:sponge, 1),
    digest_of_games(:carrot, 26),
    digest_of_games(:birthday, 26),
    digest_of_games(:wedding, 26),
  ] == [637_702_845, 93_291_541, 292_367_452, 345_750_404]
}

// Boils down the bars too, in games with many winks, for as long as the plate
// hasn't been picked up. It also counts the games in which a helper was sent.
fn digest_until_plate_moves(night: Night) -> (Int, Int) {
  var digest = 0, errands = 0, rng = random.new(2)
  for seed in 0..20 {
    var evening = Evening(night, seed), is_held = false, next_change = 0
    while not evening.is_over() and evening.errand.carried_plate() is none {
      if evening.now == next_change {
        is_held = not is_held
        next_change += if is_held { [5, 20, 150][rng.below(3)] } else { rng.between(1, 90) }
      }

      _ = evening.step(is_held)
      mix(edit digest, evening.gaze.position + evening.owner.position)
      for place in Place.all { mix(edit digest, evening.owner.mind.lead(place).suspicion()) }
      if evening.now % 50 == 0 {
        mix_words(edit digest, remarks.remark(evening) + remarks.advice(evening))
      }
    }

    if evening.errand.has_begun() { errands += 1 }
    for line in reasoning.explanation(evening.notes) {
      mix_words(edit digest, "{line.time} {line.lead_up} {line.discovery}")
    }
  }

  (digest, errands)
}

// The numbers come from the game as it was before she had second thoughts.
test "until the plate is moved, a game plays exactly as before, even with an errand" {
  set_time_limit(120s)
  expect [Night.carrot, :birthday, :wedding].map(digest_until_plate_moves)
    == [(695_813_044, 18), (356_244_829, 9), (60_111_747, 17)]
}
