const tempo = Tempo { gaze: 30, walk: 20, turn: 100, glance: 200 }
const eye_contact = Glimpse { sight: :owner, pace: :frozen }
const stare_at_piano = Glimpse { sight: :place(:piano), pace: :frozen }

// She starts 1,000 mm from the armchair, which is her best hunch.
fn new_owner() -> Owner { Owner(Mind([300, 400, 300, 300, 300, 300, 300]), 2200) }

fn run(edit owner: Owner, ticks: Int, glimpse: Glimpse) -> List<Finding> {
  var findings = List<Finding>()
  for _ in 0..ticks {
    if owner.step(glimpse, tempo) is some(finding) { findings.push(finding) }
  }

  findings
}

test "she walks to her best hunch, breaks off to glance at the dog, and then finishes the search" {
  var owner = new_owner()
  expect run(edit owner, 50, eye_contact) == [] and owner.position == Place.armchair.stand
  expect run(edit owner, 150, eye_contact) == [] and owner.attention == :turning
  expect run(edit owner, 100, eye_contact) == [] and owner.attention == :looking
  expect run(edit owner, 200, eye_contact) == [] and owner.attention == :busy
  expect owner.ticks_searched == 150
  expect run(edit owner, 149, eye_contact) == []
  expect run(edit owner, 1, eye_contact) == [:search(:armchair, :hunch)]
  expect owner.goal() != :armchair
}

test "a stare behind her back does nothing, and one that she sees pulls her off a search" {
  var owner = new_owner()
  _ = run(edit owner, 300, stare_at_piano)
  expect owner.mind == new_owner().mind
  _ = run(edit owner, 200, stare_at_piano)
  expect owner.goal() == :piano
  _ = run(edit owner, 1, stare_at_piano)
  expect owner.position == Place.armchair.stand + 20 and owner.ticks_searched == 0
}

test "she looks at the dog at least once in every search" (
  glimpses: [Glimpse],
  night: night.Night,
) {
  var owner = new_owner(), has_looked = false
  for glimpse in glimpses + [eye_contact; 12] {
    for _ in 0..150 {
      if owner.ticks_searched == 0 { has_looked = false }
      if owner.attention == :looking { has_looked = true }
      if owner.step(glimpse, night.tempo) is some(:search(_, _)) { expect has_looked }
    }
  }
}

// Her first look ends with 30 ticks of the eyes on the armchair, and her second is about to begin.
fn drawn_to_armchair(pace: gaze.Pace) -> Owner {
  var owner = Owner(Mind([0, 400, 0, 0, 0, 0, 0]), 11_000)
  _ = run(edit owner, 470, eye_contact)
  _ = run(edit owner, 30, Glimpse { sight: :place(:armchair), pace })
  _ = run(edit owner, 380, eye_contact)
  owner
}

test "she remembers a stare or lingering through a trip, even once it has faded to nothing" {
  for (pace, reason) in [(gaze.Pace.frozen, Reason.staring), (:lingering, :lingering)] {
    var owner = drawn_to_armchair(pace)
    expect run(edit owner, 200, eye_contact) == [] and owner.mind.lead(:armchair).looks == 0
    expect run(edit owner, 600, eye_contact) == [:search(:armchair, reason)]
  }
}

test "one tick of frozen eyes on the way turns the lingering that she remembers into a stare" {
  var owner = drawn_to_armchair(:lingering)
  _ = run(edit owner, 199, eye_contact)
  expect owner.reason() == :lingering
  _ = run(edit owner, 1, Glimpse { sight: :place(:armchair), pace: :frozen })
  expect owner.mind.lead(:armchair).looks == 5 and owner.reason() == :staring
  expect run(edit owner, 600, eye_contact) == [:search(:armchair, :staring)]
}

test "slow eyes reopen a place only if she's watching, and her warning isn't watching" {
  for attention in Attention.all {
    // Her search of the armchair ends in tick 650.
    var owner = new_owner()
    expect run(edit owner, 650, eye_contact) == [:search(:armchair, :hunch)]
    while owner.attention != attention { _ = run(edit owner, 1, eye_contact) }
    _ = run(edit owner, 1, Glimpse { sight: :place(:armchair), pace: :lingering })
    _ = run(edit owner, 1600, eye_contact)
    expect (owner.mind.lead(:armchair).avoiding() > 0) == (attention == :looking)
  }
}
