const tempo = Tempo { gaze: 30, walk: 20, turn: 100, glance: 200 }
const eye_contact = Glimpse { sight: :owner, pace: :frozen }
const stare_at_piano = Glimpse { sight: :place(:piano), pace: :frozen }

// She starts 1,000 mm from the armchair, which is her best hunch.
fn new_owner() -> Owner { Owner(Mind([300, 400, 300, 300, 300, 300, 300]), 2200) }

fn run(edit owner: Owner, ticks: Int, glimpse: Glimpse) -> List<Finding> {
  var findings = List<Finding>()
  for _ in 0..ticks {
    if owner.step(glimpse, tempo) is some(finding) { findings.push(finding) }
  }

  findings
}

test "she walks to her best hunch, breaks off to glance at the dog, and then finishes the search" {
  var owner = new_owner()
  expect run(edit owner, 50, eye_contact) == [] and owner.position == Place.armchair.stand
  expect run(edit owner, 150, eye_contact) == [] and owner.attention == :turning
  expect run(edit owner, 100, eye_contact) == [] and owner.attention == :looking
  expect run(edit owner, 200, eye_contact) == [] and owner.attention == :busy
  expect owner.ticks_searched == 150
  expect run(edit owner, 149, eye_contact) == []
  expect run(edit owner, 1, eye_contact) == [:search(:armchair, :hunch)]
  expect owner.goal() != :armchair
}

test "a stare behind her back does nothing, and one that she sees pulls her off a search" {
  var owner = new_owner()
  _ = run(edit owner, 300, stare_at_piano)
  expect owner.mind == new_owner().mind
  _ = run(edit owner, 200, stare_at_piano)
  expect owner.goal() == :piano
  _ = run(edit owner, 1, stare_at_piano)
  expect owner.position == Place.armchair.stand + 20 and owner.ticks_searched == 0
}

test "she looks at the dog at least once in every search" (
  glimpses: [Glimpse],
  night: night.Night,
) {
  var owner = new_owner(), has_looked = false
  for glimpse in glimpses + [eye_contact; 12] {
    for _ in 0..150 {
      if owner.ticks_searched == 0 { has_looked = false }
      if owner.attention == :looking { has_looked = true }
      if owner.step(glimpse, night.tempo) is some(:search(_, _)) { expect has_looked }
    }
  }
}
