test "left alone, the eyes cross every place in order and come back" {
  var gaze = Gaze(:curtains), crossed: List<Place> = [:curtains]
  for _ in 0..780 {
    gaze.step(false, 30, Place.sofa.middle)
    place = room.place_at(gaze.position)
    if crossed.last() != place { crossed.push(place) }
  }

  expect crossed.map(place => place.name).join(" ")
    == "curtains armchair toddler sofa plant cat piano cat plant sofa toddler armchair curtains"
}

test "held eyes stay put, and go on the same way when they're let go" {
  var gaze = Gaze(:toddler)
  for _ in 0..500 { gaze.step(true, 30, Place.piano.middle) }
  expect gaze.position == 4250 and gaze.pace == :frozen
  gaze.step(false, 30, Place.piano.middle)
  expect gaze.position == 4280 and gaze.pace == :drifting
}

test "the eyes slow to half speed over the plate" {
  var gaze = Gaze(:sofa)
  gaze.step(false, 30, Place.sofa.middle)
  expect gaze.position == 5965 and gaze.pace == :lingering
}

test "the owner blocks the view of what's behind her" {
  gaze = Gaze(:sofa)
  expect gaze.seen_from(6370).sight == :owner
  expect gaze.seen_from(6371).sight == :place(:sofa)
}
