// A plain model of winks, errands and searches, which drawn games are compared with. It keeps every
// tick's press, and works out a helper's timetable in advance. Its owner never hears of an errand.
// It also keeps its own count of how long each place has been avoided.
import ./evening { Evening }
import ./gaze { Gaze }
import ./night { Night }
import ./notebook { Note }
import ./owner { Owner }
import ./players { RandomPlayer }
import ./remarks
import ./room { Place, Sight }
import ./stash { Item }

data Tick { is_held: Bool, is_watched: Bool, sight: Sight }

// The ticks in which a helper reaches the plate, its target and its home.
data Timetable {
  home: Place,
  source: Place,
  target: Place,
  fetches: Int,
  arrives: Int,
  returns: Int,
}

type Model {
  night: Night,
  gaze: Gaze,
  owner: Owner,
  things: Map<Place, Item>,
  plate: Int,
  // The ticks for which she has seen each place ignored. A place has none while it doesn't count.
  ignored: Map<Place, Int> = Map.of(Place.all, place => (place, 0)),
  reopened: List<Place> = [],
  ticks: List<Tick> = [],
  notes: List<Note> = [],
  ready: Place? = none,
  timetable: Timetable? = none,
}

fn Model.new(evening: Evening) -> Model {
  Model {
    night: evening.night,
    gaze: evening.gaze,
    owner: evening.owner,
    things: Map.of(Place.all, place => (place, evening.hidden_at(place) else panic("it's empty"))),
    plate: evening.stash.last_plate_place.middle,
  }
}

fn Model.thing_at(self, place: Place) -> Item? {
  if @timetable is some(times) and times.home == place and @ticks.size < times.returns {
    return none
  }

  @things.get(place)
}

// Where the press that has just ended was aimed, if it was a wink.
fn Model.winked_at(self) -> Place? {
  earlier = @ticks[..@ticks.size - 1]
  if @ticks[@ticks.size - 1].is_held or earlier.last()?.is_held != true { return none }
  press = earlier[(earlier.find_last_where(tick => not tick.is_held) else -1) + 1..]
  if press.size > 25 or press.any(tick => tick.is_watched) { return none }
  if press[press.size - 1].sight is :place(place) { place } else { none }
}

fn Model.wink(edit self, place: Place) {
  if @timetable is not none { return }
  if place == :cat and @night is :carrot | :wedding { @ready = place }
  if place == :toddler and @night is :birthday | :wedding { @ready = place }
  home = @ready else return
  is_suitable = if home == :cat { @things.get(place) != :plate } else { not @things.has(place) }
  if place is :cat | :toddler or not is_suitable { return }

  speed = if home == :cat { @night.tempo.walk } else { @night.tempo.walk / 2 }
  source = if home == :cat { home } else { room.place_at(@plate) }
  fetches = @ticks.size + (source.middle - home.middle).abs().ceil_div(speed)
  arrives = fetches + (place.middle - source.middle).abs().ceil_div(speed)
  returns = arrives + (home.middle - place.middle).abs().ceil_div(speed)
  @timetable = Timetable { home, source, target: place, fetches, arrives, returns }
  @ready = none
}

fn Model.keep_to_timetable(edit self, now: Int) {
  times = @timetable else return
  if now == times.arrives {
    @things[times.target] = if times.home == :cat { :hairball } else { :plate }
  }

  if times.home == :cat or now < times.fetches { return }
  if now == times.fetches { @things[times.source] = :bib }
  gone = (now - times.fetches) * (@night.tempo.walk / 2)
  @plate = times.source.middle + (times.target.middle - times.source.middle).clamp(-gone, gone)
}

fn Model.watch(edit self, sight: Sight, is_slowed: Bool) {
  for place in Place.all {
    if @ignored.get(place) is some(ticks) {
      @ignored[place] = if sight == :place(place) { 0 } else { ticks + 1 }
    } else if sight == :place(place) and is_slowed {
      @ignored[place] = 0
      @reopened.push(place)
    }
  }
}

fn Model.purple(self, place: Place) -> Int {
  ticks = @ignored.get(place) else return 0
  (ticks - 450).clamp(0, 900)
}

fn Model.step(edit self, is_held: Bool) {
  now = @ticks.size + 1
  is_watched = @owner.attention == :looking
  is_slowed = not is_held and (@gaze.position - @plate).abs() <= 600
  @gaze.step(is_held, @night.tempo.gaze, @plate)
  @keep_to_timetable(now)
  if is_watched { @watch(@gaze.seen_from(@owner.position).sight, is_slowed) }
  finding = @owner.step(@gaze.seen_from(@owner.position), @night.tempo)
  if finding is some(:search(place, _)) { @ignored.swap_remove(place) }
  @ticks.push(Tick { is_held, is_watched, sight: @gaze.seen_from(@owner.position).sight })
  if finding == :shiftiness { @notes.push(Note { tick: now, clue: :shiftiness }) }
  if finding is some(:search(place, reason)) and @thing_at(place) is some(item) {
    @notes.push(Note { tick: now, clue: :found(item, place, reason) })
    @things.swap_remove(place)
  }

  if @winked_at() is some(place) { @wink(place) }
}

// Whatever the advice speaks of is there now. A line that isn't known here fails the test.
fn Model.expect_true(self, advice: Str) {
  at_goal = @thing_at(@owner.goal())
  if advice.starts_with("Not there") {
    expect @gaze.seen_from(@owner.position).sight is :place(place) and @thing_at(place) == :plate
    return
  }

  expect advice.starts_with("She's after the plate") == (at_goal == :plate)
  expect (advice.starts_with("She's after") or advice.starts_with("There's a clue against you"))
    == (at_goal is some(:plate | :paw_print | :collar))
  if advice.starts_with("You're avoiding") {
    expect Place.all.any(place => advice.contains(place.phrase) and @thing_at(place) == :plate)
  } else if advice.starts_with("You look shifty") {
    expect @owner.mind.doubt > 400
  } else if at_goal is not some(:plate | :paw_print | :collar) {
    @expect_something_to_freeze_on(advice)
  }
}

fn Model.expect_something_to_freeze_on(self, advice: Str) {
  things = Place.all.filter_map(place => @thing_at(place))
  if things.any(thing => thing is not :plate | :paw_print | :collar) {
    expect advice.starts_with("Freeze on something that blames the cat or the toddler")
  } else {
    expect advice.starts_with("No hidden clue blames the others. Freeze on a searched place")
    expect Place.all.any(place => @owner.has_searched(place) and not @things.has(place))
  }
}

// Plays drawn presses, many of them about as long as a wink, and compares the two in every tick.
fn play_both(night: Night, seed: Int) -> Model {
  var evening = Evening(night, seed), model = Model(evening)
  var player = RandomPlayer(seed, :one_of([1, 10, 25, 26, 150]), :between(1, 90))
  while not evening.is_over() {
    is_held = player.holds(evening)
    _ = evening.step(is_held)
    model.step(is_held)
    expect evening.notes == model.notes and evening.plate_position() == model.plate
    model.expect_true(remarks.advice(evening))
    expect evening.gaze == model.gaze and evening.owner == model.owner
    expect Place.all.all(place => evening.owner.mind.lead(place).avoiding() == model.purple(place))
    expect evening.is_over() or Place.all.all(place => {
      evening.hidden_at(place) == model.thing_at(place)
        and evening.errand.is_ready_at(place) == (model.ready == place)
    })
  }

  model
}

test "a game of drawn presses goes as the model says" (night: Night, seed: u16) {
  set_time_limit(120s)
  _ = play_both(night, seed)
}

test "between them, such games have her find all that the helpers leave, and reopen all the furniture" {
  set_time_limit(120s)
  var finds = Set<Item>(), reopened = Set<Place>()
  for seed in 0..60 {
    model = play_both(:wedding, seed)
    for place in model.reopened { reopened.add(place) }
    for note in model.notes {
      :found(item, place, _) = note.clue else continue
      if Evening(:wedding, seed).hidden_at(place) != item { finds.add(item) }
    }
  }

  expect finds.size == 3 and finds.has(:hairball) and finds.has(:bib) and finds.has(:plate)
  expect room.furniture.all(place => reopened.has(place))
}

test "a helper's own place can be reopened too, as the plate is carried past it" {
  expect play_both(:birthday, 127).reopened == [:toddler, :piano]
}
