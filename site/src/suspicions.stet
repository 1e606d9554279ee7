// What the dog can read in her face: how much she suspects each place, and each of the family.
import icons { Icon }
import ./art/portrait { ItemPicture, Portrait }
import ./rules/evening { Evening }
import ./rules/mind { Lead, most_doubt }
import ./rules/notebook { count_against }
import ./rules/owner { search_ticks }
import ./rules/room { Place }
import ./rules/stash { Item, Suspect }

// The suspicion that fills a bar.
const full_bar = 1400

// One card stands above each place in the picture.
pub view PlaceCards(evening: Evening) {
  live goal = evening.owner.goal()
  live sight = evening.glimpse().sight

  <ol class="places" aria-label="Her suspicions">
    for place in Place.all {
      is_goal = place == @goal and not evening.is_over()
      <PlaceCard
        place={place}
        item={item_to_show(evening, place)}
        is_empty={evening.hidden_at(place) is none}
        status={status_of(evening, place)}
        lead={evening.owner.mind.lead(place)}
        is_in_sight={@sight == :place(place)}
        is_goal={is_goal}
        ticks_searched={
          if is_goal and evening.owner.is_at_goal() { evening.owner.ticks_searched } else { 0 }
        }
      />
    }
  </ol>
}

// A card says "Searched" only while its place is `emptied`, and not once a helper has refilled it.
type Status = hiding | emptied | ready | away

fn status_of(evening: Evening, place: Place) -> Status {
  if evening.errand.is_ready_at(place) { return :ready }
  if evening.errand.is_away_from(place) { return :away }
  if evening.hidden_at(place) is none { :emptied } else { :hiding }
}

// An empty place keeps a faded picture of the last thing that she took from it.
fn item_to_show(evening: Evening, place: Place) -> Item {
  if evening.stash.item_at(place) is some(item) { return item }
  match evening.notes.last_where(note => note.clue.is_from(place))?.clue {
    some(:found(item, _, _)) => item
    else => panic("only a search leaves a place empty")
  }
}

view PlaceCard(
  place: Place,
  item: Item,
  is_empty: Bool,
  status: Status,
  lead: Lead,
  is_in_sight: Bool,
  is_goal: Bool,
  ticks_searched: Int,
) {
  <li
    class="place-{place.name}"
    class.plate={item == :plate}
    class.trace={item.suspect == :dog and not is_empty}
    class.bare={is_empty}
    class.emptied={status == :emptied}
    class.ready={status == :ready}
    class.away={status == :away}
    class.in-sight={is_in_sight}
    aria-current={is_goal}
  >
    <ItemPicture item={item}/>
    <b>{place.label}</b>
    <small>
      match status {
        :hiding => "{what_it_hides(item)}"
        :emptied => "Searched"
        :ready => "Ready"
        :away => "Away"
      }
    </small>
    <SuspicionBar place={place} lead={lead}/>
    if is_goal {
      <span class="lens" style.--done="{ticks_searched * 100 / search_ticks}%">
        <Icon name={icons.search}/>
      </span>
    }
  </li>
}

fn what_it_hides(item: Item) -> Str {
  if item == :plate { return "The plate!" }
  match item.suspect {
    :cat => "Blames cat"
    :toddler => "Blames toddler"
    :dog => "Blames you"
  }
}

view SuspicionBar(place: Place, lead: Lead) {
  <div
    class="bar"
    role="meter"
    aria-label="Suspicion of {place.phrase}"
    aria-valuemax={full_bar}
    aria-valuenow={lead.suspicion()}
  >
    <i class="hunch" style.width="{percent(lead.hunch, full_bar)}%"></i>
    <i class="looks" style.width="{percent(lead.looks, full_bar)}%"></i>
    <i class="avoiding" style.width="{percent(lead.avoiding(), full_bar)}%"></i>
  </div>
}

fn percent(part: Int, whole: Int) -> F64 { F64(part * 1000 / whole) / 10.0 }

pub view Legend() {
  <p class="legend">
    <span><i class="hunch"></i>"Her hunch"</span>
    <span><i class="looks"></i>"You stared or lingered"</span>
    <span><i class="avoiding"></i>"You avoided it"</span>
  </p>
}

pub view CaseSoFar(evening: Evening) {
  live doubt = evening.owner.mind.doubt

  <div class="case">
    <b>"How shifty you look"</b>
    <div
      class="bar"
      role="meter"
      aria-label="How shifty you look"
      aria-valuemax={most_doubt}
      aria-valuenow={@doubt}
    >
      <i class="doubt" style.width="{percent(@doubt, most_doubt)}%"></i>
    </div>
    <b>"Clues against"</b>
    <ul class="tally">
      for suspect in Suspect.all {
        count = count_against(evening.notes, suspect)
        <li>
          <Portrait suspect={suspect}/>
          <span class="sr-only">"{suspect.label}: "</span>
          <span class="count" key={count}>"{count}"</span>
        </li>
      }
    </ul>
  </div>
}
