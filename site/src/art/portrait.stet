// Small pictures that stand in a line of text.
import ../rules/notebook { Clue }
import ../rules/stash { Item, Suspect }
import ./bystanders { CatFace, ToddlerFace }
import ./dog { DogFace }

pub view Portrait(suspect: Suspect, is_accused: Bool = false) {
  <svg viewBox="-40 -42 80 80" aria-hidden="true">
    match suspect {
      :cat => <CatFace is_alarmed={is_accused}/>
      :toddler => <ToddlerFace is_alarmed={is_accused}/>
      :dog => <g transform="scale(0.34)">
        <DogFace look={0.7} mood={if is_accused { :ashamed } else { :shifty }}/>
      </g>
    }
  </svg>
}

// The plate has its own picture, and anything else shows whom it points to.
pub view ItemPicture(item: Item) {
  if item == :plate {
    <svg viewBox="-40 -42 80 80" aria-hidden="true">
      <circle r="34" fill="#fff" stroke="#c5cedb" stroke-width="2"/>
      <circle r="22" fill="#e3e9f0"/>
      <path
        d="M-13 5q8-18 24-8"
        fill="none"
        stroke="#f48fb1"
        stroke-width="6"
        stroke-linecap="round"
      />
      <path d="M4 11h.1M12 7h.1M-9-12h.1" stroke="#d9a03f" stroke-width="5" stroke-linecap="round"/>
    </svg>
  } else {
    <Portrait suspect={item.suspect}/>
  }
}

pub view CluePicture(clue: Clue) {
  match clue {
    :shiftiness => <Portrait suspect={:dog}/>
    :found(item, _, _) => <ItemPicture item={item}/>
  }
}
