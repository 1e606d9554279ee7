// The cat and the toddler, who are innocent of eating it. Their faces are also used as small
// portraits.
import ./scenery { PeekingPlate }

pub view CatFace(is_alarmed: Bool = false) {
  <path d="M-25-6l-2-30 20 13zM25-6l2-30-20 13z" fill="#9aa3b5"/>
  <path d="M-22-16l-1-13 9 6zM22-16l1-13-9 6z" fill="#f2b5c0"/>
  <ellipse rx="29" ry="24" fill="#aab3c4"/>
  <path d="M-7-22v8M0-23v11M7-22v8" stroke="#7d869b" stroke-width="3" stroke-linecap="round"/>
  for side in [-1, 1] {
    <g transform="scale({side} 1)">
      if is_alarmed {
        <circle cx="12" cy="-3" r="8" fill="#e8f08a"/>
        <circle cx="12" cy="-3" r="4" fill="#33222b"/>
      } else {
        <path d="M5-4h14a7 6 0 0 1-14 0" fill="#e8f08a"/>
        <path d="M4-4h16M12-4v4" stroke="#33222b" stroke-width="2.5" stroke-linecap="round"/>
      }
      <path d="M14 9l21-2M14 12l20 5" stroke="#fff" stroke-width="1.5" stroke-linecap="round"/>
    </g>
  }
  <path d="M-4 6h8l-4 5z" fill="#e4788f"/>
  <path
    d="M-7 15q4 1 7-4q3 5 7 4"
    fill="none"
    stroke="#33222b"
    stroke-width="1.6"
    stroke-linecap="round"
  />
}

// Her stool stays behind while she's away.
pub view Cat(is_alarmed: Bool, is_away: Bool) {
  <path
    d="M-14-84l-20 84M14-84l20 84M-25-36h50"
    stroke="#c89558"
    stroke-width="8"
    stroke-linecap="round"
  />
  if not is_away { <g transform="translate(22 -104)"><CatTail/></g> }
  <rect x="-42" y="-98" width="84" height="18" rx="9" fill="#c9566b"/>
  if not is_away {
    <path d="M-28-96c-10-40 6-66 28-66s38 26 28 66z" fill="#9aa3b5"/>
    <ellipse cy="-126" rx="13" ry="22" fill="#e6e9f0"/>
    <path d="M-14-99h5M9-99h5" stroke="#e6e9f0" stroke-width="10" stroke-linecap="round"/>
    <g transform="translate(0 -168)"><CatFace is_alarmed={is_alarmed}/></g>
  }
}

view CatTail() {
  <path
    class="tail"
    d="M0 0q34 4 26 40q-4 18 10 24"
    fill="none"
    stroke="#8b94a8"
    stroke-width="11"
    stroke-linecap="round"
  />
}

// She faces right.
pub view WalkingCat() {
  <g transform="translate(-34 -44) rotate(170)"><CatTail/></g>
  <Legs hips={[-28, -16, 14, 26]} color={"#8b94a8"} width={10}/>
  <ellipse cy="-38" rx="42" ry="20" fill="#9aa3b5"/>
  <g transform="translate(38 -58)"><CatFace/></g>
}

view Legs(hips: [Int], color: Literal, width: Int) {
  for i, x in hips key i {
    <g transform="translate({x} -28)">
      <path
        class="leg"
        class.far={i % 2 == 1}
        d="M0 0v22"
        stroke={color}
        stroke-width={width}
        stroke-linecap="round"
      />
    </g>
  }
}

pub view ToddlerFace(is_alarmed: Bool = false) {
  <path d="M-29 3h.1M29 3h.1" stroke="#e8ad86" stroke-width="13" stroke-linecap="round"/>
  <circle r="28" fill="#f4c29c"/>
  <path d="M-24-14q8-18 28-15q16 1 21 16q-14-8-22-6q-14-2-27 5" fill="#7a4426"/>
  <path d="M0-27q-4-12 7-10" fill="none" stroke="#7a4426" stroke-width="4" stroke-linecap="round"/>
  <path d="M-17 10h.1M17 10h.1" stroke="#f09a8c" stroke-width="11" stroke-linecap="round"/>
  <path
    d="M-10 0h.1M10 0h.1"
    stroke="#33222b"
    stroke-width={if is_alarmed { 9 } else { 6 }}
    stroke-linecap="round"
  />
  if is_alarmed {
    <ellipse cy="15" rx="4" ry="5" fill="#8c2f39"/>
  } else {
    <path d="M-7 11h14a7 7 0 0 1-14 0" fill="#8c2f39"/>
  }
}

// His blocks stay behind while he's away.
pub view Toddler(is_alarmed: Bool, is_away: Bool) {
  <rect x="-76" y="-20" width="22" height="22" rx="3" fill="#5aa0d8"/>
  <rect x="-73" y="-42" width="22" height="22" rx="3" fill="#e4584f" transform="rotate(6 -62 -31)"/>
  if not is_away { <SittingToddler is_alarmed={is_alarmed}/> }
}

view SittingToddler(is_alarmed: Bool) {
  <path d="M-8-12l-24 6M8-12l24 6" stroke="#f6c85f" stroke-width="20" stroke-linecap="round"/>
  <ellipse cx="-40" cy="-9" rx="8" ry="12" fill="#f4c29c"/>
  <ellipse cx="40" cy="-9" rx="8" ry="12" fill="#fbf1dc"/>
  <path d="M-25-8c-6-40 6-60 25-60s31 20 25 60z" fill="#f6c85f"/>
  <path d="M-16-62a16 20 0 0 0 32 0" fill="#fbf1dc"/>
  <path d="M-20-52l-16 20" stroke="#f4c29c" stroke-width="12" stroke-linecap="round"/>
  <g transform="translate(20 -52)">
    <g class="rattle">
      <path d="M18-14l4-20" stroke="#fbf1dc" stroke-width="4"/>
      <circle cx="23" cy="-38" r="9" fill="#5aa0d8"/>
      <path d="M0 0l18-12" stroke="#f4c29c" stroke-width="12" stroke-linecap="round"/>
    </g>
  </g>
  <g transform="translate(0 -90)"><ToddlerFace is_alarmed={is_alarmed}/></g>
}

// He faces right, and holds the plate out in front of him.
pub view WalkingToddler(has_plate: Bool) {
  <Legs hips={[-10, 10]} color={"#e8b64a"} width={17}/>
  <path d="M-23-24c-6-40 6-58 23-58s29 18 23 58z" fill="#f6c85f"/>
  <path
    d={if has_plate { "M-12-60l36 8M16-66l34 8" } else { "M-19-66l-14 22M19-66l16 18" }}
    stroke="#f4c29c"
    stroke-width="12"
    stroke-linecap="round"
  />
  <g transform="translate(0 -104)"><ToddlerFace/></g>
  if has_plate { <g transform="translate(66 -70)"><PeekingPlate/></g> }
}
