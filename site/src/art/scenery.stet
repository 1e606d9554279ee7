// The living room itself. Each piece is drawn about its own middle, with the floor at y = 0.
import ../rules/room { Place }

// The picture has one unit for every ten millimeters of the room.
pub fn x_of(position: room.Position) -> F64 { F64(position) / 10.0 }

pub view Walls() {
  <defs>
    <pattern id="wallpaper" width="56" height="56" patternUnits="userSpaceOnUse">
      <rect width="56" height="56" fill="#35666b"/>
      <rect width="28" height="56" fill="#386b70"/>
      <path d="M14 8l4 6-4 6-4-6zM42 36l4 6-4 6-4-6z" fill="#4a7f80"/>
    </pattern>
  </defs>
  <rect width="1190" height="372" fill="url(#wallpaper)"/>
  <rect y="288" width="1190" height="84" fill="#2b5459"/>
  <path d="M0 288h1190" stroke="#5b8f8c" stroke-width="5"/>
  <rect y="358" width="1190" height="14" fill="#e9d8b8"/>
  <rect y="372" width="1190" height="270" fill="#96603c"/>
  <path
    d="M0 396h1190M0 428h1190M0 468h1190M0 516h1190M0 574h1190"
    stroke="#84512f"
    stroke-width="2"
  />
  <ellipse cx="595" cy="570" rx="400" ry="112" fill="#a8413c"/>
  <ellipse
    cx="595"
    cy="570"
    rx="376"
    ry="98"
    fill="none"
    stroke="#e9b872"
    stroke-width="4"
    stroke-dasharray="14 10"
  />
  <ellipse cx="595" cy="574" rx="300" ry="72" fill="#933633"/>
}

pub view WallClock(minutes: Int) {
  <g transform="translate(425 178)">
    <circle r="36" fill="#fbf1dc" stroke="#6b4226" stroke-width="7"/>
    <path d="M0-29v5M0 29v-5M-29 0h5M29 0h-5" stroke="#6b4226" stroke-width="2"/>
    <g stroke="#33222b" stroke-linecap="round">
      <path d="M0 0v-16" stroke-width="5" transform="rotate({F64(minutes) / 2.0})"/>
      <path d="M0 0v-25" stroke-width="3" transform="rotate({minutes * 6})"/>
    </g>
  </g>
}

// `dusk` runs from 0 at the start of the evening to 1 at bedtime.
pub view Curtains(dusk: F64) {
  <rect x="-58" y="-270" width="116" height="160" fill="#f0a070"/>
  <rect x="-58" y="-270" width="116" height="160" fill="#2a2468" opacity={dusk}/>
  <circle
    cx="-6"
    cy={-150.0 + 20.0 * dusk}
    r="19"
    fill="#ffe2a0"
    opacity={max(1.0 - 2.0 * dusk, 0.0)}
  />
  <g opacity={max(2.0 * dusk - 1.0, 0.0)}>
    <path d="M12-248a15 15 0 1 0 8 26a13 13 0 0 1-8-26" fill="#fbf1dc"/>
    <path
      d="M-18-230h.1M-12-170h.1M14-150h.1"
      stroke="#fbf1dc"
      stroke-width="4"
      stroke-linecap="round"
    />
  </g>
  <path
    d="M-58-270h116v160h-116zM0-270v160M-58-190h116"
    fill="none"
    stroke="#e9d8b8"
    stroke-width="6"
  />
  for side in [-1, 1] {
    <g transform="scale({side} 1)">
      <path d="M12-284h62v276q-24 9-50 0q4-70 22-116q-34-70-34-160" fill="#d9a03f"/>
      <path
        d="M34-280q2 90 22 154q-12 60-14 118M56-280q0 90 8 154q-4 60-4 118"
        fill="none"
        stroke="#bd8429"
        stroke-width="3"
      />
      <path d="M45-124h30" stroke="#a8413c" stroke-width="7" stroke-linecap="round"/>
    </g>
  }
  <path d="M-78-285h156" stroke="#6b4226" stroke-width="7" stroke-linecap="round"/>
}

pub view Armchair() {
  <path d="M-46-22v22M46-22v22" stroke="#4d2d19" stroke-width="9"/>
  <path d="M-52-60v-88q0-30 52-30t52 30v88z" fill="#8a5a9e"/>
  <path
    d="M-22-140h.1M22-140h.1M0-114h.1"
    stroke="#6e4481"
    stroke-width="7"
    stroke-linecap="round"
  />
  <rect x="-58" y="-56" width="116" height="38" rx="8" fill="#6e4481"/>
  <rect x="-46" y="-76" width="92" height="28" rx="11" fill="#a373b6"/>
  <rect x="-70" y="-102" width="28" height="82" rx="14" fill="#7b4e8f"/>
  <rect x="42" y="-102" width="28" height="82" rx="14" fill="#7b4e8f"/>
  <g transform="translate(0 -240)">
    <ellipse rx="25" ry="31" fill="#f4e3c1" stroke="#d9a03f" stroke-width="6"/>
    <path d="M0 12c-22-14-10-30 0-18c10-12 22 4 0 18" fill="#d4685e"/>
  </g>
}

pub view Sofa() {
  <path d="M-76-22v22M76-22v22" stroke="#4d2d19" stroke-width="9"/>
  <rect x="-84" y="-146" width="84" height="96" rx="20" fill="#d96f4e"/>
  <rect y="-146" width="84" height="96" rx="20" fill="#d26848"/>
  <rect x="-88" y="-54" width="176" height="36" rx="8" fill="#b4533a"/>
  <rect x="-76" y="-74" width="76" height="27" rx="10" fill="#e98763"/>
  <rect y="-74" width="76" height="27" rx="10" fill="#e4805d"/>
  <rect
    x="-68"
    y="-118"
    width="46"
    height="46"
    rx="9"
    fill="#f4d58d"
    transform="rotate(-12 -45 -95)"
  />
  <rect x="-98" y="-98" width="27" height="78" rx="13" fill="#c55f42"/>
  <rect x="71" y="-98" width="27" height="78" rx="13" fill="#c55f42"/>
  <g transform="translate(0 -226)">
    <rect x="-58" y="-38" width="116" height="76" fill="#bfe0dc" stroke="#6b4226" stroke-width="7"/>
    <circle cx="30" cy="-14" r="10" fill="#f6c85f"/>
    <path d="M-54 34v-14l30-34 28 30 16-12 34 22v8z" fill="#5f9a6e"/>
  </g>
}

pub view Plant() {
  <g class="leaves">
    for i, (angle, length) in [(-36, 0.72), (34, 0.76), (-18, 0.95), (17, 0.98), (0, 1.12)] key i {
      <g transform="translate(0 -56) rotate({angle}) scale({length})">
        <path
          d="M0-52c-34-26-24-76 0-104c24 28 34 78 0 104"
          fill={if i < 2 { "#4f9d55" } else { "#6fba62" }}
          stroke="#3b7f47"
          stroke-width="2"
        />
        <path d="M0 0v-136" stroke="#3b7f47" stroke-width="4" stroke-linecap="round"/>
      </g>
    }
  </g>
  <path d="M-34-56h68l-9 56h-50z" fill="#e9d8b8"/>
  <path d="M-29-28l10-8 10 8 9-8 10 8 10-8 9 8" fill="none" stroke="#3e6fa3" stroke-width="4"/>
  <rect x="-39" y="-66" width="78" height="14" rx="4" fill="#fbf1dc"/>
}

pub view Piano() {
  <rect x="-70" y="-164" width="140" height="150" rx="4" fill="#4d2d23"/>
  <rect x="-75" y="-172" width="150" height="12" rx="3" fill="#653c2d"/>
  <rect x="-54" y="-68" width="108" height="42" rx="3" fill="#3f241c"/>
  <path d="M-26-146h52v42h-52z" fill="#fbf1dc"/>
  <path
    d="M-20-136h16M-20-127h16M-20-118h16M4-136h16M4-127h16M0-146v42"
    stroke="#9b8a78"
    stroke-width="1.5"
  />
  <rect x="-76" y="-102" width="152" height="28" rx="3" fill="#653c2d"/>
  <rect x="-68" y="-100" width="136" height="17" fill="#fbf1dc"/>
  <path
    d="M-62-95h128"
    stroke="#241519"
    stroke-width="10"
    stroke-dasharray="5 5 5 12 5 5 5 5 5 12"
  />
  <path d="M-67-76v76M67-76v76" stroke="#653c2d" stroke-width="11"/>
  <circle cx="22" cy="-222" r="62" fill="#ffd98a" opacity="0.14"/>
  <path d="M22-172v-34M10-174h24" stroke="#d9a03f" stroke-width="6" stroke-linecap="round"/>
  <path d="M6-244h32l12 40h-56z" fill="#ffe2a0"/>
}

// The corner of the plate shows from the dog's height, though not from hers.
pub view PeekingPlate() {
  <g transform="translate(-24 6)">
    <ellipse class="alarm" rx="46" ry="17" fill="none" stroke="#ff5d55" stroke-width="4"/>
    <ellipse rx="33" ry="10" fill="#ffffff"/>
    <ellipse cy="-1" rx="22" ry="6" fill="#e3e9f0"/>
    <path d="M-12-1q8-5 18 0" fill="none" stroke="#f48fb1" stroke-width="4" stroke-linecap="round"/>
  </g>
}

pub view Spot(place: Place, children: view()) {
  <g transform="translate({x_of(place.middle)} 400)">
    <ellipse rx="72" ry="9" fill="#000" opacity="0.18"/>
    children()
  </g>
}
