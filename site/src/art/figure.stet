// The owner, drawn with her feet at the origin, and facing right when she's seen from the side.

pub type Pose = walking | searching | turning | watching | melting | furious

const skin = "#d9966c"
const hair = "#3b2230"
const sweater = "#f1e3c8"
const sleeve = "#e2cfab"

pub view Figure(pose: Pose, faces_left: Bool) {
  live is_side_on = pose is :walking | :searching | :turning

  <g class="figure {pose.name}" transform="scale({if faces_left { -1 } else { 1 }} 1)">
    <ellipse rx="40" ry="8" fill="#000" opacity="0.25"/>
    for side in [-1, 1] {
      <g transform="translate({side * 11} -104)">
        <g class="leg" class.far={side < 0}>
          <path
            d="M0 0v94"
            stroke={if side < 0 { "#27406b" } else { "#31507f" }}
            stroke-width="20"
          />
          <ellipse
            cx={if @is_side_on { 7 } else { side * 4 }}
            cy="97"
            rx="17"
            ry="8"
            fill="#e8688a"
          />
        </g>
      </g>
    }
    <g transform="translate(0 -100)">
      <g class="torso">
        <path d="M-29 6v-72q0-32 29-32t29 32v72q-29 8-58 0" fill={sweater}/>
        <path d="M-29-52h58M-29-32h58M-29-12h58" stroke="#d4504c" stroke-width="8"/>
        <path d="M0-98v-12" stroke={skin} stroke-width="15" stroke-linecap="round"/>
        if @is_side_on { <SideArm is_searching={pose == :searching}/> } else { <Arms pose={pose}/> }
        <g transform="translate(0 -134)">
          if pose is :walking | :searching { <BackOfHead/> } else { <Face pose={pose}/> }
        </g>
      </g>
    </g>
  </g>
}

view SideArm(is_searching: Bool) {
  <g transform="translate(2 -78)">
    <g class="arm" stroke-linecap="round" stroke-linejoin="round" fill="none">
      if is_searching {
        <path d="M40 30l16-6" stroke="#4d2d19" stroke-width="6"/>
        <circle
          cx="70"
          cy="18"
          r="15"
          fill="#d5f0ff"
          fill-opacity="0.5"
          stroke="#4d2d19"
          stroke-width="5"
        />
        <path d="M0 0l10 36 24-3" stroke={sleeve} stroke-width="16"/>
        <path d="M40 31h.1" stroke={skin} stroke-width="15"/>
      } else {
        <path d="M0 0l-2 38 8 28" stroke={sleeve} stroke-width="16"/>
        <path d="M8 72h.1" stroke={skin} stroke-width="15"/>
      }
    </g>
  </g>
}

// Her hands are on her hips, unless he has melted her heart.
view Arms(pose: Pose) {
  for side in [-1, 1] {
    <g transform="scale({side} 1)" stroke-linecap="round" stroke-linejoin="round" fill="none">
      <path
        d={if pose == :melting { "M23-78l13 36-22-14" } else { "M23-78l28 36-18 26" }}
        stroke={sleeve}
        stroke-width="16"
      />
      <path
        d={if pose == :melting { "M6-62h.1" } else { "M27-10h.1" }}
        stroke={skin}
        stroke-width="15"
      />
    </g>
  }
}

view BackOfHead() {
  <circle cx="5" cy="3" r="29" fill={skin}/>
  <path d="M18 27c-30 12-52-8-50-30c2-24 20-32 36-31c22 2 30 14 30 24q-16 8-16 37" fill={hair}/>
  <path d="M22 4h.1" stroke={skin} stroke-width="11" stroke-linecap="round"/>
  <circle cx="-16" cy="-32" r="16" fill={hair}/>
  <path
    d="M-24-19q12 0 20-10"
    fill="none"
    stroke="#e8688a"
    stroke-width="5"
    stroke-linecap="round"
  />
}

view Face(pose: Pose) {
  <circle cy="-38" r="16" fill={hair}/>
  <circle cy="-2" r="34" fill={hair}/>
  <ellipse
    cx={if pose == :turning { 5 } else { 0 }}
    cy="4"
    rx="28"
    ry="29"
    fill={if pose == :furious { "#e07f66" } else { skin }}
  />
  <path d="M-30-2q2-30 30-30t32 30q-20-6-28-20q-12 16-34 20" fill={hair}/>
  <g
    transform="translate({if pose == :turning { 11 } else { 0 }} 0)"
    stroke={hair}
    stroke-linecap="round"
    fill="none"
  >
    for side in [-1, 1] {
      <g transform="scale({side} 1)">
        <circle cx="12" cy="4" r="10" fill="#fff" stroke-width="2.5"/>
        match pose {
          :melting => <path d="M7 6q5-7 10 0" stroke-width="3"/>
          :turning => <path d="M5 3h14M{12 - side * 4} 5v1" stroke-width="3.5"/>
          else => <path d="M11 7h.1M3 -4l17-6" stroke-width="4"/>
        }
        if pose is :watching | :furious { <circle cx="11" cy="7" r="4" fill={hair} stroke="none"/> }
      </g>
    }
    match pose {
      :melting => <path d="M-8 20q8 8 16 0" stroke="#8c2f39" stroke-width="3"/>
      :furious => <ellipse cy="23" rx="8" ry="7" fill="#5c1a24" stroke="none"/>
      else => <path d="M-6 23q6-3 12 0" stroke="#8c2f39" stroke-width="3"/>
    }
  </g>
}
