// Biscuit, who did it.

// He's `pleading` while he meets her eye.
pub type Mood = shifty | pleading | nervous | ashamed | smug

// `look` runs from -1, for the left wall, to 1 for the right.
pub view DogFace(look: F64, mood: Mood, is_staring: Bool = false, is_winking: Bool = false) {
  <g class="dog-{mood.name}">
    <path d="M-84-8c0-56 36-76 84-76s84 20 84 76c0 50-34 84-84 84s-84-34-84-84" fill="#e0a458"/>
    <path d="M-9-83h18q2 60 26 92h-70q24-32 26-92" fill="#fdf3e0"/>
    for side in [-1, 1] {
      <g transform="scale({side} 1)">
        <g transform="translate(58 -70)">
          <path
            class="ear"
            d="M-6-4c40-10 62 36 62 84c0 42-42 44-42 4c0-34-4-60-20-88"
            fill="#7d4524"
          />
        </g>
        <g transform="translate(36 -62)">
          <path
            class="brow"
            d="M-14-4q14 8 28 7"
            fill="none"
            stroke="#7d4524"
            stroke-width="7"
            stroke-linecap="round"
          />
        </g>
      </g>
      <g transform="translate({side * 36} -22)">
        if is_winking and side == 1 {
          <g class="wink">
            <ShutEye/><path d="M44-34l5 13 13 5-13 5-5 13-5-13-13-5 13-5z" fill="#fff3c4"/>
          </g>
        } else {
          <Eye look={look} mood={mood} is_staring={is_staring}/>
        }
      </g>
    }
    <Muzzle is_grinning={mood == :smug}/>
    if mood == :nervous {
      <path
        class="sweat"
        d="M66-62q13 18 0 22q-13-4 0-22"
        fill="#bfe6ff"
        stroke="#fff"
        stroke-width="1.5"
      />
    }
  </g>
}

view Eye(look: F64, mood: Mood, is_staring: Bool) {
  live size = if mood == :pleading { 1.3 } else if is_staring { 0.78 } else { 1.0 }
  live reach = if mood == :pleading { 7.0 } else { 14.0 }
  live height = if mood == :ashamed { 9.0 } else { (look.abs() * 0.5 - 0.75) * @reach }

  if mood == :smug {
    <ShutEye/>
  } else {
    <ellipse rx="28" ry="29" fill="#fff" stroke="#7d4524" stroke-width="3"/>
    <g transform="translate({(look * @reach).to_fixed(1)} {@height.to_fixed(1)})">
      <g class="pupil" style.scale="{@size}">
        <circle r="14" fill="#5a3117"/>
        <circle r="10" fill="#1f1216"/>
        <circle cx="-4" cy="-5" r="4" fill="#fff"/>
        if mood == :pleading { <circle cx="5" cy="5" r="2.4" fill="#fff"/> }
      </g>
    </g>
    if mood == :ashamed {
      <path d="M-28 0a28 29 0 0 1 56 0z" fill="#c98c45" stroke="#7d4524" stroke-width="3"/>
    }
  }
}

view ShutEye() {
  <path d="M-19 6q19-24 38 0" fill="none" stroke="#33222b" stroke-width="7" stroke-linecap="round"/>
}

view Muzzle(is_grinning: Bool) {
  <path d="M0 2c34 0 54 22 54 42c0 22-26 34-54 34s-54-12-54-34c0-20 20-42 54-42" fill="#fdf3e0"/>
  if is_grinning {
    <path d="M-13 52h26v14a13 13 0 0 1-26 0z" fill="#ee7f93"/>
  }
  <path
    d={
      if is_grinning {
        "M0 34v12q-18 16-36-4M0 46q18 16 36-4"
      } else {
        "M0 34v14q-16 2-28 11M0 48q16 2 28 11"
      }
    }
    fill="none"
    stroke="#5a3117"
    stroke-width="3.5"
    stroke-linecap="round"
  />
  <path d="M-20 18q20-12 40 0q0 16-20 20q-20-4-20-20" fill="#2a1a1e"/>

  // There's icing on his nose, which she never notices.
  <path d="M1 14q6-12 13-5q10 0 7 9q-3 7-7 2q-8 3-13-6" fill="#f7a6c1"/>
  <path
    d="M-36 38h.1M-29 31h.1M35 36h.1"
    stroke="#d9a03f"
    stroke-width="4.5"
    stroke-linecap="round"
  />
}

// He lies with his chin between his paws.
pub view Dog(look: F64, mood: Mood, is_staring: Bool = false, is_winking: Bool = false) {
  <g transform="translate(150 40)">
    <path
      class="tail"
      class.wagging={mood is :pleading | :smug}
      d="M0 0q44-6 46-56"
      fill="none"
      stroke="#e0a458"
      stroke-width="18"
      stroke-linecap="round"
    />
  </g>
  <path d="M-110 110c-6-90 40-118 130-118s156 20 156 118z" fill="#c98c45"/>
  <path d="M104 6q50 14 62 56q-50 6-62-56" fill="#7d4524"/>
  <g transform="rotate({(look * 4.0).to_fixed(1)} 0 70)">
    <DogFace look={look} mood={mood} is_staring={is_staring} is_winking={is_winking}/>
  </g>
  for side in [-1, 1] {
    <g transform="translate({side * 78} 78)">
      <ellipse rx="40" ry="22" fill="#fdf3e0"/>
      <path d="M-12 4v16M12 4v16" stroke="#d8c3a0" stroke-width="3" stroke-linecap="round"/>
    </g>
  }
}
