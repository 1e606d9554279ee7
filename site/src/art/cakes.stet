// The cakes, as they were.
import ../rules/night { Night }

pub view Cake(night: Night) {
  <svg viewBox="-50 -78 100 86" aria-hidden="true">
    <ellipse rx="48" ry="6" fill="#e3e9f0"/>
    match night {
      :sponge => {
        <Tier half_width={36} top={-36} height={35} sponge="#f0c674" icing="#fdf3e0"/>
        <path d="M-36-15h72" stroke="#d4504c" stroke-width="5"/>
        <path
          d="M-18-41h.1M0-42h.1M18-41h.1"
          stroke="#e4453f"
          stroke-width="12"
          stroke-linecap="round"
        />
      }
      :carrot => {
        <Tier half_width={36} top={-42} height={41} sponge="#b8733a" icing="#fdf3e0"/>
        <path d="M-36-22h72M-36-11h72" stroke="#fdf3e0" stroke-width="3"/>
        <path d="M-20-44l30-14q8 6 3 14z" fill="#f58a2e"/>
        <path d="M14-52l10-9M14-52l13-1" stroke="#6fba62" stroke-width="4" stroke-linecap="round"/>
      }
      :birthday => {
        <Tier half_width={38} top={-42} height={41} sponge="#8ec9ee" icing="#f7a6c1"/>
        <path d="M-20-42v-17M0-42v-17M20-42v-17" stroke="#fdf3e0" stroke-width="5"/>
        <path
          d="M-20-65v-2M0-65v-2M20-65v-2"
          stroke="#ffd84d"
          stroke-width="7"
          stroke-linecap="round"
        />
        <path
          d="M-24-14l4 3M-6-18l3-3M8-10l4 2M24-17l2 3"
          stroke="#fdf3e0"
          stroke-width="3"
          stroke-linecap="round"
        />
      }
      :wedding => {
        <Tier half_width={38} top={-22} height={21} sponge="#fdf3e0" icing="#f7c6d6"/>
        <Tier half_width={27} top={-42} height={20} sponge="#fdf3e0" icing="#f7c6d6"/>
        <Tier half_width={16} top={-60} height={18} sponge="#fdf3e0" icing="#f7c6d6"/>
        <path d="M0-60c-16-10-7-22 0-13c7-9 16 3 0 13" fill="#e4453f"/>
      }
    }
  </svg>
}

view Tier(half_width: Int, top: Int, height: Int, sponge: Literal, icing: Literal) {
  <rect x={-half_width} y={top} width={2 * half_width} height={height} rx="4" fill={sponge}/>
  <rect x={-half_width} y={top} width={2 * half_width} height="7" rx="3" fill={icing}/>
  <path
    d="M{5 - half_width} {top + 7}H{half_width - 3}"
    stroke={icing}
    stroke-width="8"
    stroke-dasharray="0 11"
    stroke-linecap="round"
  />
}

// What's left.
pub view EmptyStand() {
  <path d="M-34 0q26-6 26-44h16q0 38 26 44z" fill="#c5cedb"/>
  <ellipse cy="-48" rx="74" ry="15" fill="#fff"/>
  <ellipse cy="-50" rx="56" ry="9" fill="#e3e9f0"/>
  <path d="M-30-50q16-8 34 0" fill="none" stroke="#f7a6c1" stroke-width="5" stroke-linecap="round"/>
  <path
    d="M18-52h.1M32-48h.1M-42-49h.1M52 6h.1M72 16h.1M88 10h.1M108 26h.1"
    stroke="#f0c674"
    stroke-width="7"
    stroke-linecap="round"
  />
}
