// The people who stand in line. Each is drawn with their feet at the origin, facing left.
import ./cast { Hat, Outfit }

const robe_shape = "M-9 -3 Q-9 -44 5 -45 Q19 -44 21 -3 Z"

// The number on the robe is the whole petition. `held` leaves out what the clerk has taken.
pub view Petitioner(outfit: Outfit, scrolls: Int, held: Int) {
  <Feet/>
  <path class="robe" d={robe_shape} fill={outfit.robe}/>
  <Head outfit={outfit}/>
  for level in 0..held {
    <g class="scroll" transform="translate({-29 + level % 2 * 2} {-23 - level * 7})">
      <rect width="23" height="6.5" rx="3.2" fill="#fffaf0" stroke="#6b4a2b"/>
      <rect x="10" y="0.5" width="3.5" height="5.5" fill="#c8402f"/>
      <circle cx="3.3" cy="3.2" r="1.1" fill="#6b4a2b"/>
    </g>
  }
  <path
    d="M-3 -32 Q-4 -14 -17 -14"
    fill="none"
    stroke={outfit.robe}
    stroke-width="6"
    stroke-linecap="round"
  />
  <circle cx="-21" cy="-14.5" r="3.2" fill={outfit.skin}/>
  <text class="scroll-count" x="7" y="-14">"{scrolls}"</text>
}

pub view Player() {
  <Feet/>
  <path d={robe_shape} fill="#f2b52e" stroke="#7a4d00" stroke-width="1.5"/>
  <path d="M-7 -22 H19" stroke="#7a4d00" stroke-width="3"/>
  <Head outfit={Outfit { robe: "#c8402f", skin: "#e8b88c", hat: :feather }}/>
  <path d="M-13 -101 h36 v17 h-13 l-5 5 l-5 -5 h-13 Z" fill="#2b1b33"/>
  <text class="you-tag" x="5" y="-88">"YOU"</text>
}

pub view Ghost() {
  <g class="hovering" fill="#f3f8ff" fill-opacity="0.8" stroke="#6d84b8" stroke-width="1.5">
    <path d="M-10 -8 V-48 a15 15 0 0 1 30 0 V-8 l-5 -5 l-5 5 l-5 -5 l-5 5 l-5 -5 Z"/>
    <path d="M-11 -59 L9 -71 L19 -57 Z M11 -66 q4 -12 14 -13 q-2 11 -14 13"/>
    <path d="M-3 -50 v3 M5 -50 v3" stroke="#3c4c78" stroke-width="3" stroke-linecap="round"/>
  </g>
}

view Feet() {
  <ellipse cx="4" cy="0" rx="19" ry="3" fill="#000" opacity="0.2"/>
  <path d="M-6 -1.5 h6 M8 -1.5 h6" stroke="#33211a" stroke-width="5" stroke-linecap="round"/>
}

view Head(outfit: Outfit) {
  <circle cx="5" cy="-53" r="10" fill={outfit.skin}/>
  <path d="M-1 -53 v1 M5 -53 v1" stroke="#24150f" stroke-width="2" stroke-linecap="round"/>
  match outfit.hat {
    :hood => <path
      d="M-6 -57 Q0 -69 12 -65 L25 -60 L18 -56 Q19 -44 8 -41 Q14 -58 -6 -57"
      fill={outfit.robe}
    />
    :feather => {
      <path
        d="M11 -65 q4 -12 14 -13 q-2 11 -14 13"
        fill="#fffaf0"
        stroke="#6b4a2b"
        stroke-width="0.8"
      />
      <path d="M-10 -58 L9 -70 L18 -55 Z" fill={outfit.robe}/>
    }
    :cone => {
      <path d="M19 -82 q10 16 4 36 q-6 -16 -4 -36" fill="#fffaf0" opacity="0.9"/>
      <path d="M-4 -60 L19 -83 L15 -53 Z" fill={outfit.robe}/>
    }
    :straw => <path d="M-11 -58 L-2 -62 Q5 -74 12 -62 L22 -57 Z" fill="#cfa044" stroke="#8a6420"/>
    :turban => <path
      d="M-6 -57 Q-9 -71 5 -71 Q21 -70 16 -54 Q6 -60 -6 -57 L13 -68"
      fill="#fffaf0"
      stroke="#8a6f50"
    />
    :bare => <path d="M-5 -57 Q2 -68 13 -62 Q19 -55 13 -46 Q10 -58 -5 -57" fill="#3d2a20"/>
  }
}
