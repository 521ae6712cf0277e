// The parts of a line's picture that stay where they are: the room, and the clerk at the desk.
import ./clerk { Activity }

// The room runs on past the picture's right edge, so that it fills a window of any width.
pub view Room() {
  for bay in 0..10 {
    <g transform="translate({215 + bay * 174} 0)">
      <path class="window" d="M-17 62 V30 Q-17 15 0 7 Q17 15 17 30 V62 Z M0 7 V62 M-17 36 H17"/>
      <path class="banner" d="M76 0 h22 v30 l-11 -7 l-11 7 Z"/>
    </g>
  }
  <rect y="76" width="2000" height="18" fill="#dcc59c"/>
  <rect y="94" width="2000" height="22" fill="#b79a70"/>
  <rect class="carpet" x="104" y="99" width="2000" height="14"/>
  <path d="M104 101 h2000 M104 111 h2000" stroke="#f0cf7a" stroke-dasharray="5 4" opacity="0.7"/>
}

// `scrolls` is the size of the petition that's being heard.
pub view ClerkAtDesk(skin: Literal, activity: Activity, scrolls: Int) {
  <path d="M22 96 V42 Q44 22 66 42 V96 Z" fill="#5b3a26"/>
  <path class="livery" d="M26 82 Q27 57 45 57 Q63 57 64 82 Z"/>
  <path d="M41 58 h9 l2 11 h-13 Z" fill="#fffaf0"/>
  <ClerkHead skin={skin}/>
  match activity {
    :greeting => {
      <g class="waving">
        <path class="sleeve" d="M59 68 L72 54"/>
        <circle cx="74" cy="51" r="4" fill={skin}/>
      </g>
      <Bubble class="greeting" words="Good day!"/>
    }
    :reading(scroll) => {
      <OpenScroll key={scroll}/>
      <Bubble class="reading" words="Scroll {scroll + 1}/{scrolls}"/>
    }
    :resting => <Teacup/>
  }
  <rect x="14" y="82" width="92" height="26" fill="#74492d"/>
  <rect x="9" y="78" width="102" height="6" rx="2" fill="#94623c"/>
  <path class="livery" d="M42 84 h36 v14 l-18 8 l-18 -8 Z"/>
  <path d="M52 98 l-1 -9 l5 4 l4 -6 l4 6 l5 -4 l-1 9 Z" fill="#f0cf7a"/>
}

view ClerkHead(skin: Literal) {
  <path
    d="M32 56 q-7 -3 -3 -8 q-4 -5 1 -8 q1 -11 15 -11 q14 0 15 11 q5 3 1 8 q4 5 -3 8 Z"
    fill="#f4f1ec"
    stroke="#a79f94"
  />
  <circle cx="46" cy="47" r="10.5" fill={skin}/>
  <g fill="#fff" fill-opacity="0.6" stroke="#24150f">
    <circle cx="43.5" cy="46" r="3.3"/>
    <circle cx="51" cy="46" r="3.3"/>
  </g>
  <path
    d="M44.3 46 v0.4 M51.8 46 v0.4 M45 52.5 q2.5 1.5 5 0"
    fill="none"
    stroke="#24150f"
    stroke-width="1.6"
    stroke-linecap="round"
  />
}

view Bubble(words: Str, ...g) {
  <g ...>
    <path
      class="bubble"
      d="M58 3 h72 q6 0 6 6 v10 q0 6 -6 6 h-52 l-12 9 l2 -9 h-10 q-6 0 -6 -6 v-10 q0 -6 6 -6"
    />
    <text class="speech" x="94" y="19">{words}</text>
  </g>
}

view OpenScroll() {
  <g class="unrolling" stroke="#6b4a2b" stroke-linecap="round">
    <rect x="70" y="44" width="24" height="32" fill="#fffaf0"/>
    <path d="M75 52 h14 M75 57 h14 M75 62 h14 M75 67 h8" opacity="0.6"/>
    <path d="M68 44 h28 M68 76 h28" stroke-width="4"/>
  </g>
}

view Teacup() {
  <g class="teacup" stroke="#6b4a2b" stroke-linecap="round">
    <path d="M78 67 h15 q0 11 -7.5 11 q-7.5 0 -7.5 -11" fill="#fffaf0"/>
    <path d="M93 69 q7 1 -2 6" fill="none"/>
    <path
      class="hovering"
      d="M83 64 q-3 -4 0 -7 t0 -7 M89 64 q-3 -4 0 -7 t0 -7"
      fill="none"
      opacity="0.5"
    />
  </g>
}
