// The parts of the scene that never move. The sky's colors are in backdrop.css.
import ./stalls { Sky }

pub view Harbor(sky: Sky) {
  <g class="harbor {sky.name}">
    <linearGradient id="sky" x1="0" y1="0" x2="0" y2="1">
      <stop offset="0" class="sky-top"/>
      <stop offset="0.6" class="sky-middle"/>
      <stop offset="1" class="sky-low"/>
    </linearGradient>
    <rect width="1200" height="272" fill="url(#sky)"/>
    <path
      class="stars"
      d="M372 58h0M431 112h0M498 31h0M693 48h0M771 96h0M838 37h0M905 128h0M286 134h0M1010 112h0M118 150h0"
    />
    <circle class="sun" cx="1020" cy="182" r="34"/>
    <path
      class="far-hills"
      d="M0 272V214l70-30 62 26 88-52 74 50 60-18 110 52 130-14 96 18 120-44 60 18 84-58 96 62 70-24 80 36v36z"
    />
    <path
      class="snow"
      d="M220 158l-29 17 19-2 8 9 11-10 16 3zM954 162l-27 19 17-3 9 9 10-10 18 4z"
    />
    <path class="near-hills" d="M0 272v-28q110-26 230-2t250 18q140-8 260 2t220-16 240-4v30z"/>
    <rect class="sea" y="270" width="1200" height="130"/>
    <path class="glints" d="M520 290h44M600 302h60M640 284h26M548 310h22M985 284h70M1002 296h40"/>
    <path
      class="ferry"
      d="M556 267h70l-7 9h-57zM566 259h50v7h-50zM578 253h26v5h-26zM588 247h6v6h-6z"
    />
  </g>
  <Pier/>
  <Lights/>
}

view Pier() {
  <rect class="deck" y="352" width="1200" height="48"/>
  <path class="railing" d="M820 304h380M820 326h380M880 304v48M980 304v48M1080 304v48M1180 304v48"/>
  <path class="planks" d="M0 368h1200M0 386h1200"/>
}

// Two strings of bulbs, which leave the middle of the sky clear for the fish.
view Lights() {
  for side in ["", "translate(1200 0) scale(-1 1)"] {
    <g transform={side}>
      <path class="wire" d="M0 118Q260 170 440-4"/>
      for bulb in 1..=8 {
        t = F64(bulb) / 9.0
        x = 520.0 * t * (1.0 - t) + 440.0 * t * t
        y = 118.0 * (1.0 - t) * (1.0 - t) + 340.0 * t * (1.0 - t) - 4.0 * t * t
        <circle class="glow" cx={x} cy={y + 6.0} r="12"/>
        <circle class="bulb" cx={x} cy={y + 6.0} r="4.5"/>
      }
    </g>
  }
}

// The counter stands in front of the fishmonger and the wrapper.
pub view Counter() {
  <pattern id="tiles" width="44" height="28" y="326" patternUnits="userSpaceOnUse">
    <rect class="tile" width="44" height="28"/>
    <path class="grout" d="M0 0h44M0 14h44M11 0v14M33 14v14"/>
  </pattern>
  <rect x="-10" y="324" width="822" height="58" fill="url(#tiles)"/>
  <rect class="counter-top" x="-10" y="316" width="830" height="11" rx="4"/>
  <rect class="sign" x="62" y="337" width="250" height="34" rx="5"/>
  <text class="sign-text" x="187" y="360">"MIND THE FLYING FISH"</text>
}

pub view IceBed() {
  <path
    class="ice"
    d="M-10 318v-52l26-10 22 6 26-9 24 8 30-7 22 8 28-8 26 9 24-6 28 9 26-4 24 10 22 2 18 18 20 26z"
  />
  <path class="facets" d="M20 290l12-8 10 10M110 300l14-7 8 9M200 284l10-8 12 9M300 302l12-9 12 8"/>
}
