import ./salmon { Salmon }

const body = "M-36-4C-22-12-4-17 14-15C30-13 43-7 50 0C44 8 30 14 12 15C-6 16-22 10-36 4Z"

// A salmon 100 units long, centered on the origin and facing right. Each kind has its own markings
// as well as its own color.
pub view Fish(kind: Salmon) {
  <g class="fish {kind.name}">
    <path class="fin" d="M-33-4L-53-16Q-46 0-53 16L-33 4ZM-10-13L-9-25Q4-24 12-14Z"/>
    <path class="fin" d="M-22 8L-22 19Q-13 18-9 12ZM-24-8L-24-15L-17-11Z"/>
    if kind == :pink {
      <path class="skin" d="M-20-10C-8-16-2-27 10-26C20-25 26-16 36-9Z"/>
    }
    <path class="skin" d={body}/>
    <path class="belly" d="M-31 5C-10 7 20 8 47 3C40 10 28 14 12 15C-4 16-19 11-31 5Z"/>
    <Markings kind={kind}/>
    <path class="gill" d="M28-10Q22 0 28 11M49 1L41 3"/>
    <path class="fin" d="M21 5Q12 5 7 13Q17 14 21 5Z"/>
    <circle class="eye" cx="37" cy="-3" r="3.4"/>
    <circle class="pupil" cx="37.8" cy="-3" r="1.8"/>
  </g>
}

view Markings(kind: Salmon) {
  match kind {
    :king => {
      <path class="spots" d="M-22-4h0M-13-8h0M-7-2h0M1-10h0M7-4h0M15-9h0"/>
      <path class="crown" d="M24-13L23-26L29-20L35-27L37-18L44-20L38-9Z"/>
    }
    :sockeye => <path class="head" d="M28-12C38-9 45-5 50 0C45 7 37 11 28 13Q20 0 28-12Z"/>
    :coho => <path class="stripe" d="M-29-1Q-4-5 19-3"/>
    :pink => <path class="spots" d="M-46-8h0M-42 0h0M-46 8h0M5-19h0M13-18h0"/>
    :masu => <path class="stripe" d="M-24-3v4M-14-6v8M-4-8v10M6-9v11M16-8v9"/>
  }
}

// The same, for use among HTML.
pub view FishPicture(kind: Salmon) {
  <svg viewBox="-56 -30 110 54" aria-hidden="true"><Fish kind={kind}/></svg>
}
