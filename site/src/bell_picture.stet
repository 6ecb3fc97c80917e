// A bronze bell, with its shank, its rows of studs and its arched mouth.
import ./motion { Ringing }
import ./rack { HungBell }

const outline = "M27 36 Q50 30 73 36 Q82 76 88 122 Q50 98 12 122 Q18 76 27 36Z"

// The page draws this once, for all the bells to use.
pub view Bronze() {
  <svg class="paints" aria-hidden="true">
    <linearGradient id="bronze">
      <stop offset="0" stop-color="#33402f"/>
      <stop offset="0.18" stop-color="#7d6a37"/>
      <stop offset="0.38" stop-color="#d2ab5c"/>
      <stop offset="0.62" stop-color="#96733a"/>
      <stop offset="0.85" stop-color="#4d5637"/>
      <stop offset="1" stop-color="#24362c"/>
    </linearGradient>
  </svg>
}

pub view BellPicture(hung: HungBell, size: F64, ringing: Ringing?) {
  sway = ringing.map(it => it.sway()) else 0.0

  <svg class="bell" class.turned={hung.is_turned} viewBox="0 0 100 126" aria-hidden="true">
    <g transform="translate(50 0) rotate({sway}) scale({size}) translate(-50 0)">
      <path class="hook" d="M50 1 V9"/>
      <path class="metal" d="M46 7 H54 L56 35 H44Z"/>
      <rect class="metal" x="42" y="20" width="16" height="5" rx="2.5"/>
      <path class="metal" d={outline}/>
      <Studs/>
      <g transform="translate(100 0) scale(-1 1)"><Studs/></g>
      <path
        class="engraving"
        d="M48 46 h4 M50 46 v6 M47.5 56 h5 l-5 5 h5 M48 66 v5 h4 v-5 M47 76 h6"
      />
      // The two spots show who has the center and who has the edge.
      <circle class="spot center" cx="50" cy="98" r="5"/>
      <circle class="spot edge" cx="77" cy="107" r="3.6"/>
      if ringing is some(struck) { <Glow ringing={struck}/> }
    </g>
  </svg>
}

// A struck bell lights up in its ringer's color, and sends out a ring.
view Glow(ringing: Ringing) {
  <g class="glow by-{ringing.ringer.name}" opacity={ringing.strength * ringing.strength}>
    <path d={outline}/>
    <circle cx="50" cy="80" r={100.0 - 55.0 * ringing.strength}/>
  </g>
}

// The left half of a bell's face.
view Studs() {
  <path class="engraving" d="M28 41 L45 39 L44 84 L20 86Z M25 56 L45 54 M22.5 71 L44.5 69"/>
  <path class="engraving" d="M42 92 h-11 v11 h8 v-7 h-4 v3"/>
  for row in 0..3 {
    for column in 0..3 {
      x = 41.5 - F64(row) * 0.7 - F64(column) * (5.6 + F64(row) * 0.9)
      y = 47.0 + F64(row) * 15.0 + F64(column) * 0.5
      <circle class="stud" cx={x} cy={y} r="2.1"/>
    }
  }
}
