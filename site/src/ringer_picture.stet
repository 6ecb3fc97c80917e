import ./rack { Ringer }

// A ringer in a long robe. We see Jade's face across the rack, and Amber's back.
pub view RingerPicture(ringer: Ringer, swing: F64) {
  // The mallet is drawn upright, and turned about the hand that holds it. At rest it points at the
  // ringer's own bell, and is held close to its head, which keeps it off the labels at any size.
  angle = if ringer == :amber { 6.0 - 18.0 * swing } else { 173.0 + 15.0 * swing }
  (reach, butt) = (36.0 + 72.0 * swing, 38.0 - 36.0 * swing)

  <svg class="by-{ringer.name}" viewBox="0 0 100 80" aria-hidden="true">
    <ellipse class="shadow" cx="50" cy="77" rx="23" ry="4"/>
    <ellipse class="hair" cx="43" cy="76" rx="5" ry="2.6"/>
    <ellipse class="hair" cx="57" cy="76" rx="5" ry="2.6"/>
    <g transform="translate(70 38) rotate({angle})">
      <path class="pole" d="M0 {butt} V{6.0 - reach}"/>
      <rect class="head" x="-8" y={-reach} width="16" height="8" rx="3"/>
    </g>
    <path class="robe" d="M40 27 Q50 22 60 27 L62 48 Q63 64 69 74 Q50 78 31 74 Q37 64 38 48Z"/>
    <path class="trim" d="M32 72.5 Q50 76.5 68 72.5"/>
    <path class="sleeve" d="M41 27 Q31 30 27 52 Q32 59 39 54Z"/>
    <path class="sleeve" d="M59 27 Q65 28 70 36 Q72 48 66 53 Q60 48 59 27Z"/>
    <circle class="skin" cx="70" cy="38" r="3"/>
    <path class="sash" d="M38.5 47 Q50 49 61.5 47"/>
    <circle class="skin" cx="50" cy="16" r="9"/>
    <circle class="hair" cx="50" cy="4.5" r="4"/>
    if ringer == :jade {
      <path class="trim" d="M44 26 L50 34 M56 26 L43 44"/>
      <path class="hair" d="M40.7 17 A9.4 9.4 0 1 1 59.3 17 Q56 12 50 11 Q44 12 40.7 17Z"/>
      <path class="features" d="M44.5 17 q2 1.6 4 0 M51.5 17 q2 1.6 4 0 M48.5 21.5 q1.5 1 3 0"/>
    } else {
      <path class="trim" d="M43 26 Q50 29 57 26"/>
      <path class="sash" d="M50 48 L46 61 M50 48 L54 59"/>
      <path class="hair" d="M41 18 A9.4 9.4 0 1 1 59 18 Q50 27 41 18Z"/>
    }
    <path class="pin" d="M43 6 L58 3"/>
  </svg>
}
