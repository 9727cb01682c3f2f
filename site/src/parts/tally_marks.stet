const most_drawn = 20

// Strokes in bundles of five, as on paper. The number itself is always written beside them.
pub view TallyMarks(count: Int) {
  <svg
    viewBox="0 0 116 18"
    height="18"
    aria-hidden="true"
    stroke="currentColor"
    stroke-width="1.7"
    stroke-linecap="round"
  >
    for i in 0..min(count, most_drawn) {
      left = i / 5 * 29
      if i % 5 == 4 {
        <line x1={left + 1} y1="14" x2={left + 23} y2="4"/>
      } else {
        <line x1={left + 5 + i % 5 * 5} y1="2" x2={left + 4 + i % 5 * 5} y2="16"/>
      }
    }
  </svg>
}
