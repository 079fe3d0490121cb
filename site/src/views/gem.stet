// An alum octahedron, to draw inside an <svg>. Its middle is at x and y.
pub view Gem(x: F64, y: F64, height: F64) {
  <g class="gem" transform="translate({x} {y}) scale({height / 100.0})">
    <polygon points="0,-50 -46,2 14,14" fill="#f4efff"/>
    <polygon points="0,-50 14,14 46,-4" fill="#c8b6ff"/>
    <polygon points="0,50 -46,2 14,14" fill="#ad94f7"/>
    <polygon points="0,50 14,14 46,-4" fill="#7c5ce0"/>
    <path
      d="M0,-50 L-14,-16 L0,50 M-46,2 L-14,-16 L46,-4"
      fill="none"
      stroke="#7c5ce0"
      opacity="0.25"
    />
    <path
      d="M0,-50 L-46,2 L0,50 L46,-4 Z L14,14 L0,50 M-46,2 L14,14 L46,-4"
      fill="none"
      stroke="white"
      stroke-width="1.2"
      stroke-linejoin="round"
    />
  </g>
}

pub view GemPicture() {
  <svg class="gem-picture" viewBox="-60 -60 120 120" aria-hidden="true">
    <Gem x={0.0} y={0.0} height={104.0}/>
    <path class="sparkle" d="M38,-50 q1,9 10,10 q-9,1 -10,10 q-1,-9 -10,-10 q9,-1 10,-10"/>
    <path class="sparkle" d="M-42,26 q.6,5.4 6,6 q-5.4,.6 -6,6 q-.6,-5.4 -6,-6 q5.4,-.6 6,-6"/>
  </svg>
}
