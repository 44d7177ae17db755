// The garden behind the guests. Its colors come from the hour of the party, in style.css. The sky
// and the lawn run far past the floor plan, so that they fill a window of any shape.
import ./floor_plan { FloorPlan }

pub view Scenery(plan: FloorPlan) {
  <svg class="scenery" viewBox="0 0 {plan.width()} {plan.height()}" aria-hidden="true">
    <Sky width={plan.width()}/>
    <Lawn/>
    <DanceFloor plan={plan}/>
    <Lanterns middle={plan.width() / 2.0}/>
    for table in 0..plan.party.tables { <Table plan={plan} table={table}/> }
  </svg>
}

view Sky(width: F64) {
  <linearGradient id="sky" gradientUnits="userSpaceOnUse" x1="0" y1="-70" x2="0" y2="140">
    <stop class="sky-top" offset="0"/>
    <stop class="sky-bottom" offset="1"/>
  </linearGradient>
  <rect x="-3000" y="-2000" width="7000" height="2200" fill="url(#sky)"/>
  <circle class="sun" cx={width * 0.78} cy="88" r="32"/>
  for star in 0..70 {
    <circle
      class="star"
      cx={star * 379 % 2600 - 700}
      cy={star * star * 31 % 233 - 140}
      r={1.0 + F64(star % 3) * 0.4}
    />
  }
  for tree in 0..44 {
    <circle class="tree" cx={tree * 83 - 1200} cy={146 + tree * 17 % 23} r={48 + tree * 13 % 19}/>
  }
}

view Lawn() {
  <pattern id="tufts" width="170" height="110" patternUnits="userSpaceOnUse">
    <path class="tuft" d="M20 30l-3-7m3 7v-9m0 9l4-7M115 86l-3-7m3 7v-9m0 9l4-7"/>
    <path class="daisy" d="M74 48v.1M150 18v.1M40 92v.1"/>
  </pattern>
  <path class="hedge" d="M-3000 166h7000"/>
  <rect class="lawn" x="-3000" y="168" width="7000" height="3000"/>
  <rect x="-3000" y="168" width="7000" height="3000" fill="url(#tufts)"/>
}

view DanceFloor(plan: FloorPlan) {
  (left, right) = plan.dance_floor()

  <path class="boards-edge" d="M{left} 218H{right}v7H{left}z"/>
  <path class="boards" d="M{left + 30.0} 164H{right - 30.0}L{right} 218H{left}z"/>
  for board in 1..14 {
    share = F64(board) / 14.0
    back = left + 30.0 + (right - left - 60.0) * share
    <path class="seam" d="M{back} 164L{left + (right - left) * share} 218"/>
  }
  if plan.wideness > 0 {
    <g transform="translate({right + 78.0} 212)" opacity={plan.progress()}>
      <path d="M-22 0l4-26M22 0l-4-26" stroke="#5b3526" stroke-width="5"/>
      <rect x="-28" y="-50" width="56" height="26" rx="4" fill="#8a4f33"/>
      <path d="M-20-53h34" stroke="#2c2230" stroke-width="4"/>
      <path d="M22-50q8-32-16-44q-12-8-18-30l-26 44q22-8 38-4q20 8 17 34z" fill="#e9b445"/>
      <ellipse cx="-26" cy="-102" rx="11" ry="27" transform="rotate(30 -26 -102)" fill="#b97f24"/>
    </g>
  }
}

const swag_width = 330.0

view Lanterns(middle: F64) {
  for swag in -5..5 {
    left = middle + F64(swag) * swag_width
    <path class="wire" d="M{left} 2q{swag_width / 2.0} 76 {swag_width} 0"/>
    for lantern in 1..7 {
      along = F64(lantern) / 7.0
      (x, y) = (left + along * swag_width, 10.0 + 152.0 * along * (1.0 - along))
      <circle class="glow" cx={x} cy={y} r="17"/>
      <circle class="lantern lantern-{lantern % 3}" cx={x} cy={y} r="7.5"/>
    }
  }
}

view Table(plan: FloorPlan, table: Size) {
  middle = plan.table(table)
  width = plan.table_width()
  chairs = plan.party.chairs_per_table

  for chair in table * chairs..(table + 1) * chairs {
    <path
      class="chair"
      d="M{plan.chair(chair).x - 30.0} {middle.y + 60.0}v-22q0-22 30-22t30 22v22m-20 0v-42m-20 0v42"
    />
  }
  <g transform="translate({middle.x - width / 2.0} {middle.y + 58.0})">
    <ellipse class="shadow" cx={width / 2.0} cy="76" rx={width / 2.0 + 4.0} ry="13"/>
    <path class="cloth" d="M0 22l-3 46q{(width + 6.0) / 2.0} 22 {width + 6.0} 0l-3-46z"/>
    <path class="hem" d="M1 60q{(width - 2.0) / 2.0} 21 {width - 2.0} 0"/>
    <rect class="table-top" width={width} height="42" rx="21"/>
    for gap in 1..chairs {
      <g transform="translate({12.0 + F64(gap) * plan.chair_gap()} 14)">
        <circle class="glow" cy="-25" r="13"/>
        <path d="M0 0v-16" stroke="#f0c9a0" stroke-width="5"/>
        <path d="M-5 2h10" stroke="#c9962f" stroke-width="4"/>
        <path d="M0-31q7 10 0 11q-7-1 0-11z" fill="#ffb340"/>
      </g>
    }
  </g>
}
