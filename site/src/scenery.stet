// The parts of the dining room that can't be pressed: the floor, the tables and the dinners.
import ./floor_plan { FloorPlan, table_radius }
import ./geometry { Point }
import ./menu { Dish }
import ./room { Room }

// A strip of carpet joins each pair of neighboring tables.
pub view Floor(plan: FloorPlan, room: Room) {
  <defs>
    <pattern id="tiles" width="64" height="64" patternUnits="userSpaceOnUse">
      <path class="tile" d="M 32 0 L 64 32 L 32 64 L 0 32 Z"/>
    </pattern>
    <pattern
      id="gingham"
      width="32"
      height="32"
      patternUnits="userSpaceOnUse"
      patternTransform="rotate(45)"
    >
      <rect class="stripe" width="16" height="32"/>
      <rect class="stripe" width="32" height="16"/>
    </pattern>
  </defs>
  <rect class="floor" width={plan.width} height={plan.height} rx="18"/>
  <rect fill="url(#tiles)" width={plan.width} height={plan.height} rx="18"/>
  for table in 0..plan.tables.size {
    for other in 0..table if room.are_neighbors(table, other) {
      strip = "M {plan.tables[table].text()} L {plan.tables[other].text()}"
      <path class="carpet-edge" d={strip}/>
      <path class="carpet" d={strip}/>
    }
  }
}

// The cloche comes off when all of the table's words are right.
pub view Table(center: Point, number: Int, dish: Dish, is_served: Bool) {
  <g
    class="table"
    class.served={is_served}
    transform="translate({center.text()})"
    aria-hidden="true"
  >
    <Diner degrees={if number % 2 == 0 { 45 } else { 135 }} looks={number}/>
    <Diner degrees={if number % 2 == 0 { 225 } else { 315 }} looks={number + 2}/>
    <circle class="shadow" cy="7" r={table_radius + 2.0}/>
    <circle class="cloth" r={table_radius}/>
    <circle fill="url(#gingham)" r={table_radius}/>
    <circle class="hem" r={table_radius - 6.0}/>
    if is_served {
      <g class="dinner">
        <circle r="36"/>
        <text y="15">{dish.picture}</text>
      </g>
    }
    <g class="cloche">
      <circle cy="-24" r="5"/>
      <path d="M -29 16 C -29 -34 29 -34 29 16 Z"/>
      <rect x="-34" y="16" width="68" height="6" rx="3"/>
      <text y="9">"{number}"</text>
    </g>
  </g>
}

// A diner is seen from above, and sits at this angle around the table.
view Diner(degrees: Int, looks: Int) {
  <g class="diner looks-{looks % 5}" transform="rotate({degrees}) translate(172 0)">
    <path class="chair" d="M 10 -34 Q 42 0 10 34"/>
    <g class="sitter">
      <path class="arms" d="M -32 -26 L -4 -24 Q 14 0 -4 24 L -32 26"/>
      <circle class="face" cx="-5" r="14"/>
      <circle class="hair" r="14.5"/>
    </g>
  </g>
}
