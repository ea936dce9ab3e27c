// The tycoons who hold the ladders up. Each stands at the origin.
import ../rules/cast { Tycoon }

table hat_of(tycoon: Tycoon) -> Literal {
  :you   => "M-6-31q1-6 7-5t5 4l4 1Z"
  :vane  => "M-12-30q6-2 7-6h10q1 4 7 6ZM3-36q3-7 9-6q-2 5-9 6Z"
  :grubb => "M-9-31v-2h4v-9H5v9h4v2Z"
}

table coat_of(tycoon: Tycoon) -> Literal {
  :you   => "M-5-23H5l1 13H-6Z"
  :vane  => "M-4-23h8l-1 6l7 13h-20l7-13Z"
  :grubb => "M-5-23H5q9 9 2 15H-7q-7-6 2-15Z"
}

pub view Figure(tycoon: Tycoon, is_holding: Bool) {
  <g class="figure">
    <ellipse class="shadow" rx="17" ry="3"/>
    <path class="limbs" d="M-3-10l-4 10h-3M3-10l4 10h3"/>
    <path
      class="limbs"
      d={if is_holding { "M-4-21l-9-7l5-13M4-21l9-7l-5-13" } else { "M-4-21l-7 11M4-21l7 11" }}
    />
    <path class="cloth" d={coat_of(tycoon)}/>
    <circle class="face" cy="-28" r="5"/>
    <path class="cloth" d={hat_of(tycoon)}/>
    <text x="21" y="-7">{tycoon.title}</text>
  </g>
}
