// The parts that every drawing of the cabin shares.
import ../rules/cabin { Seat, column_count, letter, row_count }
import ../state/screen
import ./layout { column_y, half_width, length, row_x, seat_point }

const fuselage = "M 110 -120 C 40 -120 2 -40 2 0 C 2 40 40 120 110 120 H 1085 "
  + "C 1140 120 1198 36 1198 0 C 1198 -36 1140 -120 1085 -120 Z"

const windshield = "M 44 -46 Q 16 0 44 46 L 56 38 Q 36 0 56 -38 Z"
const wings = "M 440 -100 L 620 -420 H 736 L 690 -100 V 100 L 736 420 H 620 L 440 100 Z"
const tailplane = "M 1110 -80 L 1176 -170 H 1204 L 1188 0 L 1204 170 H 1176 L 1110 80 Z"

// `apron` is extra room on the door's side.
pub view Aircraft(children: view(), apron: F64 = 0.0, ...svg) {
  live width = 2.0 * half_width + apron
  live view_box = if screen.is_upright {
    "{-half_width - apron} 0 {@width} {length}"
  } else {
    "0 {-half_width} {length} {@width}"
  }

  <div class="sky">
    <svg class="aircraft" class.upright={screen.is_upright} viewBox={@view_box} ...>
      <g transform={if screen.is_upright { "rotate(90)" } else { "rotate(0)" }}>
        <g aria-hidden="true">
          <path class="wing" d={wings}/>
          <path class="wing" d={tailplane}/>
          <path class="fuselage" d={fuselage}/>
          <path class="windshield" d={windshield}/>
          for row in 0..row_count { <text class="marking" x={row_x(row)}>"{row + 1}"</text> }
          for column in 0..column_count {
            <text class="marking" x={row_x(row_count) - 4.0} y={column_y(column)}>
              {letter(column)}
            </text>
          }
        </g>
        children()
      </g>
    </svg>
  </div>
}

// A seat takes its color from `--seat`, and that of its label from `--seat-text`.
pub view SeatShape(seat: Seat, label: Str = "", ...g) {
  <g class="seat" transform={seat_point(seat).transform()} ...>
    <rect class="seat-space" x="-16" y="-14.5" width="32" height="29"/>
    <rect class="cushion" x="-13" y="-13" width="26" height="26" rx="6"/>
    <rect class="backrest" x="8.5" y="-11" width="3" height="22" rx="1.5"/>
    if not label.is_empty() { <text x="-2">{label}</text> }
  </g>
}
