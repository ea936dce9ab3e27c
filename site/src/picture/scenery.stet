// The sky, the hills and the street, which run on past the edges of the frame.
import ../rules/cast { Company }
import ../rules/weather { Weather }
import ./art { art_of, bulk }
import ./layout { Frame }

const cloud = "M-46 0a14 14 0 0 1 4-27a22 22 0 0 1 40-10a18 18 0 0 1 31 11a13 13 0 0 1 5 26Z"

pub view Scenery(frame: Frame, weather: Weather) {
  live hills = "M-1200 0" + "q150-90 330-34t330-6t300-14t240 54".repeat(3) + "Z"
  live downs = "M-1000 0" + "q220-56 430-20t430 20".repeat(4) + "Z"

  <g class="scenery {weather.name}" aria-hidden="true">
    <g transform="translate({frame.width * 0.85} {frame.height * 0.15})">
      <g class="sun"><circle class="rays" r="52"/><circle r="34"/></g>
    </g>
    for i, (across, down, size) in [
      (0.1, 0.2, 1.2), (0.38, 0.09, 0.8), (0.66, 0.33, 0.9), (0.93, 0.22, 1.3),
    ]
        key i {
      <g transform="translate({frame.width * across} {frame.height * down}) scale({size})">
        <path class="cloud" d={cloud} style.animation-delay="{i * -9}s"/>
      </g>
    }
    <g transform="translate(0 {frame.ground})">
      <path class="hills" d={@hills}/>
      <path class="downs" d={@downs}/>
      <rect class="green" x="-1200" y="-3" width="3600" height="400"/>
    </g>
    for row in 0..frame.rows {
      <rect
        class="road"
        x="-1200"
        y={frame.curb(row)}
        width="3600"
        height={if frame.rows == 1 { 44 } else { 38 }}
      />
    }
  </g>
}

// The outline that a building leaves behind when it's carried up a ladder.
pub view VacantLot(frame: Frame, company: Company) {
  live lot = frame.lot(company)

  <path
    class="vacant"
    transform="translate({@lot.x} {@lot.y}) scale({@lot.scale * bulk(company)})"
    d={art_of(company).walls}
  />
}
