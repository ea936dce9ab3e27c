// One company: its building, filled with gold as far as you own it, and its sign.
import ../rules/cast { Company, Tycoon }
import ../rules/control { controller, ownership }
import ../rules/town { Town }
import ../rules/weather { Weather }
import ../words { dollars, kind_of_year, owns, percent }
import ./art { art_of, bulk }
import ./lens { Lens }
import ./sign { sign_height, sign_slide, sign_top, sign_width, street_sign_width }

pub view Building(town: Town, company: Company, lens: Lens, has_side_sign: Bool) {
  live art = art_of(company)
  live master = controller(town.register, company)
  live yours = ownership(town.register, :you, company)
  live gilded = if lens == :own { 1.0 } else { @yours }
  live caption = if lens == :own {
    "you own {percent(@yours)}"
  } else if @master is some(tycoon) {
    "{owns(tycoon)} {percent(ownership(town.register, tycoon, company))}"
  } else {
    "{dollars(town.price(company))} a share"
  }

  live width = if @master is none { street_sign_width } else { sign_width }
  live slide = sign_slide(has_side_sign and @master is not none)

  <g class="building" class.raised={@master is not none}>
    <rect class="reach" x="-40" y="-50" width="80" height="56"/>
    <g transform="scale({bulk(company)})">
      <path class="ghost" d={@art.walls}/>
      <g class="solid" style.scale={lens.size(@yours)}>
        <path class="walls" d={@art.walls}/>
        <path
          class="gold"
          d={@art.walls}
          style.clip-path="inset({100.0 - @gilded * 100.0}% 0 0) fill-box"
        />
        <path class="lines outline" d={@art.walls}/>
        <path class="windows" d={@art.windows}/>
        <path class="lines" d={@art.lines}/>
      </g>
    </g>
    <rect class="plank" x="-34" width="68" height="4" rx="2"/>
    <g class="sign" style.translate="{@slide.0}px {@slide.1}px">
      <rect x={-@width / 2.0} y={sign_top} width={@width} height={sign_height} rx="3"/>
      <text class="name" y={sign_top + 14.0}>{company.title}</text>
      <text class="caption" y={sign_top + 26.5}>{@caption}</text>
    </g>
  </g>
}

// A pennant for each rival who's after a company, and a warning if it would be forced to sell.
// `peril` is the worst weather that its card names for that.
pub view Signals(bidders: [Tycoon], peril: Weather?) {
  for at, rival in bidders key rival {
    <g class="pennant camp-{rival.name}" transform="translate(-32 {at * 13})">
      <title>"{rival.title} is bidding for it"</title>
      <path d="M0 {at * -13}V-52l22 6l-22 6"/>
    </g>
  }
  if peril is some(weather) {
    // A neighbor's sign can reach to 40 from the middle, so the triangle keeps within that.
    <g class="shaky" transform="translate(-27 -14)">
      <title>
        "{if weather.is_bad() { "A bad year" } else { "Even {kind_of_year(weather)}" }} would force it to sell"
      </title>
      <path d="M0-10L10 8H-10Z"/>
      <path d="M0-3v5m0 3v.1"/>
    </g>
  }
}
