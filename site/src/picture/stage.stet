// The ownership diagram.
import ../device
import ../rules/cast { Company, Holder, Tycoon }
import ../rules/outlook { Outlook }
import ../rules/town { Town }
import ../rules/weather { Weather }
import ./building { Building, Signals }
import ./figure { Figure }
import ./layout { Layout }
import ./lens { Lens }
import ./motion { Body, at_rest, blown, body_of, sways }
import ./notes { Notes }
import ./rigging { Ladders, Tags, Threads }
import ./scenery { Scenery, VacantLot }

// What's going on in the town, apart from who holds what. `dawn` is the morning after the crash.
pub type Mood = calm | storm | payday | dawn

pub view Stage(
  town: Town,
  outlook: Outlook,
  mood: Mood,
  lens: Lens,
  selected: Company,
  on.select: Company,
  children: view(),
) {
  live frame = device.frame
  live layout = Layout(town, @frame)
  live sway = sways(town, mood == :storm)
  live sky = if mood == :dawn { Weather.boom } else { town.weather }
  var moving = at_rest(@layout)
  live bodies = if device.wants_stillness { at_rest(@layout) } else { @moving }

  task blow {
    run while not device.wants_stillness

    var last_frame = await Window.next_frame()
    loop {
      now = await Window.next_frame()

      // A hidden tab gets no frames, so a long gap counts as a short one.
      seconds = min(now - last_frame, 50.0) / 1000.0
      last_frame = now
      targets = blown(@layout, @frame, @sway, now / 1000.0)
      for seat, edit body in @moving { body.chase(targets[seat], seconds) }
    }
  }

  <div id="stage" class="stage {@sky.name} {mood.name}" class.grown={@layout.top < 0.0}>
    <svg
      viewBox="0 {@layout.top} {@frame.width} {@layout.bottom - @layout.top}"
      preserveAspectRatio="xMidYMax meet"
      role="group"
      aria-label="Who controls what"
    >
      <Scenery frame={@frame} weather={@sky}/>
      for rung in @layout.rungs { <VacantLot frame={@frame} company={rung.company}/> }
      <Threads town={town} layout={@layout} bodies={@bodies} selected={selected}/>
      <Notes frame={@frame} town={town} layout={@layout} bodies={@bodies}/>
      <Ladders town={town} layout={@layout} bodies={@bodies} is_payday={mood == :payday}/>
      for tycoon in Tycoon.all {
        <g class="camp-{tycoon.name}" transform={placement(body_of(@bodies, :tycoon(tycoon)))}>
          <Figure tycoon={tycoon} is_holding={@layout.rungs.any(it => it.master == tycoon)}/>
        </g>
      }
      for company in Company.all {
        <g
          class="company camp-{@layout.rung(company)?.master.name else "none"}"
          class.selected={company == selected}
          data-company={company.name}
          role="button"
          tabindex="0"
          aria-pressed={company == selected}
          on.click={on.select(company)}
          on.keydown.enter.prevent={on.select(company)}
          on.keydown.space.prevent={on.select(company)}
          transform={placement(body_of(@bodies, :company(company)))}
        >
          <Building
            town={town}
            company={company}
            lens={lens}
            has_side_sign={@frame.has_side_signs()}
          />
          <Signals
            bidders={outlook.bidders(company)}
            peril={outlook.forced_sales(company).last().map(sale => sale.0)}
          />
        </g>
      }
      <Tags frame={@frame} town={town} layout={@layout} bodies={@bodies}/>
    </svg>
    children()
  </div>
}

fn placement(body: Body) -> Text {
  "translate({body.spot.x.to_fixed(2)} {body.spot.y.to_fixed(2)})"
    + " rotate({body.tilt.to_fixed(2)}) scale({body.spot.scale.to_fixed(3)})"
}
