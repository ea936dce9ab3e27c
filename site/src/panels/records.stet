// The reading room under the picture, which has the ledger and the Gazette's back issues.
import ../rules/cast { Company }
import ../rules/report { Report }
import ../rules/town { Town }
import ./gazette { Stories }
import ./headlines { headline }
import ./ledger { Ledger }

pub view Records(town: Town, reports: [Report], on.select: Company) {
  <div class="records">
    <section class="ledger">
      <h2>"The ledger"</h2>
      <p>
        "Profits and dividends are last year's, and cash in red is a loan. A company that's rich in cash makes a good rung, since you pay for half of its cash and spend all of it."
      </p>
      <Ledger town={town} on.select={on.select(value)}/>
    </section>
    <section class="back-issues">
      <h2>"Back issues"</h2>
      if reports.is_empty() { <p>"The Gazette comes out at the end of each year."</p> }
      for report in reports.reversed() key report.year {
        <details>
          <summary>"{report.year}: {headline(report.weather)}"</summary>
          <Stories items={report.items}/>
        </details>
      }
    </section>
  </div>
}
