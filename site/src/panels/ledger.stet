// Every company's figures in one table, for finding a bargain.
import fields
import extra/data_table
import ../rules/cast { Company }
import ../rules/control { controller, ownership, votes }
import ../rules/town { Town }
import ../words { dollars, percent }

data Entry {
  company: Company,
  title: Text,
  master: Text,
  price: Int,
  works: Int,
  cash: Int,
  profit: Int,
  dividend: Int,
  votes: Int,
  owned: F64,
}

Entry is fields.Fields

fn Entry.new(town: Town, company: Company) -> Entry {
  Entry {
    company,
    title: company.title,
    master: controller(town.register, company)?.title else "Nobody",
    price: town.price(company),
    works: town.weather.works_value(company),
    cash: town.cash(:company(company)),
    profit: town.profit(company),
    dividend: town.dividend(company),
    votes: votes(town.register, :you, company),
    owned: ownership(town.register, :you, company),
  }
}

pub view Ledger(town: Town, on.select: Company) {
  live entries = Company.all.map(company => Entry(town, company))
  live columns = [
    data_table.column("title", "Company"),
    data_table.column("master", "Controlled by"),
    data_table.column("price", "A share", numeric: true),
    data_table.column("works", "Works", numeric: true),
    data_table.column("cash", "Cash", numeric: true),
    data_table.column("profit", "Profit", numeric: true),
    data_table.column("dividend", "Dividend", numeric: true),
    data_table.column("votes", "Your votes", numeric: true),
    data_table.column("owned", "You own", numeric: true),
  ]
  live table = data_table.table(@entries, entry => entry.company.name, @columns)

  <data_table.Table table={@table} label="The ledger" cards={false} class="pin-first">
    view cell(entry, field) {
      match field {
        "title" => <button class="link" on.click={on.select(entry.company)}>{entry.title}</button>
        "price" => <Money amount={entry.price}/>
        "works" => <Money amount={entry.works}/>
        "cash" => <Money amount={entry.cash}/>
        "profit" => <Money amount={entry.profit}/>
        "dividend" => <Money amount={entry.dividend}/>
        "owned" => "{percent(entry.owned)}"
        else => "{@table.cell_text(entry, field)}"
      }
    }
  </data_table.Table>
}

view Money(amount: Int) {
  <span class.danger={amount < 0}>{dollars(amount)}</span>
}
