// A company's hundred shares, each drawn in the color of whoever votes it.
import ../rules/cast { Company, Holder, Tycoon }
import ../rules/control { directs }
import ../rules/town { Town }
import ../words { name_of }

data Block { key holder: Holder, camp: Tycoon?, count: Int }

// The largest camp comes first, so that it's plain whether it gets past the halfway mark.
fn blocks(town: Town, company: Company) -> List<Block> {
  all = town.register.holders(company).map(holder => Block {
    holder,
    camp: Tycoon.all.first_where(tycoon => directs(town.register, tycoon, holder)),
    count: town.held(holder, company),
  })

  all.sorted_by(block => {
    strength = if block.camp is none {
      0
    } else {
      all.filter(it => it.camp == block.camp).sum(it => it.count)
    }

    (-strength, block.camp?.name else "", block.holder == :townsfolk, -block.count)
  })
}

pub view Shareholders(town: Town, company: Company) {
  live rows = blocks(town, company)

  <div class="shares" aria-hidden="true">
    for block in @rows {
      for _ in 0..block.count { <i class="camp-{block.camp?.name else "none"}"></i> }
    }
  </div>
  <ul class="holders" aria-label="Shareholders">
    for block in @rows {
      <li class="camp-{block.camp?.name else "none"}">
        "{name_of(block.holder)} " <b>"{block.count}"</b>
      </li>
    }
  </ul>
}
