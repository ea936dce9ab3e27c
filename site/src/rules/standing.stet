// How much of the town a tycoon has, measured by the fair value of the companies' works.
import ./cast { Company, Tycoon }
import ./control { empire, ownership }
import ./town { Town }

pub const town_worth: Int = Company.all.sum(company => company.works)

// `commanded` counts all the works of the companies in `empire`, and `owned` counts only the
// tycoon's own part of each company, whether or not they control it.
pub data Standing { empire: List<Company>, commanded: Int, owned: F64 }

pub fn Standing.new(town: Town, tycoon: Tycoon) -> Standing {
  Standing {
    empire: empire(town.register, tycoon),
    commanded: commanded(town, tycoon),
    owned: Company.all.sum(it => F64(it.works) * ownership(town.register, tycoon, it)),
  }
}

pub fn commanded(town: Town, tycoon: Tycoon) -> Int {
  empire(town.register, tycoon).sum(company => company.works)
}

pub fn Standing.commanded_part(self) -> F64 { F64(@commanded) / F64(town_worth) }

pub fn Standing.owned_dollars(self) -> Int { @owned.round().to_int_clamped(0, town_worth) }

pub fn Standing.owned_part(self) -> F64 { @owned / F64(town_worth) }

// How many dollars are commanded for each one that's owned.
pub fn Standing.reach(self) -> F64 {
  if @owned > 0.0 { F64(@commanded) / @owned } else { 0.0 }
}
