// Steps that the page tests share.
import test_tabs { BrowserTab, css }
import ./rules/cast { Company }

pub fn pick(tab: BrowserTab, company: Company) {
  tab.click(css(".company .name", text: company.title))
}
