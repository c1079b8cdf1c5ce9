// Steps that several page tests share.
import test_tabs { BrowserTab, css, open_tab }

pub fn enter(tab: BrowserTab, field: Str, text: Str) {
  tab.type(field, text)
  tab.press("enter")
}

// Opens a classic raglan in which a stitch is 5 mm wide and a row 4 mm high.
pub fn open_easy_design() -> BrowserTab {
  tab = open_tab("/")
  enter(tab, "Stitches in 10 cm", "20")
  enter(tab, "Rows in 10 cm", "25")
  tab
}

pub fn verdicts(tab: BrowserTab) -> List<Text> { tab.texts(css(".sizes .verdict")) }
