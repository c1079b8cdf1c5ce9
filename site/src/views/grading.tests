import test_tabs { BrowserTab, css }
import ../steps { open_easy_design }

with test_tabs

fn open_two_sizes() -> BrowserTab {
  tab = open_easy_design()
  tab.click("All sizes")
  tab.type("Smallest", "L")
  tab.type("Largest", "XL")
  tab
}

fn lines(tab: BrowserTab) -> List<Text> {
  tab.texts(css(".grading td")).chunks(3).map(cells => cells.join(" | "))
}

test "each size in the range has a column of its own figures" {
  tab = open_two_sizes()
  expect tab.texts(css(".grading th")) == ["Size", "L", "XL"]
  expect lines(tab)[..3] == [
    "Motif | Doesn't fit | 10 repeats",
    "Chest | 112.0 0.0 | 120.0 −2.0",
    "Body length | 64.1 +0.1 | 66.1 +0.1",
  ]
  expect lines(tab)[11] == "Sleeve | 176 rows 45 + 32 − 66 = 11 | 181 rows 47 + 38 − 74 = 11"
  expect tab.texts(css(".grading .flagged")) == ["Doesn't fit"]
}

test "lines come and go with the motif and the shoulders" {
  tab = open_two_sizes()
  tab.click("No motif")
  tab.click("Set-in")
  expect lines(tab)[0] == "Chest | 112.0 0.0 | 122.0 0.0"
  expect lines(tab)[2] == "Shoulders | 42.0 0.0 | 45.0 +0.5"
}
