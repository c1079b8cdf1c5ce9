import test_tabs
import ./steps { open_easy_design }

with test_tabs

fn download_s_and_m(choice: Str) -> Text {
  tab = open_easy_design()
  tab.type("Smallest", "S")
  tab.type("Largest", "M")
  tab.click("Download")
  tab.click(choice)
  tab.downloads()[0].body.utf8_lossy()
}

test "the knitting sheet has the chart, and each size's verdict, measurements and rows" {
  lines = download_s_and_m("Knitting sheet (text)").lines().map(it => it.words().list().join(" "))
  expect lines.has("Gauge: 20.0 stitches and 25.0 rows in 10 cm")
  expect lines.has("Line 5 C A A A B C C C B A A A")
  expect lines.filter(it => it.starts_with("===="))
    == ["==== Size S: Fits ====", "==== Size M: Motif doesn't fit ===="]
  expect lines.has("Upper arm: 36.0 cm (+0.5 from 35.5)")

  sleeve = lines[(lines.find("M Sleeve, knit 2") else panic("there's no sleeve"))..]
  expect sleeve[1].ends_with(": 43 + 30 − 62 = 11")
  expect sleeve[3 + 114] == "114 Plain in A Bind off 5 Bind off 5 L31–R31 63"
}

test "the spreadsheet has every row of every panel" {
  lines = download_s_and_m("Every row (CSV)").replace("\"", "").lines().map(it => "{it.trim()}")
  expect lines.count(it => it.contains(",Start,")) == 2 * 4
  expect lines.count(it => it.starts_with("M,Motif doesn't fit,Front,")) == 149 + 2

  // The center needle knits stitch 7, so L52 is four repeats and four stitches before that.
  expect lines.has("M,Motif doesn't fit,Front,91,Chart line 9 from st 3,,,,L52–R52,105")
}

test "a chart is written with its first line at the bottom" {
  expect chart(Motif { picture: ["o.", ".#"] }).lines()[1..] == ["Line 2   C A", "Line 1   A B"]
}
