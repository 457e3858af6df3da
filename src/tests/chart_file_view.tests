// Writing the chart with c, as the screen shows it.
import csv
import system { FakeDisk }
import ../main { chart_name }
import ../view { Screen, end, escape, right }
import ./samples { pots, sample }

with Fs, Disk, FileInfo, FileControl = FakeDisk.new()

fn chart_rows() -> List<List<Text>> { csv.rows(Fs.files[chart_name].utf8_lossy(), ',') }

test "c writes nothing with no claims or no examples, and says why" {
  (text, reason) = each(
    ("1. A pot.", "There are no examples yet."),
    ("Product: Urn", "There are no claims yet."),
    ("", "There are no claims yet."),
  )

  var screen = Screen.of(text)
  screen.expect_refused("c", reason)
  expect not Fs.files.has(chart_name)
}

test "c is just a letter while I'm typing" {
  var screen = Screen.of(sample)
  expect screen.press("nA c\r").contains("8. A c ") and not Fs.files.has(chart_name)
}

test "writing the chart leaves redo, the cursor and the marks of the last edit" {
  var screen = Screen.of(sample)
  marked = screen.chart_after("jl\r")
  expect screen.chart_after("c") == marked and screen.state.selected == 1
  expect screen.press("ucU").contains("Redone.")
}

test "after any edits, each yes and no is the mark on the screen" (choices: List<u8>) {
  var screen = Screen.of(pots + "\nEarlier invention: Urn\nhas: vessel; lid; handle", (120, 60))
  keys = ["j", "k", "J", "K", "<", ">", "l\r", "u", "i \r", "mj \r", "fjj \r", right, "c"]
  for choice in choices.first_items(20) { _ = screen.press(keys[choice % keys.size] + escape) }

  shown = screen.chart_after("c").map(row => {
    row.words().list()[1..].map(mark => if mark.starts_with("·") { "no" } else { "yes" }).join(",")
  })

  expect shown.size == 5 and chart_rows()[1..].map(row => row[1..5].join(",")) == shown
}

test "the chart is written whole, though most of it is out of view" {
  words = "A pot with {"a very ".repeat(30)}long spout."
  claims = List.filled_by(500, at => "{at + 1}. {words}\nintroduces: part {at % 41}\n")
  examples = List.filled_by(40, index => "Product: Urn {index}\nhas: part {index}\n")
  var screen = Screen.of((claims + examples).join(""))
  _ = screen.press(each("c", end + right.repeat(40) + "c"))

  rows = chart_rows()
  expect rows.size == 501 and rows.all(row => row.size == 42)
  expect rows[0][1..41] == List.filled_by(40, index => "P{index + 1} Urn {index}")
  for at, row in rows[1..] {
    expect row[0] == "{at + 1}. {words}" and row[41] == ""
    for index in 0..40 {
      expect row[index + 1] == if index == at % 41 { "yes" } else { "no" }
    }
  }
}

test "only o overwrites my remarks, and it does so just once" {
  var screen = Screen.of(sample)
  remarks = each("my remarks", "")
  Fs.files[chart_name] = copy remarks.bytes
  expect screen.press("ccs\r").contains("o overwrite it")
  _ = screen.press(escape)
  expect screen.press("o").contains("? keys") and Fs.files[chart_name] == remarks

  expect screen.press("co").contains("Wrote the chart") and chart_rows().size == 8
  expect screen.press("dc").contains("Wrote the chart") and chart_rows().size == 3

  Fs.files[chart_name] = copy remarks.bytes
  expect screen.press("uc").contains("o overwrite it") and Fs.files[chart_name] == remarks
  expect Fs.files["claims.txt"] == sample
}

test "an overwrite that fails leaves my remarks, and c asks again" {
  var screen = Screen.of(sample)
  Fs.files[chart_name] = copy "my remarks".bytes
  _ = screen.press("c")
  Fs.denied = [chart_name]
  expect screen.press("o").contains("Chart not written:") and screen.state.mode is :browsing
  Fs.denied = []
  expect screen.press("c").contains("o overwrite it") and Fs.files[chart_name] == "my remarks"
}
