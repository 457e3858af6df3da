// Writing the chart with c, in the whole program. spreadsheet.tests has the layout of its text.
import server/scenarios { becomes_true, read_file, set_disk_fault, write_file }
import ../main { chart_name, open, press, shown_by, with_sample, wrote_chart }
import ./samples { sample }

const kettle_chart = "\u{feff}"
  + """
    Claim,P1 Acme QuickBoil,P2 Borealis KeepWarm,"E1 Open boiling pan, 1891","E2 Laboratory flask, 1892",Remarks
    1. An electric kettle comprising a vessel and a heater beneath the vessel.,yes,yes,yes,no,
    "2. The electric kettle of claim 1, further comprising a lid hinged to the vessel.",yes,yes,no,no,
    "3. The electric kettle of claim 2, wherein the lid carries a steam sensor that turns off the heater.",yes,no,no,no,
    "4. The electric kettle of claim 1, wherein the vessel has a vacuum wall.",no,yes,no,no,
    "5. The electric kettle of claim 1, further comprising a whistle set in the lid.",no,yes,no,no,
    6. A flask comprising a vessel with a vacuum wall.,no,yes,no,yes,
    "7. The flask of claim 6, further comprising a lid.",no,yes,no,no,

    """.replace("\n", "\r\n")

// The same, once the lid has been lifted from claim 2 into claim 1.
const lifted_chart = kettle_chart.replace(",yes,yes,yes,no,", ",yes,yes,no,no,")

const remarked_chart = kettle_chart.replace("no,yes,\r", "no,yes,See the 1892 flask\r")

test "c writes the chart, and q then quits without asking" with scenarios {
  with_sample(() => {
    process = open("kettle.txt")
    press(process, "c", wrote_chart)
    process.type_text("q")
    expect process.wait_for_exit(5s) == 0
    expect read_file(chart_name) == kettle_chart and read_file("kettle.txt") == sample.utf8_lossy()
  })
}

test "the chart has unsaved edits, which stay unsaved and can be undone" with scenarios {
  with_sample(() => {
    process = open("kettle.txt")
    press(process, "jl\rc", wrote_chart)
    expect read_file(chart_name) == lifted_chart and read_file("kettle.txt") == sample.utf8_lossy()
    if each(true, false) { return press(process, "q", "Your changes aren't saved.") }

    press(process, "u", "Undone.")
    press(process, "c", wrote_chart)
    process.type_text("q")
    expect process.wait_for_exit(5s) == 0 and read_file(chart_name) == kettle_chart
  })
}

test "if the chart can't be written, it says so and I carry on" with scenarios {
  with_sample(() => {
    process = open("kettle.txt")
    set_disk_fault(each(:full, :error))
    press(process, "c", "Chart not written:")
    set_disk_fault(:ok)
    expect read_file(chart_name) is none
    press(process, "jl\rc", wrote_chart)
    expect read_file(chart_name) == lifted_chart
  })
}

test "whatever fails as the chart is written, it's the old one or the new one" with scenarios {
  with_sample(() => {
    process = open("kettle.txt")
    press(process, "c", wrote_chart)
    press(process, "jl\r", "Lifted lid.")
    simulate(() => {
      process.type_text("c")
      _ = process.wait_for_exit(1m)
    })

    found = read_file(chart_name)
    expect found == lifted_chart
      or (found == kettle_chart and not shown_by(process).contains(wrote_chart))
    expect read_file("kettle.txt") == sample.utf8_lossy()
  })
}

test "c doesn't overwrite my remarks, in this run or a later one" with scenarios {
  with_sample(() => {
    process = open("kettle.txt")
    if each(true, false) { press(process, "c", wrote_chart) }
    write_file(chart_name, remarked_chart)
    press(process, "jl\rc", "claim-chart.csv may have your remarks.")
    expect read_file(chart_name) == remarked_chart
  })
}

test "c doesn't ask about a file that already has this chart" with scenarios {
  with_sample(() => {
    write_file(chart_name, kettle_chart)
    press(open("kettle.txt"), "c", wrote_chart)
    expect read_file(chart_name) == kettle_chart
  })
}

test "of two copies that write the chart at once, one has to ask" with scenarios {
  with_sample(() => {
    copies = [open("kettle.txt"), open("kettle.txt")]
    press(copies[1], "jl\r", "Lifted lid.")
    for process in copies { process.type_text("c") }
    expect becomes_true(
      5s,
      () => copies.count(process => shown_by(process).contains("overwrite it")) == 1,
    )

    charts = [kettle_chart, lifted_chart]
    loser = if shown_by(copies[0]).contains("overwrite it") { 0 } else { 1 }
    expect read_file(chart_name) == charts[1 - loser]
    press(copies[loser], "o", wrote_chart)
    expect read_file(chart_name) == charts[loser]
  })
}

test "the chart never takes the place of my claims, saved or not" with scenarios {
  with_sample(() => {
    process = open(each(chart_name, "./{chart_name}"))
    press(process, "nA pot.\rpUrn\r{each("", "s")}c", "claim-chart.csv is your file of claims.")
    press(process, "s", "Saved 1 claim.")
    expect read_file(chart_name) == "1. A pot.\n\nProduct: Urn\n"
  })
}
