// Follows the example in README.md, step by step.
import server/scenarios { read_file, write_file }
import ../main { open, press, printed, shown_by, with_sample }

const pasted = """
  1. A kettle comprising a vessel and a heater.
  2. The kettle of claim 1, with a whistle in the lid.
  3. The kettle of claim 1, with a lid.

  """

const chart = """
  │ ● covers a product  ▲ matches an earlier invention                    P1  E1 │
  │   1. A kettle comprising a vessel and a heater.                       ●   ▲+ │
  │ ! ├ 2. The kettle of claim 1, with a whistle in the lid.              ·   ·  │
  │   └ 3. The kettle of claim 1, with a lid.                             ●   ·  │
  """

const saved = """
  1. A kettle comprising a vessel and a heater.
     introduces: vessel; heater

  2. The kettle of claim 1, with a lid.
     introduces: lid

  3. The kettle of claim 2, with a whistle in the lid.
     introduces: whistle
     mentions: lid

  Product: Acme
     has: vessel; heater; lid

  Earlier invention: Open pan
     has: vessel; heater

  """

test "a pasted list is tagged, charted, mended and printed as README.md shows" with scenarios {
  with_sample(() => {
    write_file("claims.txt", pasted)
    process = open("claims.txt")
    press(process, "ivessel; heater\r\r", "Introduces: vessel; heater")
    press(process, "\x1b[Binwhistle\r\r", "Introduces: whistle")
    press(process, "mnlid\r\r", "! Not introduced: lid")
    press(process, "\x1b[Binlid\r\r", "Introduces: lid")
    press(process, "pAcme\rfnvessel; heater; lid\r\r", "Claim 3 covers it.")
    press(process, "POpen pan\rfnvessel; heater\r\r", chart)
    press(process, "\x1b[Av\x1b[B\r", "Claim 2 is now 3, under claim 2.")
    expect not shown_by(process).contains("flagged")

    process.type_text("sq")
    expect process.wait_for_exit(5s) == 0 and read_file("claims.txt") == saved
    expect printed(saved) == [
      "1. A kettle comprising a vessel and a heater.",
      "2. The kettle of claim 1, with a lid.",
      "3. The kettle of claim 2, with a whistle in the lid.",
    ]
  })
}
