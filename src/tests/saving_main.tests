// Saving, with a disk that fails and with two copies at once.
import server/scenarios { becomes_true, power_loss, read_file, set_disk_fault, write_file }
import ../main { open, press, shown_by, with_sample }
import ./samples { sample, two_claims }

test "a new file is made at the first save, and survives a power cut" with scenarios {
  with_sample(() => {
    process = open("new.txt")
    press(process, "nA pot.\rawith a lid.\r", "unsaved")
    expect read_file("new.txt") is none
    press(process, "s", "Saved 2 claims.")
    power_loss()
    expect read_file("new.txt") == two_claims
  })
}

test "a save that fails leaves the file, and doesn't quit" with scenarios {
  with_sample(() => {
    process = open("kettle.txt")
    set_disk_fault(each(:full, :error))
    press(process, "Jqs", "Not saved:")
    set_disk_fault(:ok)
    expect process.exit_code() is none and read_file("kettle.txt") == sample.utf8_lossy()

    process.type_text("qs")
    expect process.wait_for_exit(5s) == 0
    expect read_file("kettle.txt") is some(text)
      and text.contains("5. The electric kettle of claim 4,")
  })
}

test "whatever fails during a save, the file is the old one or the new one" with scenarios {
  with_sample(() => {
    write_file("pot.txt", "1. A pot.\n")
    process = open("pot.txt")
    press(process, "awith a lid.\r", "unsaved")
    simulate(() => {
      process.type_text("qs")
      _ = process.wait_for_exit(1m)
    })

    saved = read_file("pot.txt")
    expect saved == two_claims or (saved == "1. A pot.\n" and process.exit_code() != 0)
  })
}

test "after a failed save, an undo doesn't pass for what's in the file" with scenarios {
  with_sample(() => {
    write_file("pot.txt", "1. A pot.\n")
    process = open("pot.txt")
    press(process, "awith a lid.\r", "unsaved")
    simulate(() => {
      process.type_text("s")
      _ = process.wait_for_exit(1m)
    })

    // It can only quit without asking if the claim that's undone isn't in the file.
    process.type_text("uq")
    expect process.wait_for_exit(5s) != 0 or read_file("pot.txt") == "1. A pot.\n"
  })
}

test "of two copies that save at once, one has to ask" with scenarios {
  with_sample(() => {
    copies = [open("new.txt"), open("new.txt")]
    for index, process in copies { press(process, "nPot {index}.\r", "unsaved") }
    for process in copies { process.type_text("s") }
    expect becomes_true(
      5s,
      () => copies.count(process => shown_by(process).contains("overwrite it")) == 1,
    )

    loser = if shown_by(copies[0]).contains("overwrite it") { 0 } else { 1 }
    expect read_file("new.txt") == "1. Pot {1 - loser}.\n"
    press(copies[loser], "o", "Saved 1 claim.")
    expect read_file("new.txt") == "1. Pot {loser}.\n"
  })
}

test "an edit that's undone leaves nothing to save, even with no file" with scenarios {
  with_sample(() => {
    process = open("new.txt")
    process.type_text("nA pot.\ruq")
    expect process.wait_for_exit(5s) == 0 and read_file("new.txt") is none
  })
}

test "a wording that's accepted as it was leaves nothing to save" with scenarios {
  with_sample(() => {
    process = open("kettle.txt")
    press(process, "\x1b[Be\r", "Nothing changed.")
    process.type_text("q")
    expect process.wait_for_exit(5s) == 0
  })
}
