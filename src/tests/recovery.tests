// Keeping unsaved work when the program is interrupted. test/run.stet does so while it's busy.
import server/scenarios { read_file, set_disk_fault, write_file }
import ../main { open, press, with_sample, leaves_full_screen }

test "unsaved work is kept apart after Ctrl-C, a signal or a hangup" with scenarios {
  with_sample(() => {
    for number in 1..=3 {
      process = open("new.txt")
      press(process, "nPot {number}.\r", "unsaved")
      if number == 1 {
        process.type_text("\x03")
      } else {
        process.signal(if number == 2 { :term } else { :hup })
      }

      expect process.wait_for_exit(10s) == [130, 143, 129][number - 1]
    }

    for number in 1..=3 {
      expect read_file("recovered-claims/{number}.txt") == "1. Pot {number}.\n"
    }

    expect read_file("new.txt") is none
  })
}

test "saved work is kept apart after Ctrl-C only if it has been overwritten" with scenarios {
  with_sample(() => {
    is_overwritten = each(true, false)
    process = open("new.txt")
    press(process, "nA pot.\rs", "Saved 1 claim.")
    if is_overwritten { write_file("new.txt", "1. A cup.\n") }
    process.type_text("\x03")
    expect process.wait_for_exit(5s) == 130
    expect read_file("recovered-claims/1.txt") == if is_overwritten { "1. A pot.\n" } else { none }
  })
}

test "a claim that's still being typed is kept when the terminal closes" with scenarios {
  with_sample(() => {
    process = open("new.txt")
    press(process, "nA teapot with a long", "with a long")
    process.signal(:hup)
    expect process.wait_for_exit(10s) == 129
    expect read_file("recovered-claims/1.txt") == "A teapot with a long\n"
  })
}

test "the draft and what's being typed are kept in a file each" with scenarios {
  with_sample(() => {
    process = open("new.txt")
    press(process, "nA pot.\r{each("n", "p", "i")}Copper", "Copper")
    process.type_text("\x03")
    expect process.wait_for_exit(5s) == 130
    expect read_file("recovered-claims/1.txt") == "1. A pot.\n"
    expect read_file("recovered-claims/2.txt") == "Copper\n"
  })
}

test "work that can't be kept is printed" with scenarios {
  with_sample(() => {
    process = open("new.txt")
    press(process, "nA teapot.\r", "unsaved")
    set_disk_fault(:full)
    process.type_text("\x03")
    expect process.wait_for_exit(5s) == 130
    expect process.terminal_output().cut_text(leaves_full_screen).1 is some(rest)
      and rest.contains("1. A teapot.")
  })
}

test "typed text that's printed can't send commands to the terminal" with scenarios {
  with_sample(() => {
    process = open("new.txt")
    press(process, "n\x1b[200~A pot\x1b[31m with a lid\x1b[201~", "with a lid")
    set_disk_fault(:full)
    process.type_text("\x03")
    expect process.wait_for_exit(5s) == 130
    expect process.terminal_output().cut_text(leaves_full_screen).1 is some(rest)
      and rest.contains("A pot [31m with a lid")
  })
}
