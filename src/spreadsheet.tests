import ./cleaning
import ./draft { Example }

fn written(text: Str) -> Text { write(claim_file.read(text).contents) }

fn file_of(rows: [Str]) -> Text { "\u{feff}" + rows.join("\r\n") + "\r\n" }

test "quotes are doubled, and a mark is left out" {
  expect written("1. A 5 µm \"dry\" filter for any \\claim below.\nProduct: The \"Mini\"")
    == file_of([
      `Claim,"P1 The ""Mini""",Remarks`,
      `"1. A 5 µm ""dry"" filter for any claim below.",yes,`,
    ])
}

test "claims have their new numbers, and examples keep their order" {
  text = """
    1. A pot.
       introduces: pot
    4. The pot of claim 1, with a lid.
       introduces: lid
    6. The pot of claim 1, with a spout.
       introduces: spout
    9. The pot of claim 4 or 6, with a knob.
       introduces: knob
    Earlier invention: Urn
       has: pot; knob
    Product: Teapot
       has: pot; spout; knob
    """
  expect written(text) == file_of([
    "Claim,E1 Urn,P1 Teapot,Remarks",
    "1. A pot.,yes,yes,",
    `"2. The pot of claim 1, with a lid.",no,no,`,
    `"3. The pot of claim 1, with a spout.",no,yes,`,
    `"4. The pot of claim 2 or 3, with a knob.",no,yes,`,
  ])
}

test "a name isn't marked, and a backslash that's no mark stays" {
  expect written("1. A pot; marked a\\b or C:\\\\temp.\nProduct: =A1; \\Mini")
    == file_of([`Claim,P1 =A1; \Mini,Remarks`, `1. A pot; marked a\b or C:\temp.,yes,`])
}

test "a cell is quoted only for a comma or a double quote" (typed: Text) {
  name = cleaning.tidy("Urn {typed}")
  cell = if name.has(',') or name.has('"') {
    `"P1 ` + name.replace(`"`, `""`) + `"`
  } else {
    "P1 {name}"
  }

  expect write(Draft { examples: [Example { kind: :product, name }] })
    == file_of(["Claim,{cell},Remarks"])
}
