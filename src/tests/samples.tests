// The lists of claims that the tests of several subjects share.

pub const sample: [u8] = embed "../../examples/kettle.txt"

pub const two_claims = "1. A pot.\n\n2. The pot of claim 1, with a lid.\n"

pub const lid_and_spout = """
  1. A pot.
  2. The pot of claim 1, with a lid.
  3. The pot of claim 1, with a spout.

  """

pub const lid_or_spout = lid_and_spout + "4. The pot of claim 2 or 3, with a handle.\n"

pub const cord_and_cup = """
  1. A pot.
  2. The pot of claim 1, with a lid.
  3. The pot of claims 1 and 2, with a cord.
  4. A cup.
  """

pub const pots = """
    1. A pot.
       introduces: vessel
    2. The pot of claim 1, with a lid.
       introduces: lid
    3. The pot of claim 1, with a spout.
       introduces: spout
    4. The pot of claim 2 or 3, with a handle.
       introduces: handle
    5. The pot of any preceding claim, with a knob on the lid.
       introduces: knob
       mentions: lid

    Product: Pourer
       has: vessel; spout; handle

    Product: Plain
       has: vessel; handle

    Product: Lidded
       has: vessel; lid; knob
    """
