#!/bin/sh
# Prints 10,000 claims through the built program. They're in families of ten, and each family's last
# claim also cites the next family's, so the families have to come out reversed.
set -eu

awk 'BEGIN {
  for (n = 1; n <= 10000; n++) {
    subject = n % 10 == 1 ? "A pot" : "The pot of claim " (n - 1)
    other = n % 10 == 0 && n < 10000 ? " and " (n + 10) : ""
    print n ". " subject other ", with part " n "."
  }
}' > claims.txt

"$PROGRAM" --print claims.txt > printed.txt
test "$(grep -c . printed.txt)" = 10000
test "$(head -n 1 printed.txt)" = "1. A pot, with part 9991."
test "$(tail -n 1 printed.txt)" = "10000. The pot of claim 9999 and 9990, with part 10."
