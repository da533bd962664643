#!/bin/sh
# Follows README.md's yearly routine on the demo's survey, and then retires the first year.
set -eu

python3 "$(dirname "$0")/../demo/floodplain.py" > 2025.asc

# Measures a fifth of a survey's rows anew. Takes the first of them, and prints the new survey, or
# with `difference` its plain difference from the old.
resurvey() {
  python3 -c '
import random, sys
rng, lines = random.Random(1), sys.stdin.readlines()
print(*lines[:6], sep="", end="")
for y, line in enumerate(lines[6:]):
    old = list(map(int, line.split()))
    is_new = 0 <= y - int(sys.argv[1]) < 120
    changes = [rng.randint(-15, 15) if is_new else 0 for _ in old]
    kept = "difference" not in sys.argv
    print(*(cell if cell == -9999 else cell * kept + change for cell, change in zip(old, changes)))
' "$@"
}

resurvey 0 < 2025.asc > 2026.asc
resurvey 0 difference < 2025.asc > difference.asc
resurvey 200 < 2026.asc > 2027.asc

"$PROGRAM" pack 2025.asc 2025.tpu
"$PROGRAM" pack 2026.asc 2026.tpu --base 2025.tpu 2> report
"$PROGRAM" pack 2027.asc 2027.tpu --base 2025.tpu --base 2026.tpu
"$PROGRAM" unpack 2027.tpu - --base 2025.tpu --base 2026.tpu | cmp - 2027.asc
grep -q '^tiles      12, .* in flood order, 12 from the base$' report

"$PROGRAM" pack difference.asc difference.tpu
test "$(wc -c < 2026.tpu)" -le "$(wc -c < difference.tpu)"

"$PROGRAM" unpack 2026.tpu back.asc --base 2025.tpu
"$PROGRAM" pack back.asc alone.tpu
"$PROGRAM" check 2027.tpu --base alone.tpu
mv alone.tpu 2026.tpu
rm 2025.tpu
"$PROGRAM" unpack 2027.tpu - --base 2026.tpu | cmp - 2027.asc

# A base may come by a link or a pipe. One that's ignored isn't opened, so nothing waits for it.
mkdir elsewhere
ln -s ../2026.tpu elsewhere/link
ln -s loop loop
mkfifo unused
"$PROGRAM" check 2027.tpu --base unused --base loop --base elsewhere/link
cat 2026.tpu | "$PROGRAM" check 2027.tpu --base /dev/fd/3 3<&0
