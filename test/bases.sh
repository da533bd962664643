#!/bin/sh
# Follows README.md's yearly routine on the demo's survey, and then retires the first year.
set -eu

demo=$(dirname "$0")/../demo
python3 "$demo/floodplain.py" > 2025.asc
python3 "$demo/resurvey.py" 0 < 2025.asc > 2026.asc
python3 "$demo/resurvey.py" 200 < 2026.asc > 2027.asc

# The plain difference between the first two years, which have the same holes.
python3 - > difference.asc <<'END'
old, new = open("2025.asc").readlines(), open("2026.asc").readlines()
print(*old[:6], sep="", end="")
for before, after in zip(old[6:], new[6:]):
    pairs = zip(map(int, before.split()), map(int, after.split()))
    print(*(was if was == -9999 else now - was for was, now in pairs))
END

"$PROGRAM" pack 2025.asc 2025.tpu
"$PROGRAM" pack 2026.asc 2026.tpu --base 2025.tpu 2> report
"$PROGRAM" pack 2027.asc 2027.tpu --base 2025.tpu --base 2026.tpu
"$PROGRAM" unpack 2027.tpu - --base 2025.tpu --base 2026.tpu | cmp - 2027.asc
grep -q '^tiles      12, .* in flood order, 12 from the base$' report

"$PROGRAM" pack difference.asc difference.tpu
test "$(wc -c < 2026.tpu)" -le "$(wc -c < difference.tpu)"

"$PROGRAM" unpack 2026.tpu back.asc --base 2025.tpu
"$PROGRAM" pack back.asc alone.tpu
"$PROGRAM" check 2027.tpu --base alone.tpu
mv alone.tpu 2026.tpu
rm 2025.tpu
"$PROGRAM" unpack 2027.tpu - --base 2026.tpu | cmp - 2027.asc

# A base may come by a link or a pipe. One that's ignored isn't opened, so nothing waits for it.
mkdir elsewhere
ln -s ../2026.tpu elsewhere/link
ln -s loop loop
mkfifo unused
"$PROGRAM" check 2027.tpu --base unused --base loop --base elsewhere/link
cat 2026.tpu | "$PROGRAM" check 2027.tpu --base /dev/fd/3 3<&0
