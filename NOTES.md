# Notes

## Open questions
None.

## Rules that must always hold
1. Every height and every missing cell is restored exactly. A hole never comes back as a height, nor a height as a hole.
2. The flood always expands from the lowest cell known so far, and cells of equal height are visited in the same order when packing and unpacking.
3. A tile uses flood order only when that comes out smaller than row order, and the savings reported are real.
4. A damaged archive is refused, and never unpacked to wrong heights.
5. A run that fails leaves my files as they were. The one exception is an error that the disk reports just after the output is put in place, which leaves the whole new file.
6. However large the grid is, only one tile of it is in memory, and one from each base.
7. Every archive that's been written so far unpacks as it did, and can serve as a base.
8. A wrong, missing or damaged base is refused, and never gives wrong heights.
9. With its bases, an archive restores every height and every missing cell exactly, however far they are from the base's.
10. With `unpack --no-data`, every missing cell comes out as that number, and a text grid's header agrees.
11. Without `--force`, no run replaces a file that had anything in it when the run began.

## Other rules
- Plain row order predicts left + above - above left. It gets the same range coder, and the same treatment of water and holes, as flood order does.
- A height is a signed 32-bit number, which is about 2,147 km either way. One that doesn't fit, or has a fraction, is refused and never rounded. `41400.0` is accepted.
- A grid has from 1 to 2,147,483,647 columns, and likewise rows. A file with too few or too many cells is refused.
- A cell is missing if it equals the header's `NODATA_value`, or `pack`'s `--no-data`. Without one, every cell is a height, and is still restored exactly.
- A `NODATA_value` that isn't written as a height may be a marker, of at most 64 characters: any other decimal number, `nan` or `inf`. A number is digits, then perhaps a point with or without digits, then perhaps `e` and digits. A marker and its exponent may each have a sign, and letters may be in either case. Any other value is refused with exit code 1, and the message says what's allowed.
- In a grid with a marker, a cell is missing when it's spelled as the marker is, ignoring letter case. For `nan` alone, the sign is ignored too. It's also missing when it's written as a height and equals the marker's value exactly, even if that's 0 or -2147483648. Every other cell has to be a height other than -2147483648, or the grid is refused with that cell's row and column, and exit code 1.
- A release from before markers refuses an archive that has one. A grid without one gives the same archive as it did then.
- A header with `NODATA_value` as a later word of a line is refused for that before anything else, even if another line has the key properly. Only a line feed ends a line, and words are parted by spaces, tabs, carriage returns and form feeds.
- A text grid need not end with a line break, and gets no warning if it doesn't.
- A text grid's header has to be under 64 KiB to be packed. Without `unpack --no-data`, it's restored byte for byte. Its cells come back as plain whole numbers with one space between them, a row to a line, and with the header's line ending. If it has a marker, its missing cells come back spelled exactly as in the header.
- `unpack --no-data` takes a whole number that fits in 32 bits, and anything else is exit code 2. In a text grid's header, only the value on the `NODATA_value` line changes, to a plain whole number, even if that takes the header past 64 KiB. A text grid without that line comes out unchanged, whatever its heights.
- The warning about `no number for holes` goes by the archive that's unpacked, and not by its bases. It comes after the output, and not from a run that fails.
- If a raw grid, or a text grid with a `NODATA_value` line, has a height that equals `unpack`'s `--no-data`, `unpack` refuses with exit code 1, even if no cell is missing. The message has the row and column of the first such height in the first tile that has one. A pipe may have had the header and some earlier rows by then.
- The flood spreads to all eight touching cells. Of equal cells, it spreads first from the one that it reached first. It doesn't cross holes, and starts again at the first cell in row order that they cut off.
- If both orders come to the same size, the tile uses row order. If it's the same size with the base as alone, it's packed alone.
- In a tile that uses the base, cells that the base has too are flooded by their change in height. Those that are holes in the base come after them, and are flooded by their height.
- An output replaces a file only once it's complete. Even with `--force`, it never replaces the input or a base, whether either comes by a name, a link or a redirection. But after `cat FILE |` it can't tell where the input came from, so there only the lack of `--force` protects FILE.
- A standard stream needs no `--force`, even if it leads to a file. It's known by its name: `-`, /dev/stdout, /dev/stderr, 1 or 2 in /dev/fd or /proc/self/fd, or a link straight to one of those. Another descriptor, such as /dev/fd/5, is refused if its file isn't empty, even with `--force`.
- A kill or a power cut can leave an unfinished output beside the old one, under a hidden name that ends in `.saving~`. It's safe to delete.
- A grid that's written to while it's being packed is refused, with exit code 2 and a message that names the file and says that it changed, even if the change also made it a bad grid. That's judged by its size and time, so it misses a change that keeps both. One that's renamed or deleted meanwhile is packed as it was.
- An archive or a base that can't be read through, or seems damaged or wrong, is said to have changed if its size or time has since it was opened. That's exit code 2. One that passes every check is accepted, even if it has changed.
- A pipe gets output as it's made. If `pack` refuses a grid, what it has sent is an archive that's cut short, which `check` and `unpack` refuse. If `unpack` fails, the cells that it has sent are right, but may not be all of them, and a named pipe may have part of a row.
- A damaged archive is refused whole. Its good tiles aren't salvaged. Damage that changes no cell, as in a stream's last few bits, isn't noticed.
- An archive that's packed with a base needs it even if no tile uses it, and every cell of the base is compared.
- A base that isn't needed is never opened, so it may be damaged or not exist. One that's needed and named, but can't be opened, is exit code 2 like any other file. Exit code 1 for a missing base means that too few were named.
- Bases are tested as they're read, so a pipe may get some rows before one is refused. Those rows are right. If a base has the wrong cells and is damaged too, it's called damaged.
- A base is read once, from start to end, so it may be a named pipe.
