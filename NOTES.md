# Notes

## Rules that must always hold
1. Every height and every missing cell is restored exactly, alone or from bases, however far they are from the base's. A hole never comes back as a height, nor a height as a hole.
2. The flood always expands from the lowest cell known so far, and cells of equal height are visited in the same order when packing and unpacking.
3. A tile uses flood order only when that comes out smaller than row order, and the savings reported are real.
4. A damaged archive is refused, and so is a base that's wrong, missing or damaged. Neither ever gives wrong heights, even to a pipe.
5. A run that fails leaves the user's files as they were. The one exception is an error that the disk reports just after the output is put in place, which leaves the whole new file.
6. Without `--force`, no run replaces a file that had anything in it when the run began.
7. However large the grid is, only one tile of it is in memory, and one from each base.
8. Every archive that's been written so far unpacks as it did, and can serve as a base.
9. With `unpack --no-data`, every missing cell comes out as that number, and a text grid's header agrees.

## Other rules
These are the ones that neither SPEC.md nor README.md gives.

### Grids
- A height is a signed 32-bit number, which is about 2,147 km either way. One that doesn't fit, or has a fraction, is refused, but `41400.0` is accepted. The message for a refused cell has its row and column.
- A grid has from 1 to 2,147,483,647 columns, and likewise rows. A file with too few or too many cells is refused.
- A text grid's header has to be under 64 KiB to be packed.
- In a header, only a line feed ends a line, and words are parted by spaces, tabs, carriage returns and form feeds. A misplaced `NODATA_value` is reported before any other fault, even if another line has the key properly, or its own line has no line feed.
- A marker that's a number is digits, then perhaps a point with or without digits, then perhaps `e` and digits. Any marker and its exponent may each have a sign, and letters may be in either case. The message for any other `NODATA_value` says what's allowed.

### `unpack --no-data`
- The header gets the value as a plain whole number, even if that takes it past 64 KiB.
- Of several heights that equal the number, the message names the first in the first tile that has one.
- The warning about `no number for holes` goes by the archive that's unpacked, and not by its bases. It comes after the output, and not from a run that fails.

### Archives and bases
- The flood spreads to all eight touching cells. It doesn't cross holes, and starts again at the first cell in row order that they cut off.
- In a tile that uses the base, the cells that are holes in the base come after the others, and are flooded by their height.
- A damaged archive is refused whole, and its good tiles aren't salvaged. Damage that changes no cell, as in a stream's last few bits, isn't noticed.
- A base that isn't needed is never opened, so it may be damaged or not exist. One that's needed and named, but can't be opened, is exit code 2 like any other file.
- A base that has the wrong cells and is damaged too is called damaged.
- A base is read once, from start to end, so it may be a named pipe.

### Files
- After `cat FILE |`, the program can't tell where its input came from, so only the lack of `--force` keeps an output from replacing FILE.
- A standard stream needs no `--force`, even if it leads to a file. It's known by its name: `-`, /dev/stdout, /dev/stderr, 1 or 2 in /dev/fd or /proc/self/fd, or a link straight to one of those. Another descriptor, such as /dev/fd/5, is refused if its file isn't empty, even with `--force`.
- A kill or a power cut can leave an unfinished output beside the old one, under a hidden name that ends in `.saving~`. It's safe to delete.
- A file that changes during a run is reported as changed, even if that also made it seem a bad grid, a damaged archive or a wrong base. But an archive or a base that passes every check is accepted, even if it has changed, and a grid that's only renamed or deleted is packed as it was.
- If `pack` refuses a grid, what it has sent to a pipe is an archive that's cut short, which `check` and `unpack` refuse.
