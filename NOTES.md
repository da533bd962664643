# Notes

## Open questions
- **What is "plain row order"?** It's taken to be the usual way to code a height grid: row by row, predicting left + above - above left. It gets the same range coder, and the same treatment of water and holes, as flood order does. The savings against it are mostly due to flood order's wider predictor. In a prototype, row order with that same predictor came within about 1% of flood order, either way, on five of six made-up terrains. On the demo's survey, a simple form of it cut the savings from 9.2% to 1.7%. If the savings should measure the order alone, row order needs that predictor, and they'll be near zero.
- **Which files does the firm keep?** The spec doesn't say. The command reads ESRI ASCII grids and raw 32-bit grids, which GIS tools can export. But an export from a floating-point layer often has a `NODATA_value` of `-3.4028235e+38` or `nan`, and that's refused, even if every height is whole.
- **Should a text grid have to end with a line break?** It doesn't now, since some tools leave it out. So a file that's cut off inside its very last number is accepted, and 45420 can be packed as 454. Requiring one would catch that, and refuse those tools' files.
- **Is the firm's /tmp held in memory?** If so, the scratch file takes 1 KB of memory for each column, unless `TMPDIR` is set. It could go beside the output instead, when that's a file.
- **Should one year's survey predict the next?** The spec mentions yearly surveys, but says that each grid is coded. Each archive stands alone.

## Rules that must always hold
1. Every height and every missing cell is restored exactly.
2. The flood always expands from the lowest cell known so far, and cells of equal height are visited in the same order when packing and unpacking.
3. A tile uses flood order only when that comes out smaller than row order, and the savings reported are real.
4. A damaged archive is refused, and never unpacked to wrong heights.
5. A run that fails leaves my files as they were.
6. However large the grid is, only one tile of it is in memory.

## Other rules
- A height is a signed 32-bit number, which is about 2,147 km either way. One that doesn't fit, or has a fraction, is refused and never rounded. `41400.0` is accepted.
- A grid has from 1 to 2,147,483,647 columns, and likewise rows. A file with too few or too many cells is refused.
- A cell is missing if it equals the header's `NODATA_value`, or `--no-data`. Without one, every cell is a height, and is still restored exactly.
- A text grid's header is restored byte for byte, and has to be under 64 KiB. Its cells come back as plain whole numbers with one space between them, a row to a line, and with the header's line ending.
- The flood spreads to all eight touching cells. Of equal cells, it spreads first from the one that it reached first. It doesn't cross holes, and starts again at the first cell in row order that they cut off.
- If both orders come to the same size, the tile uses row order.
- An output replaces an existing file, but only once it's complete, and never the input, even if either comes by a link or a redirection. Two slips are out of its sight: `> FILE` empties the file before the command starts, and after `cat FILE |` it can't tell where the input came from.
- A kill or a power cut can leave an unfinished output beside the old one, under a hidden name that ends in `.saving~`. It's safe to delete.
- A grid that's written to while it's being packed is refused, with exit code 2. That's judged by its size and time, so it misses a change that keeps both. One that's renamed or deleted meanwhile is packed as it was.
- A pipe gets output as it's made. If `pack` refuses a grid, what it has sent is an archive that's cut short, which `check` and `unpack` refuse. If `unpack` fails, the rows that it has sent are right, but may not be all of them.
- A damaged archive is refused whole. Its good tiles aren't salvaged. Damage that changes no cell, as in a stream's last few bits, isn't noticed.
