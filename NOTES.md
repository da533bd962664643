# Notes

## Open questions
- **What is "plain row order"?** It's taken to be the usual way to code a height grid: row by row, predicting left + above - above left. It gets the same range coder, and the same treatment of water and holes, as flood order does.
- **Which files does the firm keep?** The spec doesn't say. The command reads ESRI ASCII grids and raw 32-bit grids, which GIS tools can export.

## Rules that must always hold
1. Every height and every missing cell is restored exactly.
2. The flood always expands from the lowest cell known so far, and cells of equal height are visited in the same order when packing and unpacking.
3. A tile uses flood order only when that comes out smaller than row order, and the savings reported are real.
4. A damaged archive is refused, and never unpacked to wrong heights.
5. A run that fails leaves my files as they were.
6. However large the grid is, only one tile of it is in memory.
