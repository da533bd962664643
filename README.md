# Terrain Packed Uphill

`uphill` packs grids of heights in whole millimeters, without loss. It visits cells in the order that rising water would, and predicts each from the slope that it has already seen. Flat water and unsurveyed holes cost almost nothing. Each tile of 256 x 256 cells is also packed in plain row order, and the smaller result is kept.

## Try it

    stet build -o tmp/uphill
    cd tmp
    python3 ../demo/floodplain.py > survey.asc    # a made-up survey, 2.9 MB
    ./uphill pack survey.asc survey.tpu
    ./uphill check survey.tpu
    ./uphill unpack survey.tpu restored.asc
    cmp survey.asc restored.asc

`pack` reports on standard error:

    cells      800 x 600, 11,440 missing
    tiles      12, 12 in flood order
    row order  366,521 bytes, 6.11 bits a cell
    packed     332,705 bytes, 5.55 bits a cell
    saved      33,816 bytes, 9.2%

A grid is an ESRI ASCII grid, or raw little-endian signed 32-bit numbers, for which you give the size. It unpacks to the kind that it was. Any file can be `-`, for a pipe.

    head -c 24000 /dev/zero | ./uphill pack - flat.tpu --columns 100 --rows 60 --no-data -9999

`check` unpacks every tile and tests it, but writes nothing. Run it before you delete an original. The exit code is 1 for a bad grid or a damaged archive, and 2 for a wrong command line or a file that can't be read or written.

## Memory and speed

Only one tile is in memory. The 256 rows that it belongs to wait in a scratch file in `$TMPDIR`, which takes 1 KB for each column. If your /tmp is held in memory, point `TMPDIR` at a disk.

On one core, a grid of 1,001,472 x 512 cells took 57 s to pack and 49 s to unpack, in under 6 MB of memory.

## How it works

| Step | In src/ |
|-|-|
| A tile's holes are coded first, as a mask | holes.stet |
| Water wells up at the lowest cell, and always spreads from the lowest one known | flood.stet, frontier.stet |
| A cell beside flat water takes one adaptive bit | water.stet |
| Any other is predicted from up to 12 known neighbors | slope.stet, kriging.stet |
| The error is range-coded, at a scale set by the errors around it | residuals.stet, range_coder.stet |
| The smaller order goes in the archive, with a checksum of its cells | tile_codec.stet, archive.stet |

Packing and unpacking run the same code, with an encoder or a decoder passed in.

Row order differs in its order and in its predictor, which is the usual left + above - above left. On made-up terrain, flood order saved from 0 to 9%. Most of that comes from the wider predictor and not from the order itself (see NOTES.md). No real survey has been tried.

## How sure it is

**Proved**
- Of a tile's two streams, the flood one is chosen exactly when it's strictly smaller, so the chosen one is never larger than row order's. Writing that choice to the archive, and adding up the report, are only tested.
- Any height can be recovered from its guess and the number that stands for their difference, even where the difference overflows.
- However the odds adapt, each of the range coder's 16 symbols keeps a share of the range, and looking up a slot finds the symbol that owns it.

**Checked on every unpack**
- A tile's cells have to match a CRC-32 of the original cells before they're written. The checksums are chained, so a tile that's missing or out of place is caught too.

**Only tested**
- That every height and hole is restored: on generated tiles in both orders, and on whole files through the built program.
- That the flood expands from the lowest cell, and breaks ties alike when packing and unpacking. It's compared with a plain version, with the unvisited heights both present and hidden.
- That an archive with a flipped bit, or cut short, never gives wrong heights or a crash.
- That a failure, a signal or a power cut leaves the old output or the whole new one.

Memory was measured by hand.
