# Terrain Packed Uphill

`uphill` is a command for people who survey the same ground every year and keep every survey, as a river restoration firm does with its floodplains. It packs a grid of heights in whole millimeters into a small archive, and later restores every height and every missing cell exactly.

Flat water and unsurveyed holes cost almost nothing. A survey can be packed against last year's, and then ground that hasn't changed costs almost nothing too. The name comes from the method, which visits cells in the order that rising water would.

It's proved that any tile of 256 x 256 cells is restored exactly. That a whole file is restored is only tested. [How sure it is](#how-sure-it-is) has the details.

## The yearly routine

Build the program at the top of this project, and go to its folder:

    stet build -o tmp/uphill
    cd tmp

The examples on this page run there, one after another. They use three years of a made-up survey, of 2.9 MB each, and making those needs Python 3. Each year, a fifth of the rows are measured anew.

```sh
python3 ../demo/floodplain.py > 2025.asc
python3 ../demo/resurvey.py 0 < 2025.asc > 2026.asc
python3 ../demo/resurvey.py 200 < 2026.asc > 2027.asc
```

Pack the first year by itself. The report goes to standard error.

```sh
./uphill pack 2025.asc 2025.tpu
```
```text
cells      800 x 600, 11,440 missing
tiles      12, 12 in flood order
row order  366,521 bytes, 6.11 bits a cell
packed     332,705 bytes, 5.55 bits a cell
saved      33,816 bytes, 9.2%
```

An earlier archive of the same ground can serve as a *base*. Pack each later year with all the years that it rests on, oldest first:

```sh
./uphill pack 2026.asc 2026.tpu --base 2025.tpu
./uphill pack 2027.asc 2027.tpu --base 2025.tpu --base 2026.tpu
```
```text
cells      800 x 600, 11,440 missing
tiles      12, 4 in flood order, 12 from the base
row order  369,239 bytes, 6.15 bits a cell
packed     62,275 bytes, 1.04 bits a cell
saved      306,964 bytes, 83.1%
alone      335,281 bytes, 5.59 bits a cell
cells      800 x 600, 11,440 missing
tiles      12, 8 in flood order, 12 from the base
row order  381,723 bytes, 6.36 bits a cell
packed     64,859 bytes, 1.08 bits a cell
saved      316,864 bytes, 83.0%
alone      347,205 bytes, 5.79 bits a cell
```

In each report, `packed` is the archive's size. `row order` is the size that it would have with every tile alone in plain row order, and `saved` is the difference. `alone` is the size of the archive that `pack` would write without a base.

To check a year or to get it back, give the same bases:

```sh
./uphill check 2027.tpu --base 2025.tpu --base 2026.tpu
./uphill unpack 2027.tpu restored.asc --base 2025.tpu --base 2026.tpu
cmp 2027.asc restored.asc
```
```text
ok: 800 x 600 cells
```

`check` unpacks every tile and tests it, but writes nothing. It shows that the archive is intact, and doesn't look at the original, so unpack and compare as above before you delete one.

**Losing or overwriting a base loses every year that rests on it.** Without 2025.tpu, neither 2026 nor 2027 can be unpacked. An output never replaces a file that's given with `--base`, but `uphill` can't tell that any other archive is a base. So take care with `--force`, keep them together, and back them up together.

### Retiring old years

A base is known by its heights and holes alone, so it may be renamed or packed again. To do without 2025, pack 2026 by itself, and check that the later years accept it before you remove anything:

```sh
./uphill unpack 2026.tpu alone.asc --base 2025.tpu &&
  ./uphill pack alone.asc alone.tpu &&
  ./uphill check 2027.tpu --base alone.tpu &&
  mv alone.tpu 2026.tpu
```
```text
cells      800 x 600, 11,440 missing
tiles      12, 12 in flood order
row order  369,193 bytes, 6.15 bits a cell
packed     335,281 bytes, 5.59 bits a cell
saved      33,912 bytes, 9.2%
ok: 800 x 600 cells
```

Now 2026 and 2027 no longer need 2025.tpu. For a raw grid, give `pack` the same `--columns`, `--rows` and `--no-data` as the first time. Do this before a chain outgrows 50 bases, or sooner for speed, since each run unpacks every base that it needs.

### More about bases

The last `--base` is the base. If that needs a base, it's the one before, and so on. There can be 50, and any that aren't needed are ignored. A base has to have the grid's columns and rows, and cells are matched by row and column, so the surveys should start at the same corner. Either grid may be text or raw, they may mark holes differently, and holes may come and go.

A tile uses the base only if that's smaller. If none does, the archive is 38 bytes and the base's name larger than `alone`, and still needs its base.

Water that covers the base's dry ground isn't cheap, since its change in height is as rough as that ground was. It can cost as much as without a base.

If a base isn't given, the message has the name that it had at packing. One with any other height or hole is refused as a `wrong base`, and a damaged one as `damaged`.

## Grids

A grid is an ESRI ASCII grid, or raw little-endian signed 32-bit numbers, for which you give the size. It unpacks to the kind that it was. A cell is missing if it equals a text grid's `NODATA_value`, or the `--no-data` that you give `pack` for a raw one. Without either, every cell is a height.

Any file but a base can be `-`, for a pipe:

```sh
head -c 24000 /dev/zero | ./uphill pack - flat.tpu --columns 100 --rows 60 --no-data -9999
```
```text
cells      100 x 60, 0 missing
tiles      1, 0 in flood order
row order  39 bytes, 0.05 bits a cell
packed     39 bytes, 0.05 bits a cell
saved      0 bytes, 0.0%
```

A text grid's header is restored byte for byte. Its cells come back as plain whole numbers with one space between them, a row to a line, and with the header's line ending. So `cmp` finds a difference if the original was written in any other way.

`NODATA_value` needs its own line. `pack` refuses a header that has it after another word, or after a lone carriage return that follows one.

A text grid need not end with a line break, so **a file that's cut off inside its very last number can't be told from a whole one,** and there's no warning. 45420 would be packed as 454, and a hole written as `-3.4e+38` could be packed as the height -3.

### Floating-point exports

A text grid's `NODATA_value` can be a whole number that fits in 32 bits, or else a *marker* of up to 64 characters: any other decimal number, such as `-3.4028234663852886e+38`, or `nan` or `inf`. In a grid with a marker:

- A cell is missing if it's spelled as the marker is, in either case. For `nan` alone, the sign is ignored too. It comes back spelled as in the header, unless you give `unpack` a `--no-data`.
- A cell that's written as a height is missing too if it equals the marker's value exactly, and comes back as the other holes do. So `-9999` and `-9999.0` are holes under `-9.999e+03`, but heights under `-9.9990001e+03`.
- Every other cell has to be a height in whole millimeters. So any other spelling is refused, such as `-9.999e3` under `-9.999e+03`.
- **The height -2147483648 is refused,** since other tools use it for holes. If it's the marker's value, it's a hole. Other grids may have it.

### One number for holes

A grid unpacks with its holes marked as they came. If your tool expects a certain number for them, give it to `unpack`:

```sh
./uphill unpack 2027.tpu model.asc --base 2026.tpu --no-data -32768
grep NODATA_value model.asc
```
```text
NODATA_value -32768
```

It's a whole number that fits in 32 bits. Each missing cell is written as that number, in a text grid or a raw one, whether it was packed with a number or a marker. In a text grid's header, the value on the `NODATA_value` line becomes that number, and no other byte changes.

A grid that was packed with neither a number nor a marker has no missing cells, so the option changes nothing. `unpack` then says on standard error that it was packed with `no number for holes`, and still exits with 0. If it's a text grid, which means one without a `NODATA_value` line, it comes out unchanged whatever its heights, even one that equals the number.

**Any other grid is refused if one of its heights equals the number,** since that height would become a hole. That goes for any raw grid too, even one that was packed without `--no-data`. The message has its row and column, and the exit code is 1. Choose a number that no ground can have: 0 is often a real height.

If you pack such a raw grid again, give `pack` the new number.

## Your files, and when a run fails

**`pack` and `unpack` refuse to replace a file that isn't empty, unless you give `--force`,** whether it's named directly or by a link. Even then they never replace the input or a base. Empty files, standard output, pipes and devices need no `--force`. The output is looked at once, before any work, so a file that's put there during the run is replaced. And a shell's `> FILE` empties the file before `uphill` can look.

A run that fails leaves your files as they were, with one exception. If the disk reports an error just after the output is put in place, the run fails and the whole new file stays. A pipe gets output as it's made, so a failed `unpack` may leave it with only some rows, and a named pipe with part of a row.

A file is judged to have changed during a run by its size and time. So a grid that's written over during `pack`, and keeps both, can give an archive that's a mixture of the two.

The exit code is 1 for a bad grid, a damaged archive, a base that's wrong, damaged or not given, or a height that `unpack --no-data` would turn into a hole. It's 2 for a wrong command line, an output that needs `--force`, a file that can't be read or written, a grid that changes while it's being packed, or an archive or a base that can't be read through because it changes meanwhile.

## Memory and speed

Only one tile is in memory, and one from each base. The 256 rows that it belongs to wait in a scratch file in `$TMPDIR`, which takes 1 KB for each column. If your /tmp is held in memory, point `TMPDIR` at a disk.

On one core, a grid of 1,001,472 x 512 cells took 57 s to pack and 49 s to unpack. A run takes about 10 MB of memory, even for noise.

With one base, a grid of 400,000 x 512 took 68 s to pack, against 29 s alone, and 35 s to unpack. With 50 bases of noise, a run took 32 MB.

## Earlier releases

Every archive from an earlier release still unpacks as it did. But those releases packed two kinds of hole as heights, and **their archives still unpack that way:**

- They overlooked a `NODATA_value` that didn't have its own line. To make those cells holes, mend the grid's header and pack it again.
- They took a cell such as `-9999` under the marker `-9.999e+03` for a height. To make those cells holes, unpack without `--no-data` and pack again. To retire such a year and keep it the same base, unpack it with a `--no-data` that no height has.

An archive in which those cells have become holes is a different base, so keep the old one if later years rest on it.

An earlier release may refuse a newer archive. One from before markers says that the header of an archive with a marker is damaged. One from before bases says that an archive which needs a base isn't an uphill archive. Unpack either with this release.

## How it works

The program cuts a grid into tiles of 256 x 256 cells. It visits a tile's cells in *flood order*, as rising water would, and predicts each from the slope that it has already seen. Each tile is also packed in plain row order, and the smaller result is kept.

| Step | In src/ |
|-|-|
| A tile's holes are coded first, as a mask | holes.stet |
| Water wells up at the lowest cell, and always spreads from the lowest one known | flood.stet, frontier.stet |
| A cell beside flat water takes one adaptive bit | water.stet |
| Any other is predicted from up to 12 known neighbors | slope.stet, kriging.stet |
| The error is range-coded, at a scale set by the errors around it | residuals.stet, range_coder.stet |
| With a base, the tile's change in height is coded in the same ways | change.stet |
| The smallest goes in the archive, with a checksum of its cells | tile_codec.stet, archive.stet |
| Bases are read beside the archive, and known by a SHA-256 of their heights and holes | chain.stet, fingerprint.stet |

Packing and unpacking run the same code, with an encoder or a decoder passed in. Both predict from a canvas that holds only the heights coded so far (canvas.stet). The rest wait apart from it (survey.stet).

Row order differs in its order and in its predictor, which is the usual left + above - above left. On made-up terrain, flood order saved from 0 to 9%. Most of that comes from the wider predictor and not from the order itself: giving row order a simple form of the same predictor cut the demo's savings from 9.2% to 1.7%. No real survey has been tried.

## How sure it is

### Proved

The proofs are about single tiles and single numbers, and the archive's size. **That a whole file is restored is only tested.** That includes reading its header to learn what marks a hole, splitting it into numbers, cutting it into tiles, finding the base's tile for each, and joining them again. No proof covers running out of memory.

The claims stand beside the code that's named here, and the longer lemmas are in src/proofs/.

- **Any tile unpacks to exactly the heights and holes that were packed,** in either order, alone or from any base (`every_cell_is_restored`). It's why `pack` doesn't spend time decoding what it wrote.
- **Unpacking visits cells in the order that packing did,** ties included (`same_cells_are_visited`, in src/proofs/flood_order.stet).
- **The flood codes each surveyed cell once, and no hole** (flood_order.stet). It spreads from the lowest known cell that touches an unknown one, and fills in all around that cell before it chooses again (`Flood.next`). Of equal cells in its queue, it takes the one that has waited longest (`Frontier.take_lowest`). In a tile that uses a base, "lowest" goes by the change in height, wherever the base has one.
- **Coding or decoding a tile's cells always ends, and never crashes,** whatever the heights or the damage (`encode`, `decode`).
- **An intact tile is read back from the archive, and one that fails its checksum never is** (`Writer.record`, `Reader.next_tile`). This supposes that the base is right, that all before the tile was read correctly, and that the file doesn't change meanwhile.
- **A tile uses flood order exactly when that's smaller, and likewise the base.** So no tile is larger than in plain row order, and a base adds at most 64 bytes and its name to an archive. The report's counts of tiles and bytes add up to what was packed (`packing.pack`). Saving the archive, printing the report, its count of holes, and that `alone` matches a real run without the base are only tested.
- **A base's fingerprint takes in all of a tile's heights and holes, and nothing else,** such as how the holes are marked (`only_heights_and_holes_count`). That it covers every tile, and that a wrong one is refused, are only tested.
- **A height reads back from the number that's written for it,** as text or as raw bytes. A number in text is never rounded or cut down to fit (ascii_grid.stet, raw_grid.stet).
- **With a marker, a cell is read as a hole exactly when it's spelled as one, or is written as a height and equals the value that was worked out for the marker** (`Marker.read`). Each hole and each height that's packed today reads back from the text that's written for it (`packed_word_reads_back`, `ascii_grid.Writer.write`). Which values count as markers, and working out a marker's value, are only tested.
- **`unpack --no-data` gives each of a tile's holes that number, and leaves its heights alone.** It refuses the tile exactly when a height equals the number (`renumber`). A text grid without a `NODATA_value` line skips this, so it can come out with such a height. That every other grid goes through it, the header's new value, the row and column in the message, and the warning that there's no number for holes are only tested.

### Checked on every run

- A tile's cells have to match a CRC-32 of the original cells before they're written. The checksums are chained, so a tile that's missing or out of place is caught too. Random damage has about one chance in four billion of passing.
- A base's fingerprint has to match the one in the archive. The fingerprint so far also goes into each tile's checksum, so a wrong base is caught at its first wrong tile, with those same odds, before that tile's cells are written.
- Each piece of an archive is written only if the grid's file still has the size and time that it was opened with.
- A tile's stream is no longer than a reader will accept, which is 768 KB. None should ever be, and `pack` would stop sooner than write one.

### Only tested

The tests of whole commands are in src/scenes/, with a file for each subject, and the scripts in test/ run the built program.

- Whole files are restored, along with their headers, the archive's header, and the tiles' way through the scratch file.
- The flood starts at the lowest cell, spreads to the right touching cells, and puts them in its queues in the right order. It's compared with a plain flood on generated tiles of up to 48 x 48, and on four full ones.
- Old archives still unpack, and can serve as bases. Three from the first release, one with a marker, one with a base, one with its marker's value as a height and two with a misplaced `NODATA_value` are kept in test/kept/, and mustn't ever be packed again. The proofs only show that today's packing and unpacking agree with each other.
- Holes cost the same with a marker as with a number, and a marker's archive has a header that earlier releases refuse.
- A missing, wrong or damaged base is refused and named, wherever it is in a chain, and a pipe gets no wrong heights meanwhile.
- A base may be packed again with other marks for its holes.
- A tile that's the same as its base's takes at most 32 bytes (it takes 9), and changed ground packs about as small as its plain difference.
- Memory doesn't grow with a grid's width or height, for all three commands (test/memory.sh, which needs GNU time).
- An archive with a flipped bit, or cut short, never gives wrong heights or a crash.
- A failure, a signal or a power cut leaves the old output or the whole new one, and a refused grid never leaves a whole archive in a pipe.
- An output never replaces its input or a base, by any name or redirection (test/same_file.sh). Without `--force`, it replaces no file that has anything in it (test/force.sh, and generated runs).
- An input that's written over during a run never gives a mixture of the old and the new. The message then names the grid, the archive or the base, and says that it changed.
- The examples on this page print what's shown (test/readme.sh).
