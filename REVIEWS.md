# Reviews

The owner has since decided all nine questions below. Questions 1, 2, 4 and 7 led to fixes, and the rest stay as limits. README.md and NOTES.md say what holds today.

## 2027-01-08, of 44eee2a

**No bug was found.** The gaps below are for the owner to decide.

### What was tried
- About 700 generated grids, compared byte for byte with what a separate script expected. They had sides around the tile's edge, extreme heights, raw and oddly spaced text, each way of marking holes, and up to three bases. Each was also unpacked with `--no-data`, and three times with it or a base flipped or cut short. The report's `missing`, `packed` and `alone` were right.
- The limits: 50 and 51 bases, headers of 65,535 and 65,536 bytes, 100 million holes, and 4 million cells of noise in one column (9 s) or one row (3 s).
- Links, odd and long file names, the command piped into itself, two files joined together, full or closed streams, a limit on file size, and pipes that stall for two minutes.
- Signals, `nohup`, a grid or a base that's replaced during a run, and README.md's way to retire a year.

### For the owner to decide
Each of these was seen, and each follows a rule or a warning in README.md or NOTES.md. The worst is first.

1. **Should a marker that equals a height be refused, or read as that number?** Take this grid, which a tool that compares values reads as having one hole:

       ncols 3
       nrows 1
       NODATA_value -9.999e+03
       41400 -9999 41410

   `pack` reports `0 missing`, since spellings are compared. A plain `unpack` gives the same file back. But `unpack --no-data -32768` changes the header and leaves the -9999, with exit code 0, so a flood model gets ground at -9.999 m where the hole was. README.md said that another spelling of the marker's value is refused, which isn't so here.
2. **Should `pack` refuse to replace an existing archive unless it's told to?** After 2026.tpu is packed against 2025.tpu, the slip `pack 2026.asc 2025.tpu` exits with 0. The 2025 survey is gone, and 2026.tpu is refused with `wrong base`, as any later year would be. `pack 2026.asc 2025.tpu --base <(cat 2025.tpu)` also exits with 0, and leaves an archive that has replaced its own base. NOTES.md names that blind spot only for the input.
3. **Should `pack` warn when a text grid has no last line break?** A file that's cut off in its last number packs with exit code 0, and no warning. `45420` came back as 454, and the holes `-9999` and `-3.4e+38` as the heights -99 and -3. It was settled that such a file is accepted.
4. **Should `unpack --no-data` say when the archive has no number for holes?** A raw grid with -9999 for holes, packed without `--no-data`, keeps its -9999 under `unpack --no-data -32768`, with exit code 0. A text grid with no `NODATA_value` line keeps a height of 0 under `--no-data 0`, which is NOTES.md's second open question.
5. **Is size and time enough to tell that a grid changed?** One that was written over during `pack`, with the same size and its time put back, gave exit code 0 and an archive that matched neither version.

## 2027-01-08, a second review, of 2047a35

**No bug was found.** This one looked where the first didn't. Its five questions still stand, and four smaller ones follow.

### What was tried
- About 700 runs of `pack` and `unpack` with a base, each with an error injected into a read, write, sync, rename, open, stat or close. None gave a wrong or partial file, a hang or a panic.
- 4,300,000 x 256 cells of noise, which takes both the scratch file and the archive past 4 GiB. It was restored exactly, in under 10 MB of memory (287 s to pack, 176 s to unpack).
- Builds of four earlier releases, on 150 generated grids. Their archives match today's byte for byte, and those from before markers or bases refuse newer ones as README.md says. `unpack` is as fast as it was before `--no-data`.
- Forty odd texts: lone CRs, form feeds, a byte order mark, joined and split header lines, unknown keys, signs, leading zeros, and blanks longer than the reader's window.
- Streams: sockets that deliver a byte at a time, a terminal, named pipes whose other end comes late, a slow reader, `/dev/fd/N`, `>>`, partly read standard input, and a run that's suspended for two minutes.
- Forty packs at once to one output, `..` through linked folders, files outside /tmp, odd values of `TMPDIR`, unneeded bases that are link loops or pipes, and 50 bases with few descriptors and a small stack.
- What water, holes and small changes cost, alone and against a base.

### For the owner to decide
Each of these was seen. The worst is first.

6. **Should water that covers last year's dry ground be cheap too?** README.md says that flat water costs almost nothing, and that a survey pays only for what has changed. Take the demo's survey as the base, and raise every height below 44000 to 44000, as a flood or a new weir would. That packs to 69,688 bytes, against 984 if the same cells become holes. In a grid whose every tile was half flooded, the base saved nothing. Every height was restored, and the costs follow NOTES.md's rule that such cells go by their change in height.
7. **Should a header line with two keys be refused?** With `cellsize 1 NODATA_value -9999` on one line, or with a lone CR between the two, `pack` reports `0 missing`. A plain `unpack` gives the same file back, but `unpack --no-data -7` leaves the header and the -9999s as they were, with exit code 0. The file still agrees with itself, and no tool is known to write such a header.
8. **Should a failed `unpack` leave a named pipe with whole rows only?** Add a byte to the end of the demo's archive, and run `unpack survey.tpu >(cat > out)`. The exit code is 1, and the last row in `out` has 736 of its 800 cells, where `-` gets whole rows. NOTES.md says that the rows which were sent are right. In 120 such runs, no number was wrong or cut.
9. **Should the message say so when a run fails after replacing its output?** If the disk reports an error on the folder's sync, which is the last step, the exit code is 2 and the message is `the system reported an error`, but the whole new file has replaced the old. README.md allows either file, while rule 5 in NOTES.md says that a failed run leaves files as they were.
