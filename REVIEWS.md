# Reviews

## 2027-01-08, of 44eee2a

**No bug was found.** The gaps below are for the owner to decide.

### What was tried
- About 700 generated grids, compared byte for byte with what a separate script expected. They had sides around the tile's edge, extreme heights, raw and oddly spaced text, each way of marking holes, and up to three bases. Each was also unpacked with `--no-data`, and three times with it or a base flipped or cut short. The report's `missing`, `packed` and `alone` were right.
- The limits: 50 and 51 bases, headers of 65,535 and 65,536 bytes, 100 million holes, and 4 million cells of noise in one column (9 s) or one row (3 s).
- Links, odd and long file names, the command piped into itself, two files joined together, full or closed streams, a limit on file size, and pipes that stall for two minutes.
- Signals, `nohup`, a grid or a base that's replaced during a run, and README.md's way to retire a year.

### For the owner to decide
Each of these was seen, and each follows a rule or a warning in README.md or NOTES.md. The worst is first.

1. **Should a marker that equals a height be refused, or read as that number?** Take this grid, which a tool that compares values reads as having one hole:

       ncols 3
       nrows 1
       NODATA_value -9.999e+03
       41400 -9999 41410

   `pack` reports `0 missing`, since spellings are compared. A plain `unpack` gives the same file back. But `unpack --no-data -32768` changes the header and leaves the -9999, with exit code 0, so a flood model gets ground at -9.999 m where the hole was. README.md said that another spelling of the marker's value is refused, which isn't so here.
2. **Should `pack` refuse to replace an existing archive unless it's told to?** After 2026.tpu is packed against 2025.tpu, the slip `pack 2026.asc 2025.tpu` exits with 0. The 2025 survey is gone, and 2026.tpu is refused with `wrong base`, as any later year would be. `pack 2026.asc 2025.tpu --base <(cat 2025.tpu)` also exits with 0, and leaves an archive that has replaced its own base. NOTES.md names that blind spot only for the input.
3. **Should `pack` warn when a text grid has no last line break?** A file that's cut off in its last number packs with exit code 0, and no warning. `45420` came back as 454, and the holes `-9999` and `-3.4e+38` as the heights -99 and -3. It was settled that such a file is accepted.
4. **Should `unpack --no-data` say when the archive has no number for holes?** A raw grid with -9999 for holes, packed without `--no-data`, keeps its -9999 under `unpack --no-data -32768`, with exit code 0. A text grid with no `NODATA_value` line keeps a height of 0 under `--no-data 0`, which is NOTES.md's second open question.
5. **Is size and time enough to tell that a grid changed?** One that was written over during `pack`, with the same size and its time put back, gave exit code 0 and an archive that matched neither version.
