# Reviews

## 2027-01-07, after `Skip:` lines were added

Tried on the built program: about 150 odd names and titles, `Skip:` paths in other cases and scripts,
changed guides, links, a shelf inside a shelf, a history cut short, a killed run, and two runs at once.
About 11,000 drawn folders were shelved and undone. None panicked, lost a file, moved a skipped one,
moved anything on a second run or came back changed. Previewing 4,000 episodes titled `Chapter N`, with
subtitles, takes 12 s, and that grows with the square of their number.

### Bugs, worst first

They use example/guide.txt unless they give another. Each name is the only file in its folder.

1. **A number that follows `(` is dropped, and the next one is shelved as the episode.**
   - `Harbour Lights (3.02).mkv` should be S03E02 Salvage, as `[3.02]` is, or else stay. It's shelved
     as S01E02 Low Tide, with no other reading shown.
   - `Harbour Lights (2 & 3).mkv` is the double S01E02-E03, as it is without brackets (rule 4). It's
     shelved as S01E03 alone.
   - `Harbour Lights (1-3).mkv` should stay, as it does without brackets. It's shelved as S01E03.
2. **A channel's number is shelved as the episode, even against a whole title.**
   - `Harbour Lights - Sky 1 - Salvage.ts` should be S03E02 Salvage, as it is with `BBC 1`, or else
     stay. It's shelved as S01E01 The Arrival. `Harbour Lights - RTE 1 - The Storm.ts` is too, and so
     is the repeat `Harbour Lights - Sky 1 - 2022-06-05.ts`. README.md names no limit on channels.
   - Any stray word has that effect. `Harbour Lights 1 - Salvage.ts` stays, since NOTES.md says that a
     name whose parts point to different episodes does. `Harbour Lights 1 - Salvage - Dave.ts` is
     shelved as The Arrival.
3. **Two recordings are shelved under one number after the guide is corrected** (rule 5).
   - Shelve `Salvage.mkv` with a guide whose season 1 is `1 The Arrival`, `2 Salvage`. Add the
     forgotten episode, making it `2 Low Tide`, `3 Salvage`. Add `Low Tide.mkv`, and use `--apply`.
   - The new file should stay while another has S01E02 on the shelf. It moves, so `Season 01` holds
     both `Harbour Lights - S01E02 - Low Tide.mkv` and `Harbour Lights - S01E02 - Salvage.mkv`. The
     report lists the old one as a tie, and says nothing of the clash.
4. **A link in place of a folder that a batch once used stops every later `--apply`.**
   - Shelve `hl 1.mkv`. Move `Season 01` to another disk, and leave a link to it. Add `hl S03E01.mkv`.
   - That should go to `Season 03`, as the preview says, since links are "left alone". `--apply` moves
     nothing, and exits with 2: `"tv/Season 01": it's a symbolic link, which isn't followed`.
   - The same happens if `Inbox/hl 1.mkv` was shelved and the emptied `Inbox` has become a link. A
     `Skip:` line for the link doesn't help, and `--undo 1 --apply` fails in the same way.
5. **A season and an episode are shelved as a double.** `Harbour Lights 1 Episode 2.mkv` and
   `hl 1e02.mkv` are the one episode S01E02, or else should stay. Each is shelved as
   `S01E01-E02 - The Arrival & Low Tide`, with no other reading shown.
6. **`Skip:` minds the case of the Turkish ı.** `Skip: IŞIK` should cover `Işık`, since paths match in
   any case of letters. `Işık/hl 1.mkv` is shelved.

### Known gaps that could hurt, for the owner to decide

README.md or NOTES.md names each of these, and each was seen. None gives a warning.

- **A language is lost,** though SPEC.md says that marks stay intact. Beside `S01E02.mkv`, the subtitles
  `hl Farsi S01E02.srt`, `Farsi/S01E02.srt` and `S01E02 720p HDTV-FARSI.srt` all lose their Farsi.
- **A folder's season is missed.** `3. Staffel/02.mkv`, `Staffel Drei/02.mkv`, `3/02.mkv` and
  `Harbour Lights 3/02.mkv` are shelved as S01E02.
- **Other videos are shelved as episodes,** such as `S01E03 promo.mp4` and
  `Harbour Lights Revisited S01E01.mkv`. No `Skip:` line helps if they lie among the real ones.
- **A subtitle goes to the wrong recording.** With `hl 2.mkv` and `hl 3.mkv` at the top,
  `hl 3/2_English.srt` goes to episode 2. `Extras/01.srt` goes to episode 1.
- **A subtitle is left behind.** With `Skip: Subs`, `hl 2.mkv` moves without `Subs/hl 2.en.srt`.
- **An undo knows files by path alone.** A file that has replaced a shelved one gets its old name.
