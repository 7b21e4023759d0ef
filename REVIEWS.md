# Reviews

Bugs 2, 3, 4 and 7 have since been fixed. The others are open.

## 2027-01-07, after `Skip:` lines were added

Tried on the built program: about 150 odd names and titles, `Skip:` paths in other cases and scripts,
changed guides, links, a shelf inside a shelf, a history cut short, a killed run, and two runs at once.
About 11,000 drawn folders were shelved and undone. None panicked, lost a file, moved a skipped one,
moved anything on a second run or came back changed. Previewing 4,000 episodes titled `Chapter N`, with
subtitles, takes 12 s, and that grows with the square of their number.

### Bugs, worst first

They use example/guide.txt unless they give another. Each name is the only file in its folder.

1. **A number that follows `(` is dropped, and the next one is shelved as the episode.**
   - `Harbour Lights (3.02).mkv` should be S03E02 Salvage, as `[3.02]` is, or else stay. It's shelved
     as S01E02 Low Tide, with no other reading shown.
   - `Harbour Lights (2 & 3).mkv` is the double S01E02-E03, as it is without brackets (rule 4). It's
     shelved as S01E03 alone.
   - `Harbour Lights (1-3).mkv` should stay, as it does without brackets. It's shelved as S01E03.
2. **A channel's number is shelved as the episode, even against a whole title.**
   - `Harbour Lights - Sky 1 - Salvage.ts` should be S03E02 Salvage, as it is with `BBC 1`, or else
     stay. It's shelved as S01E01 The Arrival. `Harbour Lights - RTE 1 - The Storm.ts` is too, and so
     is the repeat `Harbour Lights - Sky 1 - 2022-06-05.ts`. README.md names no limit on channels.
   - Any stray word has that effect. `Harbour Lights 1 - Salvage.ts` stays, since NOTES.md says that a
     name whose parts point to different episodes does. `Harbour Lights 1 - Salvage - Dave.ts` is
     shelved as The Arrival.
3. **Two recordings are shelved under one number after the guide is corrected** (rule 5).
   - Shelve `Salvage.mkv` with a guide whose season 1 is `1 The Arrival`, `2 Salvage`. Add the
     forgotten episode, making it `2 Low Tide`, `3 Salvage`. Add `Low Tide.mkv`, and use `--apply`.
   - The new file should stay while another has S01E02 on the shelf. It moves, so `Season 01` holds
     both `Harbour Lights - S01E02 - Low Tide.mkv` and `Harbour Lights - S01E02 - Salvage.mkv`. The
     report lists the old one as a tie, and says nothing of the clash.
4. **A link in place of a folder that a batch once used stops every later `--apply`.**
   - Shelve `hl 1.mkv`. Move `Season 01` to another disk, and leave a link to it. Add `hl S03E01.mkv`.
   - That should go to `Season 03`, as the preview says, since links are "left alone". `--apply` moves
     nothing, and exits with 2: `"tv/Season 01": it's a symbolic link, which isn't followed`.
   - The same happens if `Inbox/hl 1.mkv` was shelved and the emptied `Inbox` has become a link. A
     `Skip:` line for the link doesn't help, and `--undo 1 --apply` fails in the same way.
5. **A season and an episode are shelved as a double.** `Harbour Lights 1 Episode 2.mkv` and
   `hl 1e02.mkv` are the one episode S01E02, or else should stay. Each is shelved as
   `S01E01-E02 - The Arrival & Low Tide`, with no other reading shown.
6. **`Skip:` minds the case of the Turkish ı.** `Skip: IŞIK` should cover `Işık`, since paths match in
   any case of letters. `Işık/hl 1.mkv` is shelved.

### Known gaps that could hurt, for the owner to decide

README.md or NOTES.md names each of these, and each was seen. None gives a warning.

- **A language is lost,** though SPEC.md says that marks stay intact. Beside `S01E02.mkv`, the subtitles
  `hl Farsi S01E02.srt`, `Farsi/S01E02.srt` and `S01E02 720p HDTV-FARSI.srt` all lose their Farsi.
- **A folder's season is missed.** `3. Staffel/02.mkv`, `Staffel Drei/02.mkv`, `3/02.mkv` and
  `Harbour Lights 3/02.mkv` are shelved as S01E02.
- **Other videos are shelved as episodes,** such as `S01E03 promo.mp4` and
  `Harbour Lights Revisited S01E01.mkv`. No `Skip:` line helps if they lie among the real ones.
- **A subtitle goes to the wrong recording.** With `hl 2.mkv` and `hl 3.mkv` at the top,
  `hl 3/2_English.srt` goes to episode 2. `Extras/01.srt` goes to episode 1.
- **A subtitle is left behind.** With `Skip: Subs`, `hl 2.mkv` moves without `Subs/hl 2.en.srt`.
- **An undo knows files by path alone.** A file that has replaced a shelved one gets its old name.

## 2027-01-07, a second review of the same code

This looked where the first didn't. Tried on the built program: about 400 names, with titles in parts,
times, recorders' layouts and subtitles' folders; mistyped guides; names that aren't UTF-8 or have
control characters; and a history that's been edited or can't be saved. In 3,000 drawn folders, files
arrived and titles changed over four runs, which were then undone, and each run and undo was also tried
with a kill at a drawn rename. None lost a file, ended differently for the kill or came back changed.
Shelving 10,000 episodes with subtitles takes 10 to 14 s. Unreadable folders still haven't been tried.

### Bugs, worst first

They're numbered on from the first review's, which are still open. They use example/guide.txt unless
they give another. Each name is the only file in its folder, unless others are given.

7. **A sound format or a channel turns one episode into a double, even against a spelled-out number.**
   With a season 1 of `1 Wrecked Part 1`, `2 Wrecked Part 2`:
   - `Harbour.Lights.S01E01.Wrecked.Part.1.720p.AAC2.0.mkv` is S01E01 by both its number and its title.
     It's shelved as S01E01-E02, and if the real S01E02 lies beside it, both stay.
   - `Harbour.Lights.S01E02.Wrecked.Part.2.DD5.1.mkv` and `Wrecked Part 1 - BBC 2.ts` are shelved as
     that double too. `Wrecked - BBC2.ts` is a tie (rule 3), but is shelved as Part 2. NOTES.md says
     that the numbers in `BBC 2` and `DTS 5.1` aren't an episode's.

   With `1 The Web`, `2 Low Tide`, `3 Salvage`, the name `Harbour.Lights.S01E02.Low.Tide.720p.WEB-DL.mkv`
   is shelved as S01E01-E02, and `Harbour.Lights.S01E03.720p.WEB-DL.mkv` stays as a tie with The Web.
   With episodes 9 and 10, `hl S01E09.10-bit.x265.mkv` is shelved as S01E09-E10.
8. **A date's day, or a time's minutes, is shelved as the episode.** No other reading is shown.
   - `Harbour Lights 4 March 21:00.ts` should be S01E01, as `4 March` and `4 March 2100` are. It's shelved
     as S01E04-E05 The Storm. So is `4 March 21.02`, and `March 4 21-02` is shelved as S01E02.
   - `Harbour Lights 4. January 2021.mkv` should be S03E01, as it is without the dot. It's shelved as
     S01E04-E05. So is `Harbour Lights 4 März 2019.mkv`, which should be S01E01 or else stay.
   - The repeat `Harbour Lights 2022-06-05 21.00-22.02.ts` should stay, as it does without the time
     that it ended. It's shelved as S01E02.
9. **A scheme that no neighbor uses wins if the guide lacks the neighbors' reading.**
   - Beside `hl 101 Homecoming.mkv` and `hl 102 Salvage.mkv`, the name `hl 103.mkv` is the next running
     number, which hasn't been typed yet. It should stay, by NOTES.md's rule on bare numbers. It's
     shelved as S01E03. Once the guide has S03E03, it's read as that.
   - Beside `hl 25-12-2019.ts`, `hl 10-04-2019.ts` and `hl 04-01-2021.ts`, which are all read day first,
     `hl 03-11-2019.ts` is a repeat from 3 November, and should stay. It's read month first, and shelved
     as S01E02. If the real `hl 11-03-2019.ts` is there too, both stay.
10. **A season or an episode that the path spells out is ignored.**
    - `Harbour Lights SE03EP02.mkv` and `Harbour Lights Se3 Ep2.mkv` should be S03E02, or else stay.
      They're shelved as S01E02, with no other reading shown. So is `Harbour Lights T03E02.mkv`.
    - `S03E02/00001.ts`, a recorder's numbered piece in an episode's own folder, should be S03E02, or
      else stay, as `video.mkv` does there. It's shelved as S03E01. VDR's layout,
      `Harbour Lights Salvage/2021-01-11.21.00.1-0.rec/00001.ts`, is shelved as S01E01.
11. **A double is shelved as its first half** (rule 4), with no other reading shown.
    - `Harbour Lights S01 Ep01 - Ep02.mkv` and `Harbour Lights Season 1 Episode 1 - Episode 2.mkv` should
      be S01E01-E02, as `S01 Ep01-Ep02` and `Episode 1 - Episode 2` are. Each is shelved as S01E01. So is
      `Harbour Lights Season 1 Episode 1 - Episode 3.mkv`, which should stay.
    - With bug 7's first guide, `Wrecked Parts I & II.mkv` and `Wrecked Parts One and Two.mkv` are
      shelved as S01E01, though `Wrecked Parts 1 and 2.mkv` is the double.
12. **A known language is lost if a digit touches it** (rules 6 and 9). Beside `hl 2.mkv`, the subtitles
    `S01E02.de2.srt`, `S01E02.en1.srt` and `hl 2_de2.srt` should keep their marks, as `S01E02.de 2.srt`
    and `S01E02 eng1.srt` do. Each becomes `Harbour Lights - S01E02 - Low Tide.srt`.
13. **A year or a picture's size after the word Series is taken for a season.** If FOLDER is called
    `Harbour Lights (TV Series 2019)`, then `Salvage.mkv` and `hl 2.mkv` should be shelved as usual. Both
    stay, because "its name or its folder says season 2019". A subfolder called
    `Harbour Lights Complete Series 1080p` does the same, as season 1080.
14. **Hindi titles are matched without their vowels.** With `1 माला`, the file `मेला.mkv` has a different
    word, and should stay, since NOTES.md says that even misspelled words don't match. It's shelved as
    S01E01.

Bug 4 needs no earlier batch. If `Season 01` is a link from the start, `--apply` fails to move `hl 1.mkv`
and exits with 1. The next `--apply` exits with 2, and doesn't move a new `Salvage.mkv` either.

### Known gaps that could hurt, for the owner to decide

README.md or NOTES.md allows each of these, and each was seen. None gives a warning.

- **Converting a shelved recording misleads its late subtitles.** Shelve `In/02 Salvage.ts` and
  `In/01.ts`, which go to season 3, and convert them to .mkv. Add `hl 1.mkv` and `In/01.en.srt`. The
  subtitle goes to S01E01. Without the conversion, it goes to S03E01.
- **A track's number is taken for its episode.** With `hl 1.mkv`, `hl 2.mkv` and `hl 3.mkv` at the top,
  `Subs/hl 1.3.eng.srt`, `Subs/Low Tide/3_English (US).srt` and `Subs/Season 1/hl 2/3_English.srt` all go
  to episode 3.
- **A tape's or a recorder's counter is shelved as the episode.** `Harbour Lights DVD 2.mkv`,
  `Harbour Lights tape 2.mkv`, `New Recording 2.mp4` and `REC_0002.ts` each become S01E02, though
  `Harbour Lights disc 2.mkv` stays.
- **Another year's special is shelved as this one.** If the guide's only special is
  `Christmas Special 2019`, then `hl Christmas Special 2021.mkv` gets that name.
- **A slip in the guide becomes part of a title.** `4 - 5 The Storm` is the single episode 4, called
  `5 The Storm`. In `4 2019-04-10, The Storm`, the date isn't read as one.
- **Subtitles of other kinds are left behind, and aren't listed.** `hl 2.ts` moves without `hl 2.stl`,
  `hl 2.scc` and `hl 2.en.dfxp`.
- **Deleted recordings come back from a network disk's bin,** such as `#recycle` or `@Recycle`, unless
  the guide skips it.
