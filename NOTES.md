# Notes

## Rules that must always hold
1. None of my files is ever overwritten or deleted.
2. A preview changes nothing.
3. A file with two equally good readings stays where it is, and I'm shown both.
4. A double episode occupies exactly two consecutive numbers.
5. No recording is shelved under a number that another has on the shelf, however the guide has
   changed.
6. A subtitle ends up beside the recording that its name or its folder ties it to, and is never
   shelved beside another, even if its own is skipped. Its language marks stay intact, and one that
   ends its name is never cut or split, whether or not the program knows that language.
7. If a run or an undo is cut short, the same command finishes it. Once it's done, that command
   moves nothing.
8. An extra is never shelved as an episode, and never keeps the real one off the shelf.
9. If I shelve and then undo that batch, with nothing changed in between, every file is exactly
   where it was, and a preview says what it said before.
10. An undo never leaves a recording's subtitles behind. They go back together or all stay.
11. No batch number is used twice.
12. Shelving never moves or renames a file that's in a skipped folder, not even a subtitle whose
    recording moves.

## Other rules that a user would notice

### Numbers and dates
- One more neighbor is enough to favor a numbering scheme. A name with the word sample or trailer
  doesn't count as one.
- A name whose parts point to different episodes, one against one, stays whatever its neighbors do.
- A spelled-out number that the guide lacks, or that covers more than a double, keeps the file where
  it is even if its title matches. A date that the guide lacks is ignored, since it may be a repeat's.
- A number or a date isn't enough if the name has unknown words and not the series' name, as in
  "holiday 2". Words after S01E02 don't count as unknown.
- A bare number isn't enough if the name has another, if it may be a year or a range and no neighbor
  uses its scheme, or if more neighbors use a scheme in which it's an episode that the guide lacks.
- `hl 2019-03.mkv` is episode 3, and not a month.
- The numbers in `9 pm` and `21:30` aren't an episode's, and nor is a number in a title, even if other
  words make that title doubtful.
- Seasons and episodes have at most nine digits.

### Doubles
- A file that names one number of a double in the guide is the whole double. Someone who recorded
  the halves apart lists them on two lines of the guide.
- Two episodes that a name spells out are a double even with words between them, unless the second
  is in brackets, as in `S01E02 Low Tide (aired as S01E03)`. `S01E01 - 02` is one episode, since a
  running number or a title often follows that dash, but `Episodes 1 - 2` is a double.
- A name that lists titles stays unless they're one double, even if it has the number of one. Titles
  are a list if `&`, `+`, `and` or a comma joins them, or if three are whole, as in
  `Wrecked Part 1 2 3`.
- A number that follows some other word, or is a time of day, doesn't make a second part. So
  `Wrecked Part 2 - Sky 1` is a tie, and `Wrecked Part 1 - 2 pm` is part 1.

### Titles and technical words
- A piece of a title isn't enough if the name has other unknown words. A whole title is, if it has
  more words than those. Misspelled words don't match.
- A whole title that has the series' name or a date in it is a reading too, so `The 4th of July` is a
  tie if another episode was shown that day.
- A technical word that a title has too is the title's, unless it's in capitals among small letters,
  right after another title or a picture's size, or before a codec. So `hl Web` is The Web, and `hl WEB`
  isn't. After `the` or another word of that title it's the title's, except in a word such as `WEB-DL`.
- With no format's name before it, `5.1` is only sound after a picture's size, a codec, a source or a
  part's number, or before `ch`. The 4 of `BBC 4 March` is the date's.

### Seasons
- A bare number or a title isn't enough to leave the season that the name or its folder gives, except
  for a special's title.
- A season may be named in digits, or up to twenty in English words or Roman numerals. A folder with
  the word Specials holds specials, unless it adds them to something, as `Season 2 + Specials` does.

### The folder and the shelf
- Subfolders are searched. Hidden files, other kinds of file and emptied folders are left alone, and a
  file behind a link holds no number. Recordings and subtitles are known by their extensions.
- Two recordings of one episode both stay, but one that already has its consistent name, in any case
  of letters, keeps its number. If the guide's title changes, it's renamed with its subtitles.
- Two shelved recordings that need each other's numbers both stay.
- Names lose the characters that some disks refuse, and are cut to 180 bytes before any marks.
- If a power cut leaves a file with both its old and its new name, the old one is reported and kept.
  After an undo, that's the one on the shelf.

### Subtitles
- A subtitle stays if its recording isn't there. A second one with the same marks gets a number, as
  in `.2.en.srt`. So does one whose path only differs from its new one in the case of the folder's name.
- A subtitle on the shelf keeps its name when a new recording of its episode arrives.
- `102.srt`, a tie by itself, follows a `102.mkv` that its neighbors have settled. But it only follows
  a namesake in an unrelated folder if the name means the same in both, so `video` never does, and `03`
  only within one season. If its own neighbors make it another episode, it stays.
- A subtitle whose name is only known marks, such as `Dutch.srt`, belongs to the recording beside it
  or above its Subs folder, if there's just one. That counts any that were shelved from there, or
  are on their way there, but extras only in a folder for extras that has nothing else. It's never
  placed by a title such as The English, and nor is `4.mar.srt` by its date, since that may be
  episode 4 in Marathi.
- If two shelved recordings once had the same name, a late subtitle of that name goes with the one
  that was moved last.
- The name of the folder that's being shelved can make it one episode's own.

### Skipped folders
- Spaces inside a `Skip:` path count, even next to a `/`, and `\` is part of a name.
- A skipped folder that can't be read doesn't stop shelving, unless it's one of the shelf's own.
- A recording is shelved in a skipped season folder if it has its consistent name, or a batch put it
  there. The old names of such files still count as neighbors. One that has just gone there is put back
  as usual if its subtitle can't follow.

### Batches and undoing
- A run that's cut short and the run that finishes it are two batches, if each moves something. A run
  whose moves all fail takes no number.
- A file that's gone is forgotten by the next batch or `--undo` with `--apply`, even if it comes back.
- In an undo, a subtitle has a recording's name in any case of letters. One that I added belongs to
  the recording with the longest such name. If a .ts and its converted .mkv are both there, the
  subtitles go back with the one that the batch moved.
- A subtitle that had the recording's name on the shelf before the recording did isn't listed by an
  undo, and rule 10 doesn't cover it. With a history from before batches, it comes along.
- `PATH is in the way` gives the path that's needed, the recording's before its subtitles'. A file or
  a link where a folder is needed is in the way too, and two files that need each other's paths both
  stay. Files that wait for a later batch want no path.
- `HL 1.srt` isn't in the way of `hl 1.srt` if both were there before the batch, unless the history is
  from before batches.
