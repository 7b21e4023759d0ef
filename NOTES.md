# Notes

## Open questions about the spec
- How far ahead must a numbering scheme be? For now one more neighbor is enough, since the spec only
  keeps a file where it is when its readings are *equally* good.
- Is a file that names one number of a double in the guide the whole double, or half of it? For now
  it's the whole. Someone who recorded the halves apart lists them on two lines of the guide.
- What becomes of two recordings of one episode? For now both stay, since nothing in a name says
  which is the better copy.

## Rules that must always hold
1. None of my files is ever overwritten or deleted.
2. A preview changes nothing.
3. A file with two equally good readings stays where it is, and I'm shown both.
4. A double episode occupies exactly two consecutive numbers.
5. No two recordings are shelved under the same episode number.
6. My subtitles end up beside their recording, with their language marks intact.
7. If a run is cut short, running it again finishes the job. Once it's done, another run moves
   nothing.

## Other rules that a user would notice
- A name whose parts point to different episodes, one against one, stays whatever its neighbors do.
- A spelled-out number that the guide lacks, or that covers more than a double, keeps the file where
  it is even if its title matches. A date that the guide lacks is ignored, since it may be a repeat's.
- A number or a date isn't enough if the name has unknown words and not the series' name, as in
  "holiday 2". Words after S01E02 don't count as unknown.
- A piece of a title isn't enough if the name has other unknown words. A whole title is, if it has
  more words than those. Misspelled words don't match.
- A bare number isn't enough if the name has another, if it may be a year or a range and no neighbor
  uses its scheme, or if more neighbors use a scheme in which it's an episode that the guide lacks.
- A bare number or a title isn't enough to leave the season that the name or its folder gives, except
  for a special's title.
- A recording that already has its consistent name, in any case of letters, keeps its number. If the
  guide's title changes, it's renamed with its subtitles.
- A subtitle stays if its recording stays or isn't there. A second one with the same marks gets a
  number, as in `.2.en.srt`. A word that may be a mark is kept.
- Names lose the characters that some disks refuse, and are cut to 180 bytes before any marks.
- Subfolders are searched. Hidden files, links, other kinds of file and emptied folders are left
  alone. Recordings and subtitles are known by their extensions.
- If a power cut leaves a file with both its old and its new name, the old one is reported and kept.
- Seasons and episodes have at most nine digits.
