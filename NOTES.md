# Notes

## Open questions about the spec
- How far ahead must a numbering scheme be? For now one more neighbor is enough, since the spec only
  keeps a file where it is when its readings are *equally* good.
- Is a file that names one number of a double in the guide the whole double, or half of it? For now
  it's the whole. Someone who recorded the halves apart lists them on two lines of the guide.
- What becomes of two recordings of one episode? For now both stay, since nothing in a name says
  which is the better copy.

## Rules that must always hold
1. None of my files is ever overwritten or deleted.
2. A preview changes nothing.
3. A file with two equally good readings stays where it is, and I'm shown both.
4. A double episode occupies exactly two consecutive numbers.
5. No two recordings are shelved under the same episode number.
6. My subtitles end up beside their recording, with their language marks intact.
7. If a run is cut short, running it again finishes the job. Once it's done, another run moves
   nothing.
