# Notes

## Open questions
None.

## What must always hold
1. A player shows only segments that have fully arrived.
2. A player shows a title in order, with nothing skipped or repeated, except after a seek.
3. A player never requests a format that it can't play.
4. Viewers who need the same segment in the same format share one conversion.
5. The server never does more than its disk, conversion power or upload allows.
6. Every moment that a viewer spends waiting is in a reported pause, which names its bottleneck.
7. A download or a conversion is called wasted exactly when nobody saw any of it.
8. After a player steps down, it requests nothing better than its last format until `settle_ms` have
   passed.
9. A ready segment is never converted during the night. A viewer who requests only stored or ready
   segments has no hidden time, so each of their pauses is blamed on its longest delay.
10. A download's reading or sending is never hidden for longer than a segment lasts, or than its
    conversion had been worked on when it was requested.
11. A viewer who's away never requests a format taller than the cap, unless the cap leaves them
    nothing to choose from. A cap of 0 or more never causes a night to be refused.
12. Advice is true: making a remedy's change and running that night gives exactly its score, and
    less waiting by exactly its saving.
13. movienight never silently drops a number or a list that a settings file gives, or puts another
    in its place.

## Other rules
These are the ones that neither SPEC.md nor README.md gives.

**The server**
- Time passes in whole milliseconds. A job does one stage at a time, and what's left of the
  millisecond in which a stage ends goes unused.
- The disk is limited in speed, not space, so a converted segment is kept for the whole run.
- A download reads its segment from the disk, and then uploads it. Nothing is cached in memory, and
  viewers' own connections have no limit.
- A conversion reads the source's segment, converts it, and writes the result.
- When a resource doesn't divide evenly, the remainder goes to the earlier viewers.
- A conversion that nobody needs rests, and picks up where it was if somebody needs it again.
- With `convert_ahead`, a download that's being read or sent also drives the first unfinished
  conversion among that many later segments in its format. So the server doesn't convert ahead for a
  full buffer, and a faster upload can mean more stalls.
- Converting ahead treats a ready segment as finished, and making it isn't among the report's
  conversions, work or waste. Its format still ranks as converted, and can't be a source.

**A player**
- It has one download at a time, and doesn't abandon one for being slow.
- Its speed is the bytes of its last three complete downloads, over the time that they took. When
  it judges a stored format, or one in which the segment that it's about to request is ready, it
  leaves out time that it spent waiting for conversions.
- A format's average segment is rounded down to a whole byte, wherever a player uses it.
- Of the formats that it can play and that the cap allows, it picks the best whose average segment
  needs at most 80% of that speed. The taller one is better, then the stored one, then the larger
  one, then the one listed first. If none fits, or nothing has arrived yet, the pick is the smallest
  of them. It then compares the pick with the format of its last request, whether or not that
  arrived.
- It rides out a dip. If the pick is worse, it keeps its last format so long as an average segment
  of that would arrive with at least half of `buffer_ms` still held. That's the video that it holds
  now, less the time that such a segment takes at its full speed for that format, without rounding.
  Otherwise it requests the pick, which is a step down.
- While it waits out `settle_ms`, it ignores a better pick and keeps its last format. The wait runs
  from the request of its latest step down, so another one restarts it, and no button shortens or
  lengthens it. If it has never stepped down, it steps up at once.
- Actions are taken by their time, and then in the order given. `hold` does nothing unless the
  player is playing. `stop` keeps the position. A seek neither starts nor stops a player.
- A seek to a segment that's in the buffer keeps that one, those after it and the download. A seek
  to the download's segment keeps only the download. Any other seek keeps nothing, and that includes
  every seek to an earlier segment, since the buffer starts at the current one.
- At the end of the title it stops, so watching again takes a seek and a `play`.

**The report**
- Time on hold or stopped isn't a pause, so it splits one in two. So does a press that changes the
  pause's position or reason. A hold that's undone in the same millisecond doesn't.
- A download has hidden time only if it had to wait for its conversion. Its reading and its sending
  are then each hidden up to the least of three times: how long the conversion had been reading,
  converting or writing before the request, how long the segment before took to read and send, and
  the title's `segment_ms`. It has none if the conversion has rested since the player's last
  request, or if it's the first segment after a start or a seek. So a seek to the segment that's on
  its way takes back all of that download's hidden time, except in pauses that had already ended.
- A tie for the bottleneck goes to the disk, and then to conversion. A conversion's reading and
  writing count as the disk.
- A segment that was shown in part isn't wasted. One that's still unseen at `until_ms` is.
- Work that was left unfinished is rounded down, to whole bytes or whole units of conversion.

**Advice**
- A score is given for the whole night and for each viewer. It has the time spent in pauses of every
  reason, the number of stalls, and the picture's average height, weighted by time shown and rounded
  down, or 0 if nothing was shown.
- Changes are tried in this order: preparing each format, then raising the disk, the conversion
  power and the upload, then doing without each viewer. Titles, formats and viewers go in the
  scenario's order.
- Preparing a format makes all its segments ready. It's tried if the format has segments left to
  convert, and some viewer of its title can play it. Its price is those segments' bytes, and the
  time that the idle server takes to read, convert and write them one after another, each stage
  rounded up to a whole millisecond. It's skipped if that's over 10^9 ms.
- A resource is raised to 125%, 150%, 200% and 400%, rounded up, but never past its setting's limit.
  Only the smallest raise that saves at least nine tenths of what the best one saves is kept.
- Without a viewer, only the other viewers' waiting counts, before and after.
- Remedies that save the same are listed in the order tried.

**movienight**
- A `null` for `buffer_ms`, `start_ms`, `settle_ms` or `until_ms` counts as left out.
- Any spellings that are read as one setting are the same key. Refusing a repeated key or a 0 names
  the file and the key. Only the first such fault in a file is named, and it's named in place of any
  misspelled key. A file that doesn't exist is named too.
- Each column of the graph shows the picture, and the bottleneck of a stall, that covers the most of
  it. A tie between pictures goes to the lower one.
- Under each viewer, it counts and times their pauses by bottleneck: starts first, then seeks, then
  stalls, each in the order disk, conversion, upload. A line whose count is zero is left out.
- If advice has no remedy, it prints the night as it is, and then "Nothing that was tried helps."
- Megabytes have one decimal place, and a time of a minute or more is rounded to the nearest second.
