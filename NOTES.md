# Notes

## Open questions
None.

## What must always hold
1. A player shows only segments that have fully arrived.
2. A player shows a title in order, with nothing skipped or repeated, except after a seek.
3. A player never requests a format that it can't play.
4. Viewers who need the same segment in the same format share one conversion.
5. The server never does more than its disk, conversion power or upload allows.
6. Every moment that a viewer spends waiting is in a reported pause, which names its bottleneck.
7. A download or a conversion is called wasted exactly when nobody saw any of it.
8. After a player steps down, it requests nothing better than its last format until `settle_ms` have
   passed.
9. A ready segment is never converted during the night. A viewer who requests only stored or ready
   segments has no hidden time, so each of their pauses is blamed on its longest delay.
10. A download's reading or sending is never hidden for longer than a segment lasts, or than its
    conversion had been worked on when it was requested.
11. A viewer who's away never requests a format taller than the cap, unless the cap leaves them
    nothing to choose from. A cap of 0 or more never causes a night to be refused.
12. Advice is true: making a remedy's change and running that night gives exactly its score, and
    less waiting by exactly its saving.
13. movienight never silently drops a number or a list that a settings file gives, or puts another
    in its place.

## Other rules
**The server**
- Time passes in whole milliseconds. A job does one stage at a time, and what's left of the
  millisecond in which a stage ends goes unused.
- The disk is limited in speed, not space, so a converted segment is kept for the whole run.
- A download reads its segment from the disk, and then uploads it. Nothing is cached in memory.
- Viewers use the upload unless they're marked as at home. Their own connections have no limit.
- A conversion reads the source's segment, converts it, and writes the result. Only then does a
  download of it begin.
- Each resource is divided evenly among the jobs that need it. A remainder takes more than 16 jobs,
  and goes to the earlier viewers.
- A conversion that nobody needs rests, and picks up where it was if somebody needs it again.
- With `convert_ahead`, a download that's being read or sent also drives the first unfinished
  conversion among that many later segments in its format. So the server doesn't convert ahead for a
  full buffer, and a faster upload can mean more stalls.
- A recipe's `ready_segments` says how many of the format's first segments were converted before the
  night. Left out, it's 0. A negative number, or more than the title has, is refused.
- A ready segment is downloaded like a stored one, and converting ahead treats it as finished.
  Making it isn't among the report's conversions, work or waste. Its format still ranks as
  converted, and can't be a source.
- `max_away_height` is the cap. Left out, or 0, there's none, and a negative number is refused. It
  doesn't apply to viewers at home.

**A player**
- It has one download at a time, and doesn't abandon one for being slow.
- Its speed is the bytes of its last three complete downloads, over the time that they took. When
  it judges a stored format, or one in which the segment that it's about to request is ready, it
  leaves out time that it spent waiting for conversions.
- A format's average segment is rounded down to a whole byte, wherever a player uses it.
- It chooses among the formats that it can play and that are no taller than its viewer's cap,
  whether they're stored, ready or converted. That goes for every request, including the first.
- If the cap leaves it none, it gets the shortest format that it can play, for the whole night.
  Among equally short ones, that's the one with the smallest average segment, and then the one
  listed first.
- It picks the best format whose average segment needs at most 80% of that speed. The taller one is
  better, then the stored one, then the larger one, then the one listed first. If none fits, or
  nothing has arrived yet, the pick is the smallest. It then compares the pick with the format of
  its last request, whether or not that arrived.
- It rides out a dip. If the pick is worse, it keeps its last format so long as an average segment
  of that would arrive with at least half of `buffer_ms` still held. That's the video that it holds
  now, less the time that such a segment takes at its full speed for that format, without rounding.
  Otherwise it requests the pick, which is a step down.
- It waits before stepping up again. Until `settle_ms` have passed since its latest step down was
  requested, it ignores a better pick and keeps its last format. Another step down restarts the
  wait, and no button shortens or lengthens it. If it has never stepped down, it steps up at once.
- `settle_ms` has the same range as `buffer_ms`. Left out, or zero in Go, it's 60,000.
- Actions are taken by their time, and then in the order given. `hold` does nothing unless the
  player is playing. `stop` keeps the position. A seek neither starts nor stops a player.
- A seek to a segment that's in the buffer keeps that one, those after it and the download. A seek
  to the download's segment keeps only the download. Any other seek keeps nothing, and that includes
  every seek to an earlier segment, since the buffer starts at the current one.
- At the end of the title it stops, so watching again takes a seek and a `play`.

**The report**
- Time on hold or stopped isn't a pause, so it splits one in two. So does a press that changes the
  pause's position or reason. A hold that's undone in the same millisecond doesn't.
- A download has hidden time only if it had to wait for its conversion. Its reading and its sending
  are then each hidden up to the least of three times: how long the conversion had been reading,
  converting or writing before the request, how long the segment before took to read and send, and
  the title's `segment_ms`. It has none if the conversion has rested since the player's last
  request, or if it's the first segment after a start or a seek. So a seek to the segment that's on
  its way takes back all of that download's hidden time, except in pauses that had already ended.
- A bottleneck isn't advice on what to upgrade. When downloads and conversions crowd the same disk,
  for example, faster sending only adds to the crowd.
- There's no "player" bottleneck, so a stall that a very small buffer causes is put down to the
  server.
- A tie for the bottleneck goes to the disk, and then to conversion. A conversion's reading and
  writing count as the disk.
- A segment that was shown in part isn't wasted. One that's still unseen at `until_ms` is.
- Work that was left unfinished is rounded down, to whole bytes or whole units of conversion.

**Advice**
- It refuses exactly what a run refuses.
- A score is given for the whole night and for each viewer. It has the time spent in pauses of every
  reason, the number of stalls, and the picture's average height, weighted by time shown and rounded
  down, or 0 if nothing was shown.
- Changes are tried one at a time: preparing each format, then raising the disk, the conversion
  power and the upload, then doing without each viewer. Titles, formats and viewers go in the
  scenario's order.
- Every night that it tries keeps the cap, and it doesn't try changing that.
- Preparing a format makes all its segments ready. It's tried if the format has segments left to
  convert, and some viewer of its title can play it. Its price is those segments' bytes, and the
  time that the idle server takes to read, convert and write them one after another, each stage
  rounded up to a whole millisecond. It's skipped if that's over 10^9 ms.
- A resource is raised to 125%, 150%, 200% and 400%, rounded up, but never past its setting's limit.
  Only the smallest raise that saves at least nine tenths of what the best one saves is kept.
- Without a viewer, only the other viewers' waiting counts, before and after.
- Only remedies that save more than nothing are listed, the largest saving first, and ties in the
  order tried.

**movienight**
- It refuses a settings file that has the same key twice in one object, at any depth, even with
  equal values. Spellings that are read as one setting, such as `cost` and `Cost`, are the same key.
- It refuses a file that has 0 for `buffer_ms`, `start_ms`, `settle_ms` or `until_ms`, and says to
  write at least 1, or to leave it out for the default. A `null` counts as left out. A program that
  passes zero in Go gets the default.
- Both refusals name the file and the key on standard error, print nothing else, and exit with 1,
  with or without `-advise`. Only the first such fault in a file is named.
- Under each viewer, it counts and times their pauses by bottleneck: starts first, then seeks, then
  stalls, each in the order disk, conversion, upload. A line whose count is zero is left out.
- `-advise` prints the advice alone: the night as it is, and then a line for each remedy, or else
  "Nothing that was tried helps." Times and megabytes are written as in the summary.
