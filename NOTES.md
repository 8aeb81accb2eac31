# Notes

## Open questions
- **Is the disk limited in speed or in space?** "Disk and upload speed" is read as two speeds. The
  disk never fills, so a converted segment is kept for the whole run.
- **Does every viewer use the upload?** A screen in the same house wouldn't, so a viewer can be
  marked as at home. Viewers use it unless they're marked. Their own connections have no limit.
- **Should a bottleneck be a pause's longest delay, or the best thing to upgrade?** It's the longest
  delay. The two can differ when downloads and conversions crowd the same disk, since faster sending
  then only adds to the crowd. Finding the best upgrade would take a run for each resource.
- **Should the server convert ahead while a player's buffer is full?** It only does while a download
  is being read or sent. So `convert_ahead` does little for a viewer at home, and a faster upload can
  mean more stalls. The alternative is to keep converting for as long as a viewer is watching.

## What must always hold
1. A player shows only segments that have fully arrived.
2. A player shows a title in order, with nothing skipped or repeated, except after a seek.
3. A player never requests a format that it can't play.
4. Viewers who need the same segment in the same format share one conversion.
5. The server never does more than its disk, conversion power or upload allows.
6. Every moment that a viewer spends waiting is in a reported pause, which names its bottleneck.
7. A download or a conversion is called wasted exactly when nobody saw any of it.

## Other rules
**The server**
- Time passes in whole milliseconds. A job does one stage at a time, and what's left of the
  millisecond in which a stage ends goes unused.
- A download reads its segment from the disk, and then uploads it. Nothing is cached in memory.
- A conversion reads the source's segment, converts it, and writes the result. Only then does a
  download of it begin.
- Each resource is divided evenly among the jobs that need it. A remainder takes more than 16 jobs,
  and goes to the earlier viewers.
- A conversion that nobody needs rests, and picks up where it was if somebody needs it again.
- With `convert_ahead`, a download that's being read or sent also drives the first unfinished
  conversion among that many later segments in its format.

**A player**
- It has one download at a time, and doesn't abandon one for being slow.
- Its speed is the bytes of its last three complete downloads, over the time that they took. When
  it judges a stored format, it leaves out time that it spent waiting for conversions.
- It chooses the best format whose average segment needs at most 80% of that speed. The taller one
  is better, then the stored one, then the larger one, then the one listed first. If none fits, or
  nothing has arrived yet, it chooses the smallest.
- Actions are taken by their time, and then in the order given. `hold` does nothing unless the
  player is playing. `stop` keeps the position. A seek neither starts nor stops a player.
- A seek keeps the buffer from its target on, and the download too if the target is in the buffer
  or is that download's segment. Segments behind the current one aren't kept.
- At the end of the title it stops, so watching again takes a seek and a `play`.

**The report**
- Time on hold or stopped isn't a pause, so it splits one in two. So does a press that changes the
  pause's position or reason. A hold that's undone in the same millisecond doesn't.
- A pause's bottleneck is its longest delay, leaving out hidden time. Reading and sending are hidden
  if a segment had to wait for a conversion that was already under way, since getting the segment
  before it sooner would only have meant a longer wait. Each is hidden for as long as that conversion
  had been under way, and at most as long as the segment before took to read and send. Nothing is
  hidden for the first segment after a `play` or a seek, or by a conversion that had been resting
  since before the last request.
- A tie for the bottleneck goes to the disk, and then to conversion. A conversion's reading and
  writing count as the disk.
- A segment that was shown in part isn't wasted. One that's still unseen at `until_ms` is.
- Work that was left unfinished is rounded down, to whole bytes or whole units of conversion.
