# Reviews
Bugs 1 to 4 have since been fixed, a 0 that would become the default is refused, and NOTES.md's open question is settled.

## 2027-01-09, at 0091ace
I called the library from Go, and ran movienight. There are two bugs, both in what a pause is blamed on. Neither changes any timing, or the advice.

### Bug 1: a stall that the upload causes is blamed on a conversion that was resting
```json
{"server": {"disk_bytes_per_second": 1000000000, "upload_bytes_per_second": 10000, "conversion_power": 100},
 "titles": [{"name": "T", "segment_ms": 4000, "formats": [
   {"name": "4k", "codec": "hevc", "height": 2160, "segment_bytes": [1000, 1000]},
   {"name": "hd", "codec": "h264", "height": 1080, "segment_bytes": [100000, 100000], "recipe": {"from": "4k", "cost": 25}}]}],
 "viewers": [
   {"name": "Bo", "title": "T", "is_at_home": true, "device": {"codecs": ["h264"], "max_height": 1080},
    "actions": [{"at_ms": 0, "press": {"seek": 4000}}, {"at_ms": 0, "press": "play"}, {"at_ms": 100, "press": "stop"}, {"at_ms": 71000, "press": "play"}]},
   {"name": "Ann", "title": "T", "device": {"codecs": ["h264"], "max_height": 1080},
    "actions": [{"at_ms": 60000, "press": "play"}]}]}
```
A 4 s segment takes 1 s to convert and 10 s to send. Bo's conversion of the second segment runs for 100 ms, rests for 71 s, and resumes 3 ms before Ann requests that segment.

**Right answer:** Ann's stall at 75,003, of 6,900 ms, is the upload's. NOTES.md hides sending only for as long as the conversion had been under way, and this one had run for 103 ms. With nothing to convert (`ready_segments` 2) she still stalls for 6,001 ms, and with four times the upload she doesn't stall. If Bo only seeks, and then plays at 70,900, her requests and her stall have just the same times, and the program hides 103 ms and blames the upload.

**What it did:** it hid all 10,000 ms of the upload's delay, and blamed conversion's 898 ms. movienight prints `conversion stalls: 1, for 6.9s`.

### Bug 2: time is hidden for the first segment after a seek, if it was already on its way
```json
{"server": {"disk_bytes_per_second": 1000000000, "upload_bytes_per_second": 10000, "conversion_power": 100, "convert_ahead": 1},
 "titles": [{"name": "T", "segment_ms": 1000, "formats": [
   {"name": "4k", "codec": "hevc", "height": 2160, "segment_bytes": [9000, 9000]},
   {"name": "hd", "codec": "h264", "height": 1080, "segment_bytes": [9000, 9000], "recipe": {"from": "4k", "cost": 150}}]}],
 "viewers": [
   {"name": "Ann", "title": "T", "device": {"codecs": ["h264"], "max_height": 1080, "start_ms": 1000},
    "actions": [{"at_ms": 0, "press": "play"}, {"at_ms": 2500, "press": {"seek": 1000}}]}]}
```
**Right answer:** the seek's pause at 2,500, of 1,405 ms, has delays of 2 for the disk, 600 for conversion and 900 for the upload, so it's the upload's. NOTES.md says "Nothing is hidden for the first segment after a `play` or a seek". Nor is this time that a faster upload wouldn't save: at 10^9 bytes a second, the pause lasts 506 ms.

**What it did:** it hid all 900 ms of the upload's delay and 1 of the disk's, and blamed conversion. movienight prints `conversion seeks: 1, for 1.405s`.

### For the owner to decide
These are named in NOTES.md, README.md or scenario.go, but could mislead a keeper.
- **A 0 in a settings file silently means the default.** A keeper who sets `"settle_ms": 0`, for no wait, gets a minute. The sample then has 14, 45, 2 and 2 quality changes, where 1 gives 8, 77, 0 and 12. In the night of the cap ticket's case 1, `"start_ms": 0` starts Ann after 2.09 s, and 1 after 110 ms. Should movienight refuse a 0 that's written out?
- **A very small buffer is put down to the server.** In that night with a cap of 480, and `buffer_ms` and `start_ms` at 50, Ann has three "upload" stalls, and advice says to raise the upload fourfold. She needs a tenth of it, and has no stall with the usual buffer.
- **A cap below every format can cause stalls, for no real saving.** Add to that night a 480 format of 99,999 bytes a segment, converted at a cost of 150. With a cap of 360 she gets it all night, and stalls three times, though the stored sd is as short and only a byte larger. That's the ticket's tie-break. Should a stored format win?
- **NOTES.md's open question stands.** With a cap of 360, and a 360 format in a codec that she lacks, she gets sd, at 480. Nothing in the output says that the cap was exceeded.

### Tried, with nothing wrong
- The cap ticket's cases 1, 4, 6 and 7.
- 10,000 random nights with ties, seeks, holds, stops, ready segments and caps. A cap gave the same report as devices that take only the allowed formats, and reversing the viewers changed nothing for any of them. `was_shown` and the waste matched the showings. Each of 7,800 remedies saved just what it said, when I made its change by hand.
- Empty and 3 MB names, names with NULs, quotes and emoji, and numbers at the top of their ranges. Settings that were empty, cut short, doubled or misspelled were refused, and `-sample` can be piped back in.
- 200 goroutines at once, and 100,000 calls in a row, with no changed answer and no growth in memory.
- Size: 2,000 titles and 200,000 segments each take 2 s, 200 viewers 9 s, and 200,000 seeks 20 s. Advice takes 5 s on 200 formats, and 39 s on 50 viewers, as README.md says.

## 2027-01-09, at db217e0
A second review, of the same code. I called the library from Go, and ran movienight. There are two more bugs, and the two above are still open.

### Bug 3: stalls are blamed on a disk that's almost idle, even in the sample
```json
{"server": {"disk_bytes_per_second": 1000000000, "upload_bytes_per_second": 200000, "conversion_power": 40, "convert_ahead": 1},
 "titles": [{"name": "T", "segment_ms": 4000, "formats": [
   {"name": "4k", "codec": "hevc", "height": 2160, "segment_bytes": [1000000, 1000000, 1000000, 1000000]},
   {"name": "hd", "codec": "h264", "height": 720, "segment_bytes": [1000000, 1000000, 1000000, 1000000], "recipe": {"from": "4k", "cost": 50}}]}],
 "viewers": [{"name": "Ann", "title": "T", "device": {"codecs": ["h264"], "max_height": 1080}, "actions": [{"at_ms": 0, "press": "play"}]}]}
```
A 4 s segment takes 5 s to convert, 5 s to send, and 1 ms each time that it's read or written.

**Right answer:** Ann's three stalls are the upload's or conversion's, since neither can keep up. With both at their limits she never stalls. With the disk a thousand times as fast, her 3,008 ms of stalls become 3,006. With a `conversion_power` of 39 the program blames conversion, and with 41 the upload. This may follow the letter of NOTES.md's rule for hidden time, but the spec asks for the bottleneck behind each pause, and no owner would name this disk.

**What it did:** movienight prints `disk stalls: 3, for 3.008s`. The first stall lasts 1,003 ms. All 5,000 ms of its upload's delay is hidden, conversion has none, and the disk is blamed for the 1 ms of its 3 that isn't hidden.

It doesn't take round numbers. All four of the sample's disk stalls are like this. Uncle's at 2,442,026 lasts 600 ms, and is blamed on 14 ms at the disk, though sending that 4 s segment took 4,537 ms.

### Bug 4: a key that's written twice in a settings file silently mixes its two values
```json
{"server": {"disk_bytes_per_second": 10000000, "upload_bytes_per_second": 100000, "conversion_power": 100},
 "titles": [{"name": "T", "segment_ms": 4000, "formats": [{"name": "hd", "codec": "h264", "height": 1080, "segment_bytes": [600000, 600000]}]}],
 "viewers": [{"name": "Bo", "title": "T", "is_at_home": true, "device": {"codecs": ["h264"], "max_height": 1080}, "actions": [{"at_ms": 0, "press": "play"}]}],
 "viewers": [{"name": "Ann", "title": "T", "device": {"codecs": ["h264"], "max_height": 1080}, "actions": [{"at_ms": 0, "press": "play"}]}]}
```
A keeper has pasted in a second list of viewers. Ann is away, and her 4 s segments take 6 s to send.

**Right answer:** a refusal, as a misspelled key gets. Even if the last list simply won, Ann would start after 6.06 s and stall for 2.06 s on the upload, as she does when Bo's line is deleted.

**What it did:** it dropped Bo and gave Ann his `is_at_home`, which makes a night that neither list describes. movienight exits with 0, and says that she started after 60 ms and never stalled. A second `actions` in one viewer is also accepted, and the first list's `play` is lost.

### For the owner to decide
- **When only the disk can't keep up, something else can get all the blame.** Both nights are bug 3's, with an upload of 625,000 and a power of 200, and in both, advice does say to raise the disk. Should the blame agree?
  - The disk reads 3,000,000, and the segments are 12,000,000 bytes in 4k and 2,000,000 in hd. Each needs 5.3 s of the disk and 1 s of conversion, and all three stalls are put down to conversion. Four times the disk ends them, and no conversion power does.
  - The disk reads 2,000,000, there are 40 segments of 4,000,000 and 2,000,000 bytes, and Bo watches too, at home. Ann's 39 stalls, of 77 s in all, are put down to the upload. The fastest upload saves 33 ms of that, and the fastest disk all of it. NOTES.md names this gap.
- **A short rewind throws the whole buffer away.** NOTES.md says "A seek keeps the buffer from its target on", but a seek to an earlier segment keeps none of it, and a test expects that. Let the sample's Grandma watch alone, play at 0, and seek to 590,000 at 600,000. Seven segments that are all after the target go unseen and are fetched again, and 7.5 MB of upload is wasted. Should the player change, or the sentence?

### Tried, with nothing wrong
- The format of each of 152,000 requests, in 5,000 random nights with seeks, holds, stops, ties and ready segments, against a player that I wrote from NOTES.md's rules. None was made with a full buffer.
- Settings that were missing, null, negative or too large were refused with the setting's path. So were `null` and `{}`. A night with no viewers, one cut off by `until_ms`, and a seek to the very end gave the right summaries.
- Calling it from another Go module, by a `replace`.
- Size: advice on the sample with 400 more titles that nobody watches, 100 viewers one after another, 80,000 seeks, and a `convert_ahead` of 10^9 each take under 2 s.

I found the wrong blame by comparing it with what making each resource as fast as possible saves, on about 6,000 steady nights.
