# Four Screens, One Server
A library that shows why movie night stalls. It simulates video players that buffer, seek and switch quality while they share a home server's conversion power, disk and upload speed. You give it invented titles, devices and viewers' actions, and it returns each pause with its bottleneck, each quality change, and the work that nobody saw. It can also say what would end the stalls. It's written in Stet, and called from Go.

## Try it
You need Stet, Go 1.24 or later, and a C compiler for cgo.
```sh
stet release --lib c fourscreens.stet -o hosts/go/lib
cd hosts/go
go run ./cmd/movienight
```
```text
             0s                                                              1h50m37s
Living room  ▂▄▄▄▄▄▄▄▄▆▆▆▆▆▆▆▆▂▂▂▂▂▂▂▂▄▂▂▂▂▂▂▂▂▂▂▂▂▂▂▂▂▂▂▄▄  ▄▄▂▂▂▄▄▂▆▆▆▆▆▆▄▄▄▄▆▆▆▆
                                CCCCC    CCCCCCCCCCCCCC
Grandma            ▂▂▄▄▄▄▄▄▄▄▄▂▂▂▂▂▂▂▂▂▂▂▂▂▂▂▂▂▂▂▂▂▂▂▂▂▂▂▂▂▄▄▄▂▂▂▂▂▂▂▄▄▄▄▄▄▄▄▄▄▄▄▄▄▄▄
                   C              CCC        C
Cousin                       ▂▂▂▂▂▂▂▂▂▂▂▂▂▂▂▂▂▂▂▂▂▂▂▂▂▂▂
                             CCCCCCCC    CCCCCCCCCCCCCC
Uncle                                  ▂▂▂▂▂▂▂▂▂▂▂▂▂▂▂▂▂▂▄▂▂▂▂▂▂▂▂▂▂▂
                                       CCCCCCCCCCCCCCCC
Picture: ▂ under 720, ▄ 720, ▆ 1080, █ 2160. Stalls: D disk, C conversion, U upload.

Living room (finished): waited 1.634s to start or seek, quality changes: 14
  conversion starts: 1, for 1.634s
  conversion stalls: 310, for 2m27s
Grandma (finished): waited 961ms to start or seek, quality changes: 45
...
```
If you pass a build on, include hosts/go/lib/fourscreens.licenses.txt, which the release writes.

To try another server, save the settings, edit them, and run that file:
```sh
go run ./cmd/movienight -sample > night.json
go run ./cmd/movienight night.json
```
A file is refused if it has the same key twice in one object, even as `cost` and `Cost`. So is one that has 0 for `buffer_ms`, `start_ms`, `settle_ms` or `until_ms`. Write at least 1, or leave it out for the default. In a Go program, zero does mean the default.

Every pause is put down to the server's disk, conversion or upload. A very small `buffer_ms`, such as less than a segment, can cause stalls by itself, and those are put down to the server too.

The blame won't always name what to upgrade. When two resources can't keep up, only one is named, and a crowded disk's stalls can be put down to conversion or the upload. [`-advise`](#ask-what-would-help) is what says which change helps.

A player rides out a dip in its speed for as long as it can keep half of its buffer. Once it has stepped down in quality, it waits for its device's `settle_ms` before it steps up. That's a minute unless you set it.

To convert some of a format before the night, set its recipe's `ready_segments`. That many of its first segments are then downloaded like stored ones.

To cap the picture that the server sends out of the house, set its `max_away_height` (`MaxAwayHeight` in Go):
```json
"server": {"disk_bytes_per_second": 50000000, "upload_bytes_per_second": 625000, "conversion_power": 80, "max_away_height": 480}
```
Viewers who aren't at home then choose only among formats that are no taller, even if that means waiting for conversions. Anyone who can play nothing that short gets the shortest format that they can play, for the whole night. Left out, or 0, there's no cap. Advice keeps the cap as you set it.

## Ask what would help
```sh
go run ./cmd/movienight -advise night.json
```
```text
As it is: waited 8m49s, stalls: 831, average height: 603
Raise conversion_power to 120: saves 8m27s, stalls: 6, average height: 724
Prepare 480p of The Long Thaw (1091.7 MB, takes 41m27s): saves 8m21s, stalls: 13, average height: 654
Prepare 480p of Otters at Large (509.6 MB, takes 18m46s): saves 6m13s, stalls: 197, average height: 604
...
```
Without a file, it takes the sample. It tries preparing each format, raising the disk, the conversion power and the upload, and doing without each viewer, and lists the changes that save waiting. Each is tried alone, so savings don't add up. A remedy may also bring more stalls or a lower picture, which its line shows.

Advice runs the night once as it is, once for each format that it could prepare, up to twelve times for the raises, and once for each viewer. So its time grows in step with the length of the titles and the number of such formats, and with the cube of the number of viewers. The sample takes a fifth of a second, 25 viewers of its titles about 7 seconds, and 50 about 40.

## Call it from Go
The module in hosts/go is named `fourscreens`. From another module, point a `replace` at that folder. With `import fs "fourscreens"`:
```go
watch := func(name string, atMs int64) fs.Viewer {
	return fs.Viewer{
		Name: name, Title: "Otters",
		Device:  fs.Device{Codecs: []string{"h264"}, MaxHeight: 1080},
		Actions: []fs.Action{{AtMs: atMs, Press: fs.Play}},
	}
}
report, err := fs.Run(fs.Scenario{
	Server: fs.Server{DiskBytesPerSecond: 50e6, UploadBytesPerSecond: 1e6, ConversionPower: 100},
	Titles: []fs.Title{{Name: "Otters", SegmentMs: 4000, Formats: []fs.Format{
		{Name: "HD", Codec: "h264", Height: 1080, SegmentBytes: []int64{3e6, 3e6}},
	}}},
	Viewers: []fs.Viewer{watch("Ann", 0), watch("Bo", 3060)},
})
if err != nil {
	log.Fatal(err)
}
for _, pause := range report.Viewers[0].Pauses {
	fmt.Println(pause.Reason, "at", pause.AtMs, "for", pause.DurationMs, "ms:", pause.Bottleneck)
}
```
```text
start at 0 for 3060 ms: upload
stall at 7060 for 2120 ms: upload
```
`fs.Advise` takes the same scenario, and returns the night's scores and the remedies.

[scenario.go](hosts/go/scenario.go) describes every setting, [report.go](hosts/go/report.go) every result of a run, including the requests and showings that a graph needs, and [advice.go](hosts/go/advice.go) the advice. [NOTES.md](NOTES.md) has the rules that the server, the players and advice follow.

A scenario that makes no sense is refused with the reason, as when a viewer can't play any format of their title, or a name isn't UTF-8. So that totals fit in 64 bits, times go up to 10^9 ms (11 days), sizes and speeds up to 10^12 bytes, and conversion power up to 10^9. Four viewers of a film take under a tenth of a second. The time grows with the square of the number of viewers, and 50 who watch for three hours take several seconds.

## What's proved
These hold for every scenario. [rules.stet](src/rules.stet) states those that can be read from a scenario and its report, and the rest are stated beside the code that keeps them. A *showing* is an unbroken stretch of video on the screen, and a *job* is a download or a conversion that the server is working on.
- **Only what has arrived is shown.** Each showing lies within one segment, which had by then been read in full, and sent in full unless the viewer is at home. If the segment needed converting, none of it was read or sent until the whole conversion was done.
- **A title is shown in order.** The first showing starts at 0, and each later one where the last one ended, unless the viewer pressed seek in between. Then it starts at the target of their last seek. No showing goes on past a seek.
- **No unplayable format is requested.** Each request names a format of the viewer's title whose codec and height, as you gave them, suit the viewer's device.
- **A viewer who's away keeps to the cap.** None of their requests is for a format taller than `max_away_height`, unless they can play none that's within it. Then every request is for the shortest that they can play, with a tie going to the smallest average segment, and then to the one listed first.
- **A player waits before stepping up again.** Once it has stepped down to a worse format, it doesn't step up until `settle_ms` have passed. That holds whatever buttons are pressed. A step is a change from one request to the next, even if either never arrived, and NOTES.md says which format is better.
- **A conversion is shared.** A segment is converted to a format at most once, and the conversion is never dropped, set back or started again. It's one job on the server, and the viewers who are waiting for it have no jobs of their own.
- **A ready segment is never converted during the night.**
- **The server is divided evenly, and never overdrawn.** A resource that any job needs is handed out in full. Up to 16 jobs get exactly equal shares of it, however small its number is. Among more, shares differ by at most 1/720,720 of a unit, with the larger ones first. The work that's done never exceeds what the disk, the conversion power and the upload had time for.
- **No wait goes unreported.** In each millisecond that a player is playing, it either shows video or is in a reported pause, and no other time is in a pause.
- **A pause is blamed on its longest delay, leaving out hidden time.** Its delays are the time spent on the disk, conversion and the upload, and they add up to at least its length. Hidden time (`hidden_ms`) is reading or sending that's excused because a conversion was late anyway. Conversion's own delay is never hidden, and a viewer who requests only stored or ready segments has no hidden time. For anyone else, only the limits below are proved, so it isn't proved that the right resource is blamed.
- **A download's hidden time has limits.** Its reading and its sending are each hidden for no longer than a segment lasts, and no longer than its conversion had been worked on when it was requested. While a player waits for its first segment after starting or seeking, none of that download's time is hidden, even if it was requested before the seek. Counting the time that a conversion is worked on, and carrying a download's hidden time into the report's pauses, are only tested.
- **A download or a conversion is marked `was_shown` exactly when someone saw some of it.** If a viewer downloads a segment twice in the same format, it's only tested that the report marks the right one.
- **Advice is true.** The night's scores, for the whole night and for each viewer, are those of its report. Making a remedy's change, and no other, gives a night that isn't refused and has exactly the remedy's scores. Its viewers wait less than they did before by exactly the saving. Every saving is above zero, and none is larger than the one before it. Which remedies are found is only tested.
- **A run ends, and so does advice.** A run ends before `until_ms` only if nobody is playing and no action is still to come.
- **A scenario whose numbers are in range is refused exactly when it makes no sense,** by a run and by advice alike. No cap of 0 or more causes a refusal. It makes no sense if:
  - two titles, two viewers or two formats of a title have the same name
  - a title is empty or over 10^9 ms long, or its formats have different numbers of segments
  - a recipe's source isn't a stored format of its title, or it has more segments ready than the title has
  - a viewer's title is missing or has nothing that they can play, they seek past its end, or their `start_ms` is above their `buffer_ms`

The proofs cover the simulation and the advice, but not the JSON and Go code that carries a scenario in and an answer out. They say nothing about a run that a failed check cuts short (see the last section).

## What's only tested
- What `play`, `hold` and `stop` do, which seek wins if two are in the same millisecond, and what a seek keeps of the buffer.
- When a player makes a request, and when it has enough video to end a pause. So it's only tested that a viewer who just presses play sees the whole title.
- That a job makes full use of its share, the order of the jobs, and which segments are converted ahead.
- A pause's position and reason, which resource each delay is put down to, `most_jobs`, and ties for the bottleneck.
- How much of the disk's and the upload's delays is hidden within those limits, for a viewer who requests any segment that needs converting.
- Which format a player picks, when it rides out a dip, that it does step up once its wait is over, and the list of quality changes. So it's only tested that a cap takes away no format that's within it, and none from a viewer at home.
- Adding up the work, and the part of it that's wasted. Only the limit on the total is proved.
- Which changes advice tries, which raise it keeps, that it leaves out no other remedy that helps, the order of ties, and the price of preparing a format.
- That a run's time grows in step with the length of a title.
- The rest of the report, such as outcomes and when conversions start, the refusal of a number that's out of its range, and the wording of refusals.

Those are tested on examples worked by hand, and on made-up nights. A second simulator goes through each night one millisecond at a time, and has to give the same report in every field. Advice has to match a plain version that edits the settings and reads each report. Reading and writing JSON, the Go package and the command have their own tests, which try every setting twice over and as 0.

## What's checked as it runs
Indexes and arithmetic that aren't proved safe are checked as they run, and so is the rule that a player shows no more than is left of its segment. If one of those checks failed, `Run` or `Advise` would return an error. The tests try numbers of every size, up to the ends of their ranges.
