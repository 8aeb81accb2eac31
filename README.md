# Four Screens, One Server
This program is for someone who runs a home media server, and wants to know why movie night stalls when relatives tune in. It simulates video players that buffer, seek and switch quality while they share the server's disk, conversion power and upload speed. No real video is involved. You describe a night, and it reports each pause with its bottleneck, each change in quality, and the work that nobody saw. It can also say what would shorten the waiting.

The simulator is a library that's written in Stet and called from Go. It comes with a small Go command, `movienight`, which reads a settings file and draws the night. The simulator's main rules are [proved](#whats-proved) for every night, and the rest are [tested](#whats-only-tested).

## Run a night
You need Stet, Go 1.24 or later, and a C compiler for cgo. First build the library, and go to the folder where the other commands are run:
```sh
stet release --lib c fourscreens.stet -o hosts/go/lib
cd hosts/go
```
That folder has a whole settings file, [ann_and_bo.json](hosts/go/ann_and_bo.json). Its title is two segments of four seconds each. Ann starts to watch it, and Bo joins her about three seconds later.
```json
{
  "server": {"disk_bytes_per_second": 50000000, "upload_bytes_per_second": 1000000, "conversion_power": 100},
  "titles": [
    {"name": "Otters", "segment_ms": 4000, "formats": [
      {"name": "HD", "codec": "h264", "height": 1080, "segment_bytes": [3000000, 3000000]}
    ]}
  ],
  "viewers": [
    {"name": "Ann", "title": "Otters", "device": {"codecs": ["h264"], "max_height": 1080},
      "actions": [{"at_ms": 0, "press": "play"}]},
    {"name": "Bo", "title": "Otters", "device": {"codecs": ["h264"], "max_height": 1080},
      "actions": [{"at_ms": 3060, "press": "play"}]}
  ]
}
```
This command runs it:
```sh
go run ./cmd/movienight ann_and_bo.json
```
```text
     0s                                                                17.18s
Ann              ▆▆▆▆▆▆▆▆▆▆▆▆▆▆▆▆▆▆        ▆▆▆▆▆▆▆▆▆▆▆▆▆▆▆▆▆▆
                                  UUUUUUUUUU
Bo                                         ▆▆▆▆▆▆▆▆▆▆▆▆▆▆▆▆▆▆▆▆▆▆▆▆▆▆▆▆▆▆▆▆▆▆

Picture: ▂ under 720, ▄ 720, ▆ 1080, █ 2160. Stalls: D disk, C conversion, U upload.

Ann (finished): waited 3.06s to start or seek, quality changes: 0
  upload starts: 1, for 3.06s
  upload stalls: 1, for 2.12s
Bo (finished): waited 6.12s to start or seek, quality changes: 0
  upload starts: 1, for 6.12s
Wasted: 0.0 MB of disk traffic, 0s of conversion, 0.0 MB of upload
```
Time runs from left to right, and each viewer has two rows. The first shows the height of their picture, and the second shows what any stall was blamed on. A *pause* is any wait for video, and a *stall* is a pause that comes from running out of it. Here the upload can keep up with one viewer but not with two, so Ann stalls for 2.12 seconds once Bo has joined.

To try a night of your own, copy that file and change its [settings](#settings). There's also a larger sample, in which three relatives disturb a film in the living room. `movienight` runs that one if you name no file, and `go run ./cmd/movienight -sample > night.json` saves its settings, which take over 12,000 lines.

## Ask what would help
```sh
go run ./cmd/movienight -advise ann_and_bo.json
```
```text
As it is: waited 11.3s, stalls: 1, average height: 1080
Raise upload_bytes_per_second to 4000000: saves 9.68s, stalls: 0, average height: 1080
Without Ann: saves 3.06s, stalls: 0, average height: 1080
Without Bo: saves 2.12s, stalls: 0, average height: 1080
Raise disk_bytes_per_second to 200000000: saves 345ms, stalls: 1, average height: 1080
```
Advice tries preparing each format, which means converting all of it before the night. It also tries raising the disk, the conversion power and the upload, and doing without each viewer. It lists the changes that save waiting. Each is tried alone, with every other setting as you gave it, so savings don't add up. A remedy may also bring more stalls or a lower picture, which its line shows.

**Try nearby values before you buy anything.** A saving is exact for the two nights that were run, but on a crowded server it can be luck. With a `max_away_height` of 480, the sample's advice says that a disk of 62,500,000 bytes a second saves 4m50s. Yet with that cap, disks within 1% of the sample's own 50,000,000 give anything from 248 to 547 seconds of waiting. So run a few values near the one that you have, and a few near the one that's advised, and see whether the difference holds.

## What a pause is blamed on
Every pause is put down to the server's disk, conversion or upload, and that resource is called its *bottleneck*. It's the one where the late video spent the longest, leaving out *hidden time*. That is reading or sending which is excused, because the player would otherwise only have waited longer for a conversion. [NOTES.md](NOTES.md) has the exact rule.

The blame won't always name what to upgrade, so use [`-advise`](#ask-what-would-help) to find which change helps.
- When two resources can't keep up, only one is named.
- When downloads and conversions crowd the same disk, its stalls can be put down to conversion or the upload, though faster sending only adds to the crowd.
- A very small `buffer_ms`, such as less than a segment, can cause stalls by itself, and those are put down to the server too.

## Settings
A settings file has a `server`, a list of `titles` and a list of `viewers`. Times are in milliseconds, and every number is a whole one.

| Where | Setting | What it means |
|-|-|-|
| The file | `until_ms` | The night ends then, or sooner if nothing more can happen. The default is 10^9. |
| `server` | `disk_bytes_per_second`, `upload_bytes_per_second` | These are the speeds that all the viewers share. |
| | `conversion_power` | This can be in any unit, as long as each recipe's `cost` uses the same one. |
| | `convert_ahead` | The server converts up to this many segments past one that it's reading or sending. The default is 0. |
| | `max_away_height` | This is the *cap* on the picture of viewers who aren't at home. If it's left out, or 0, there's no cap. |
| A title | `name`, `segment_ms`, `formats` | A title is cut into segments that each last `segment_ms`, and comes in one or more formats. |
| A format | `name`, `codec`, `height`, `segment_bytes` | The list gives the size of each segment. |
| | `recipe` | A format that has one is converted when it's needed. One that has none is stored on the disk. |
| A recipe | `from`, `cost` | These name the stored format to convert from, and the power that converts a second of video in a second. |
| | `ready_segments` | This many of the format's first segments were converted before the night, and are downloaded like stored ones. The default is 0. |
| A viewer | `name`, `title`, `device`, `actions` | A viewer watches one title, and does nothing until they press play. |
| | `is_at_home` | If this is `true`, the viewer doesn't use the upload, and the cap doesn't apply. |
| A device | `codecs`, `max_height` | These say which formats it can play. |
| | `buffer_ms` | It downloads while it holds less video than this. The default is 30,000. |
| | `start_ms` | A pause lasts until it holds this much video, or the rest of the title. The default is 4,000. |
| | `settle_ms` | Once it has stepped down in quality, it waits this long before it steps up. The default is 60,000. |
| An action | `at_ms`, `press` | The button is `"play"`, `"hold"`, `"stop"` or a seek such as `{"seek": 4000}`. On hold, a player keeps downloading, while a stop empties its buffer. |

Under a cap, viewers who are away choose only among formats that are no taller, even if that means waiting for conversions. Anyone who can play nothing that short gets the shortest format that they can play, for the whole night.

## What's refused
A night that makes no sense is refused with the reason, as when a viewer can't play any format of their title. [What's proved](#whats-proved) ends with the full list. A name or a codec that isn't UTF-8 is refused too.

So is a number that's out of its range. None may be negative, and only `at_ms`, a seek, `convert_ahead`, `max_away_height` and `ready_segments` may be 0. So that totals fit in 64 bits, times go up to 10^9 ms (11 days), sizes and speeds up to 10^12 bytes, and conversion power and costs up to 10^9.

`movienight` also refuses a file that it might otherwise misread:
- A key has to be one of the settings.
- No object may have the same key twice, even with equal values, or as `cost` and `Cost`.
- `buffer_ms`, `start_ms`, `settle_ms` and `until_ms` can't be 0. Write at least 1, or leave the setting out for its default.

When it refuses a file, with or without `-advise`, it gives the reason on standard error, prints nothing else, and exits with 1.

## How long it takes
Four viewers of a film take under a tenth of a second. The time grows with the square of the number of viewers, and 50 who watch for three hours take several seconds.

Advice runs the night once as it is, once for each format that it could prepare, up to twelve times for the raises, and once for each viewer. So its time grows in step with the length of the titles and the number of such formats, and with the cube of the number of viewers. The sample takes a fifth of a second, 25 viewers of its titles about 7 seconds, and 50 about 40.

## Call it from Go
The module in hosts/go is named `fourscreens`. From another module, point a `replace` at that folder. With `import fs "fourscreens"`, this runs the night of Ann and Bo:
```go
watch := func(name string, atMs int64) fs.Viewer {
	return fs.Viewer{
		Name: name, Title: "Otters",
		Device:  fs.Device{Codecs: []string{"h264"}, MaxHeight: 1080},
		Actions: []fs.Action{{AtMs: atMs, Press: fs.Play}},
	}
}
report, err := fs.Run(fs.Scenario{
	Server: fs.Server{DiskBytesPerSecond: 50e6, UploadBytesPerSecond: 1e6, ConversionPower: 100},
	Titles: []fs.Title{{Name: "Otters", SegmentMs: 4000, Formats: []fs.Format{
		{Name: "HD", Codec: "h264", Height: 1080, SegmentBytes: []int64{3e6, 3e6}},
	}}},
	Viewers: []fs.Viewer{watch("Ann", 0), watch("Bo", 3060)},
})
if err != nil {
	log.Fatal(err)
}
for _, pause := range report.Viewers[0].Pauses {
	fmt.Println(pause.Reason, "at", pause.AtMs, "for", pause.DurationMs, "ms:", pause.Bottleneck)
}
```
```text
start at 0 for 3060 ms: upload
stall at 7060 for 2120 ms: upload
```
`fs.Advise` takes the same scenario, and returns the night's scores and the remedies. In a Go program, a zero for `BufferMs`, `StartMs`, `SettleMs` or `UntilMs` means the default.

[scenario.go](hosts/go/scenario.go) describes every setting, [report.go](hosts/go/report.go) every result of a run, including the requests and showings that a graph needs, and [advice.go](hosts/go/advice.go) the advice. [NOTES.md](NOTES.md) has the rules that the server, the players and advice follow.

If you pass a build on, include hosts/go/lib/fourscreens.licenses.txt, which the release writes.

## What's proved
These hold for every scenario, which is the library's word for a night's settings. [rules.stet](src/rules.stet) states those that can be read from a scenario and its report, and the rest are stated beside the code that keeps them. A *showing* is an unbroken stretch of video on the screen, and a *job* is a download or a conversion that the server is working on.
- **Only what has arrived is shown.** Each showing lies within one segment, which had by then been read in full, and sent in full unless the viewer is at home. If the segment needed converting, none of it was read or sent until the whole conversion was done.
- **A title is shown in order.** The first showing starts at 0, and each later one where the last one ended, unless the viewer pressed seek in between. Then it starts at the target of their last seek. No showing goes on past a seek.
- **No unplayable format is requested.** Each request names a format of the viewer's title whose codec and height, as you gave them, suit the viewer's device.
- **A viewer who's away keeps to the cap.** None of their requests is for a format taller than `max_away_height`, unless they can play none that's within it. Then every request is for the shortest that they can play, with a tie going to the smallest average segment, and then to the one listed first.
- **A player waits before stepping up again.** Once it has stepped down to a worse format, it doesn't step up until `settle_ms` have passed. That holds whatever buttons are pressed. A step is a change from one request to the next, even if either never arrived, and NOTES.md says which format is better.
- **A conversion is shared.** A segment is converted to a format at most once, and the conversion is never dropped, set back or started again. It's one job on the server, and the viewers who are waiting for it have no jobs of their own.
- **A ready segment is never converted during the night.**
- **The server is divided evenly, and never overdrawn.** A resource that any job needs is handed out in full. Up to 16 jobs get exactly equal shares of it, however small its number is. Among more, shares differ by at most 1/720,720 of a unit, with the larger ones first. The work that's done never exceeds what the disk, the conversion power and the upload had time for.
- **No wait goes unreported.** In each millisecond that a player is playing, it either shows video or is in a reported pause, and no other time is in a pause.
- **A pause is blamed on its longest delay, leaving out hidden time.** Its delays are the time spent on the disk, conversion and the upload, and they add up to at least its length. Hidden time (`hidden_ms`) is reading or sending that's excused because a conversion was late anyway. Conversion's own delay is never hidden, and a viewer who requests only stored or ready segments has no hidden time. For anyone else, only the limits below are proved, so it isn't proved that the right resource is blamed.
- **A download's hidden time has limits.** Its reading and its sending are each hidden for no longer than a segment lasts, and no longer than its conversion had been worked on when it was requested. While a player waits for its first segment after starting or seeking, none of that download's time is hidden, even if it was requested before the seek. Counting the time that a conversion is worked on, and carrying a download's hidden time into the report's pauses, are only tested.
- **A download or a conversion is marked `was_shown` exactly when someone saw some of it.** If a viewer downloads a segment twice in the same format, it's only tested that the report marks the right one.
- **Advice is true.** The night's scores, for the whole night and for each viewer, are those of its report. Making a remedy's change, and no other, gives a night that isn't refused and has exactly the remedy's scores. Its viewers wait less than they did before by exactly the saving. Every saving is above zero, and none is larger than the one before it. Which remedies are found is only tested.
- **A run ends, and so does advice.** A run ends before `until_ms` only if nobody is playing and no action is still to come.
- **A scenario whose numbers are in range is refused exactly when it makes no sense,** by a run and by advice alike. No cap of 0 or more causes a refusal. It makes no sense if:
  - two titles, two viewers or two formats of a title have the same name
  - a title is empty or over 10^9 ms long, or its formats have different numbers of segments
  - a recipe's source isn't a stored format of its title, or it has more segments ready than the title has
  - a viewer's title is missing or has nothing that they can play, they seek past its end, or their `start_ms` is above their `buffer_ms`

The proofs cover the simulation and the advice, but not the JSON and Go code that carries a scenario in and an answer out. They say nothing about a run that a failed check cuts short (see [below](#whats-checked-as-it-runs)).

## What's only tested
- It's only tested what `play`, `hold` and `stop` do, which seek wins if two are in the same millisecond, and what a seek keeps of the buffer.
- Tests check when a player makes a request, and when it has enough video to end a pause. So it's only tested that a viewer who just presses play sees the whole title.
- They check that a job makes full use of its share, the order of the jobs, and which segments are converted ahead.
- They check a pause's position and reason, which resource each delay is put down to, `most_jobs`, and ties for the bottleneck.
- For a viewer who requests any segment that needs converting, it's only tested how much of the disk's and the upload's delays is hidden within the limits above.
- Tests check which format a player picks, when it rides out a dip in its speed, that it does step up once its wait is over, and the list of quality changes. So it's only tested that a cap takes away no format that's within it, and none from a viewer at home.
- Adding up the work, and the part of it that's wasted, is only tested. Just the limit on the total is proved.
- Tests check which changes advice tries, which raise it keeps, that it leaves out no other remedy that helps, the order of ties, and the price of preparing a format.
- It's only tested that a run's time grows in step with the length of a title.
- The rest of the report, such as outcomes and when conversions start, is only tested. So are the refusal of a number that's out of its range, and the wording of refusals.

Those are tested on examples worked by hand, and on made-up nights. A second simulator goes through each night one millisecond at a time, and has to give the same report in every field. Advice has to match a plain version that edits the settings and reads each report. Reading and writing JSON, the Go package and the command have their own tests, which try every setting twice over and as 0.

## What's checked as it runs
Indexes and arithmetic that aren't proved safe are checked as they run, and so is the rule that a player shows no more than is left of its segment. If one of those checks failed, `Run` or `Advise` would return an error. The tests try numbers of every size, up to the ends of their ranges.

## Find your way around the code
Some things have one name as a caller gives them, and another inside the library.

| In these pages | As a caller gives it | Inside the library |
|-|-|-|
| a night | A `Scenario` is its settings. | An `Evening` is its state while it runs, and ends up as a `Report`. |
| a title | A `Title` hasn't been checked. | A `Film` is one that has. |
| a format | A `Format` has a `Recipe`, which names what it's converted from. | An `Encoding` is one that has been checked, and its `Source` gives that format's position. |
| a viewer | A `Viewer` has a device and actions. | A `Player` carries those actions out. |

[fourscreens.stet](fourscreens.stet) has the library's entry points. Read the modules in src/ in this order. `stet doc FILE --code` prints one without its proofs.
1. `scenario` is what comes in, and `catalog` checks it.
2. `evening` is the main loop, which jumps from one of the `events` to the next. Each time, the players decide, a `plan` lists what the server has to do, and time passes.
3. `jobs` divides the server among the `conversions` and `downloads` in that plan.
4. `player` is one viewer's screen. It takes their `actions`, keeps its buffer in `playback`, and chooses formats by `quality`.
5. `pauses` records the waiting and what's blamed for it, and `hidden` says what's excused.
6. `report` is what goes out, and `waste` adds up its work. `rules` states what's proved of it, by the lemmas in proofs/.
7. `advice` makes each of the `changes`, runs that night, and compares its `score`.

A module's own tests are beside it, and src/samples.tests has the small nights that they share. The tests in tests/ run whole nights, with a file for each subject. Among them, nights.tests makes up nights, and model.tests and advice_model.tests are the second simulator and the plain version of advice. hosts/go has the Go package, and the command is in its cmd/movienight.

To check a change, run `stet prove --thorough` and then `stet test --thorough --scripts`, which includes the Go tests.
