# Four Screens, One Server
A library that shows why movie night stalls. It simulates video players that buffer, seek and switch quality while they share a home server's conversion power, disk and upload speed. You give it invented titles, devices and viewers' actions, and it returns each pause with its bottleneck, each quality change, and the work that nobody saw. It's written in Stet, and called from Go.

## Try it
You need Stet, Go 1.24 or later, and a C compiler for cgo.
```sh
stet release --lib c fourscreens.stet -o hosts/go/lib
cd hosts/go
go run ./cmd/movienight
```
```text
             0s                                                               1h50m1s
Living room  ▂▄▄▄▄▄▄▂▄▆▆▄▄▂▂▄▂▂▂▂▂▂▂▂▂▂▂▂▂▂▂▂▂▂▂▂▂▂▂▂▂▂▂▂▂▂   ▂▂▂▂▂▂▂▄▄▂▄▄▄▆▄▂▂▄▄▄▂
                                            CCCCCCCCCCC
Grandma            ▂▂▄▄▄▄▄▄▂▂▂▂▂▂▂▂▂▂▂▂▂▂▂▂▂▂▂▂▂▂▂▂▂▂▂▂▂▂▂▂▂▂▂▂▂▂▂▂▂▂▂▂▄▄▄▂▄▂▂▂▂▂▂▂▄▄
                   C
Cousin                       ▂▂▂▂▂▂▂▂▂▂▂▂▂▂▂▂▂▂▂▂▂▂▂▂▂▂
                             CCCC CC      UUUCUCUUUCUCC
Uncle                                  ▂▂▂▂▂▂▂▂▂▂▂▂▂▂▂▂▂▂▂▂▂▂▂▂▂▂▂▂▂▂
                                       UCUCUUCUUCCUCUCC
Picture: ▂ under 720, ▄ 720, ▆ 1080, █ 2160. Stalls: D disk, C conversion, U upload.

Living room (finished): waited 1.634s to start or seek, quality changes: 24
  conversion stalls: 168, for 1m19s
Grandma (finished): waited 961ms to start or seek, quality changes: 315
...
```
To try another server, save the settings, edit them, and run that file:
```sh
go run ./cmd/movienight -sample > night.json
go run ./cmd/movienight night.json
```

## Call it from Go
The module in hosts/go is named `fourscreens`. From another module, point a `replace` at that folder. With `import fs "fourscreens"`:
```go
watch := func(name string, atMs int64) fs.Viewer {
	return fs.Viewer{
		Name: name, Title: "Otters",
		Device:  fs.Device{Codecs: []string{"h264"}, MaxHeight: 1080},
		Actions: []fs.Action{{AtMs: atMs, Press: fs.Play}},
	}
}
report, err := fs.Run(fs.Scenario{
	Server: fs.Server{DiskBytesPerSecond: 50e6, UploadBytesPerSecond: 1e6, ConversionPower: 100},
	Titles: []fs.Title{{Name: "Otters", SegmentMs: 4000, Formats: []fs.Format{
		{Name: "HD", Codec: "h264", Height: 1080, SegmentBytes: []int64{3e6, 3e6}},
	}}},
	Viewers: []fs.Viewer{watch("Ann", 0), watch("Bo", 3060)},
})
if err != nil {
	log.Fatal(err)
}
for _, pause := range report.Viewers[0].Pauses {
	fmt.Println(pause.Reason, "at", pause.AtMs, "for", pause.DurationMs, "ms:", pause.Bottleneck)
}
```
```text
start at 0 for 3060 ms: upload
stall at 7060 for 2120 ms: upload
```
[scenario.go](hosts/go/scenario.go) describes every setting, and [report.go](hosts/go/report.go) every result, including the requests and showings that a graph needs. [NOTES.md](NOTES.md) has the rules that the server and the players follow.

A scenario that makes no sense is refused with the reason, as when a viewer can't play any format of their title. So that totals fit in 64 bits, times go up to 10^9 ms (11 days), sizes and speeds up to 10^12 bytes, and conversion power up to 10^9. Four viewers of a film take under a tenth of a second. The time grows with the square of the number of viewers, and 50 who watch for three hours take about six seconds.

## What's proved
- A player shows only segments whose download has done all of its reading and sending, and a download starts with the whole segment to do.
- It shows a title from the start and in order, with nothing skipped or repeated, except after a seek.
- It never requests a format whose codec it lacks, or that's too tall for it.
- A segment's conversion to a format is never dropped, set back or started again, and a second viewer who needs it adds no job to the server's.
- The shares of the disk, the conversion power and the upload never add up to more than the server has, and a job advances by no more than the share that it's given.
- Of the delays recorded for a pause, none is longer than its bottleneck's.

## What's only tested
- Giving each job its own share, making a download wait for its conversion, and copying the players' records into the report.
- When pauses begin and end, the delays recorded for them, the choice of quality, and wasted work.
- That a run ends, and that a viewer who only presses play sees the whole title.

Those are tested on examples worked by hand, and on made-up nights, which are checked against the rules and against a second simulator that goes one millisecond at a time. The Go package and command have their own tests. Indexes and arithmetic that aren't proved safe are checked as they run, and if one failed, `Run` would return an error.
