package fourscreens_test

import (
	"fmt"
	"log"

	fs "fourscreens"
)

func annAndBo() fs.Scenario {
	watch := func(name string, atMs int64) fs.Viewer {
		return fs.Viewer{
			Name: name, Title: "Otters",
			Device:  fs.Device{Codecs: []string{"h264"}, MaxHeight: 1080},
			Actions: []fs.Action{{AtMs: atMs, Press: fs.Play}},
		}
	}
	return fs.Scenario{
		Server: fs.Server{DiskBytesPerSecond: 50e6, UploadBytesPerSecond: 1e6, ConversionPower: 100},
		Titles: []fs.Title{{Name: "Otters", SegmentMs: 4000, Formats: []fs.Format{
			{Name: "HD", Codec: "h264", Height: 1080, SegmentBytes: []int64{3e6, 3e6}},
		}}},
		Viewers: []fs.Viewer{watch("Ann", 0), watch("Bo", 3060)},
	}
}

func ExampleRun() {
	report, err := fs.Run(annAndBo())
	if err != nil {
		log.Fatal(err)
	}
	for _, pause := range report.Viewers[0].Pauses {
		fmt.Println(pause.Reason, "at", pause.AtMs, "for", pause.DurationMs, "ms:", pause.Bottleneck)
	}
	// Output:
	// start at 0 for 3060 ms: upload
	// stall at 7060 for 2120 ms: upload
}

func ExampleAdvise() {
	advice, err := fs.Advise(annAndBo())
	if err != nil {
		log.Fatal(err)
	}
	for _, remedy := range advice.Remedies {
		if name := remedy.Change.Without; name != nil {
			fmt.Println(*name, "costs the others", remedy.SavedMs, "ms")
		}
	}
	// Output:
	// Ann costs the others 3060 ms
	// Bo costs the others 2120 ms
}
