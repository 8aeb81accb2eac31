package main

import (
	"math/rand/v2"

	fs "fourscreens"
)

const (
	minute    = 60_000
	megabit   = 125_000 // In bytes.
	segmentMs = 4000
)

// sampleNight is a film in the living room, which three relatives disturb.
func sampleNight() fs.Scenario {
	screen := func(height int64) fs.Device { return fs.Device{Codecs: []string{"h264"}, MaxHeight: height} }
	at := func(minutes int64, press fs.Button) fs.Action { return fs.Action{AtMs: minutes * minute, Press: press} }
	return fs.Scenario{
		Server: fs.Server{
			DiskBytesPerSecond:   400 * megabit,
			UploadBytesPerSecond: 5 * megabit,
			ConversionPower:      80,
			ConvertAhead:         1,
		},
		Titles: []fs.Title{
			inventTitle("The Long Thaw", 100, 1),
			inventTitle("Otters at Large", 45, 2),
			inventTitle("Harbor Lights", 60, 3),
		},
		Viewers: []fs.Viewer{
			{Name: "Living room", Title: "The Long Thaw", Device: screen(1080), IsAtHome: true,
				Actions: []fs.Action{at(0, fs.Play), at(70, fs.Hold), at(75, fs.Play)}},
			{Name: "Grandma", Title: "The Long Thaw", Device: screen(1080),
				Actions: []fs.Action{at(10, fs.Play)}},
			{Name: "Cousin", Title: "Otters at Large", Device: screen(720),
				Actions: []fs.Action{at(25, fs.Play), at(32, fs.Seek(15*minute))}},
			{Name: "Uncle", Title: "Harbor Lights", Device: screen(1080),
				Actions: []fs.Action{at(40, fs.Play), at(85, fs.Stop)}},
		},
	}
}

// inventTitle makes a stored 4K title and three conversions of it. Its scenes last half a minute,
// and a busy one takes more bytes in every format.
func inventTitle(name string, minutes int, seed uint64) fs.Title {
	random := rand.New(rand.NewPCG(seed, 0))
	busyness := make([]float64, minutes*minute/segmentMs)
	var scene float64
	for i := range busyness {
		if i%8 == 0 {
			scene = 0.6 + 0.8*random.Float64()
		}
		busyness[i] = scene
	}

	format := func(name, codec string, height int64, megabits float64, recipe *fs.Recipe) fs.Format {
		sizes := make([]int64, len(busyness))
		for i, busy := range busyness {
			sizes[i] = int64(busy * megabits * megabit * segmentMs / 1000)
		}
		return fs.Format{Name: name, Codec: codec, Height: height, SegmentBytes: sizes, Recipe: recipe}
	}
	return fs.Title{Name: name, SegmentMs: segmentMs, Formats: []fs.Format{
		format("4K", "hevc", 2160, 25, nil),
		format("1080p", "h264", 1080, 6, &fs.Recipe{From: "4K", Cost: 45}),
		format("720p", "h264", 720, 3, &fs.Recipe{From: "4K", Cost: 35}),
		format("480p", "h264", 480, 1.5, &fs.Recipe{From: "4K", Cost: 28}),
	}}
}
