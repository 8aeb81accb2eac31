package fourscreens

import (
	"encoding/json"
	"fmt"
)

// A Scenario is a server, its titles, and the people who watch them. It can be saved as JSON.
type Scenario struct {
	Server  Server   `json:"server"`
	Titles  []Title  `json:"titles,omitempty"`
	Viewers []Viewer `json:"viewers,omitempty"`
	// The run ends here, or sooner if nothing more can happen. Zero means the limit, of 10^9.
	UntilMs int64 `json:"until_ms,omitempty"`
}

type Server struct {
	DiskBytesPerSecond   int64 `json:"disk_bytes_per_second"`
	UploadBytesPerSecond int64 `json:"upload_bytes_per_second"`
	// In any unit, as long as each Recipe's Cost uses the same one.
	ConversionPower int64 `json:"conversion_power"`
	// How many segments past a download it converts, in the same format, while that's being sent.
	ConvertAhead int64 `json:"convert_ahead,omitempty"`
	// The tallest picture for viewers who aren't at home. Zero means no cap. A viewer who can't play
	// anything that short gets the shortest format that they can play.
	MaxAwayHeight int64 `json:"max_away_height,omitempty"`
}

// A Title has the same number of segments in each of its formats.
type Title struct {
	Name      string   `json:"name"`
	SegmentMs int64    `json:"segment_ms"`
	Formats   []Format `json:"formats,omitempty"`
}

type Format struct {
	Name         string  `json:"name"`
	Codec        string  `json:"codec"`
	Height       int64   `json:"height"`
	SegmentBytes []int64 `json:"segment_bytes,omitempty"`
	// A format that has none is already stored on the disk.
	Recipe *Recipe `json:"recipe,omitempty"`
}

type Recipe struct {
	From string `json:"from"` // The name of a stored format of the same title.
	Cost int64  `json:"cost"` // The power that converts a second of video in a second.
	// How many of the format's first segments were converted before the night.
	ReadySegments int64 `json:"ready_segments,omitempty"`
}

// A Viewer does nothing until an action presses Play.
type Viewer struct {
	Name   string `json:"name"`
	Title  string `json:"title"`
	Device Device `json:"device"`
	// A screen in the server's own house doesn't use the upload.
	IsAtHome bool     `json:"is_at_home,omitempty"`
	Actions  []Action `json:"actions,omitempty"`
}

type Device struct {
	Codecs    []string `json:"codecs,omitempty"`
	MaxHeight int64    `json:"max_height"`
	// It downloads while it holds less video than this. Zero means 30,000.
	BufferMs int64 `json:"buffer_ms,omitempty"`
	// A pause lasts until it holds this much, or the rest of the title. Zero means 4,000.
	StartMs int64 `json:"start_ms,omitempty"`
	// After a step down in quality, it waits this long to step up. Zero means 60,000.
	SettleMs int64 `json:"settle_ms,omitempty"`
}

type Action struct {
	AtMs  int64  `json:"at_ms"`
	Press Button `json:"press"`
}

// A Button is Play, Hold, Stop or a Seek.
type Button struct {
	name string
	toMs int64
}

var (
	Play = Button{name: "play"}
	Hold = Button{name: "hold"} // The pause button. The player keeps downloading.
	Stop = Button{name: "stop"} // This also empties the buffer.
)

// Seek moves to a position in the title.
func Seek(toMs int64) Button { return Button{name: "seek", toMs: toMs} }

func (b Button) MarshalJSON() ([]byte, error) {
	if b.name == "seek" {
		return json.Marshal(map[string]int64{"seek": b.toMs})
	}
	return json.Marshal(b.name)
}

func (b *Button) UnmarshalJSON(data []byte) error {
	var name string
	if json.Unmarshal(data, &name) == nil {
		for _, known := range []Button{Play, Hold, Stop} {
			if name == known.name {
				*b = known
				return nil
			}
		}
	}
	var seek map[string]*int64
	if json.Unmarshal(data, &seek) == nil && len(seek) == 1 && seek["seek"] != nil {
		*b = Seek(*seek["seek"])
		return nil
	}
	return fmt.Errorf(`%s isn't "play", "hold", "stop" or {"seek": ms}`, data)
}
