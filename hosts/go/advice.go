package fourscreens

// Advice says how a night went, and which changes would save some of its waiting.
type Advice struct {
	Scores Scores `json:"scores"`
	// The largest saving is first. Each is for its change alone, so savings don't add up.
	Remedies []Remedy `json:"remedies"`
}

type Scores struct {
	Night   Score         `json:"night"`
	Viewers []ViewerScore `json:"viewers"` // In the scenario's order.
}

type ViewerScore struct {
	Name  string `json:"name"`
	Score Score  `json:"score"`
}

type Score struct {
	WaitedMs int64 `json:"waited_ms"` // The time spent in pauses of every reason.
	Stalls   int64 `json:"stalls"`
	// The picture's height, weighted by time shown and rounded down, or 0 if nothing was shown.
	AverageHeight int64 `json:"average_height"`
}

type Remedy struct {
	Change Change `json:"change"`
	Scores Scores `json:"scores"` // Of the changed night.
	// Always above zero. Without a viewer, only the others' waiting counts, before and after.
	SavedMs int64 `json:"saved_ms"`
}

// A Change has exactly one field that isn't nil.
type Change struct {
	Prepare *Preparation `json:"prepare,omitempty"`
	Raise   *Raise       `json:"raise,omitempty"`
	Without *string      `json:"without,omitempty"` // The name of a viewer.
}

// A Preparation makes all of a format's segments ready.
type Preparation struct {
	Title  string `json:"title"`
	Format string `json:"format"`
	Bytes  int64  `json:"bytes"` // Of the segments that weren't ready yet.
	// How long the idle server takes to read, convert and write those, one after another.
	TakesMs int64 `json:"takes_ms"`
}

// A Raise is a new value for the Server's DiskBytesPerSecond, ConversionPower or
// UploadBytesPerSecond.
type Raise struct {
	Resource Resource `json:"resource"`
	To       int64    `json:"to"`
}
