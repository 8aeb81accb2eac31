package fourscreens

// A Report says what happened. Each AtMs is a time since the run began, and each PositionMs is a
// place in a title.
type Report struct {
	EndedMs     int64          `json:"ended_ms"`
	Viewers     []ViewerReport `json:"viewers"` // In the scenario's order.
	Conversions []Conversion   `json:"conversions"`
	Work        Tally          `json:"work"`
}

type ViewerReport struct {
	Name           string          `json:"name"`
	Outcome        Outcome         `json:"outcome"`
	Pauses         []Pause         `json:"pauses"`
	QualityChanges []QualityChange `json:"quality_changes"`
	Work           Tally           `json:"work"` // Only for downloads, since conversions are shared.
	Requests       []Request       `json:"requests"`
	Showings       []Showing       `json:"showings"`
}

// An Outcome is how things stood when the run ended.
type Outcome string

const (
	Finished Outcome = "finished"
	Stopped  Outcome = "stopped"
	OnHold   Outcome = "on_hold"
	Watching Outcome = "watching" // UntilMs cut the viewer off.
)

// A Pause is a time when the viewer wanted video and had to wait.
type Pause struct {
	AtMs       int64  `json:"at_ms"`
	DurationMs int64  `json:"duration_ms"`
	PositionMs int64  `json:"position_ms"`
	Reason     Reason `json:"reason"`
	// The longest of the Delays, leaving out their HiddenMs.
	Bottleneck Resource `json:"bottleneck"`
	// These count from when the late segment was requested, so they may exceed DurationMs.
	Delays map[Resource]Delay `json:"delays"`
}

type Reason string

const (
	Starting Reason = "start"
	Seeking  Reason = "seek"
	Stalled  Reason = "stall" // The buffer ran dry.
)

type Resource string

const (
	Disk      Resource = "disk"
	Converter Resource = "conversion"
	Upload    Resource = "upload"
)

// A Delay is the time spent at one resource, and the most jobs that shared it meanwhile.
type Delay struct {
	Ms       int64 `json:"ms"`
	MostJobs int64 `json:"most_jobs"`
	// How much of Ms a faster resource wouldn't have saved, because the player would only have
	// waited that much longer for a conversion.
	HiddenMs int64 `json:"hidden_ms"`
}

// A QualityChange is a change in the format on the screen.
type QualityChange struct {
	AtMs       int64  `json:"at_ms"`
	PositionMs int64  `json:"position_ms"`
	From       string `json:"from"`
	To         string `json:"to"`
}

type Request struct {
	AtMs       int64  `json:"at_ms"`
	DurationMs int64  `json:"duration_ms"`
	Segment    int64  `json:"segment"`
	Format     string `json:"format"`
	HasArrived bool   `json:"has_arrived"`
	WasShown   bool   `json:"was_shown"`
}

// A Showing is an unbroken stretch of one segment on the screen.
type Showing struct {
	AtMs       int64  `json:"at_ms"`
	DurationMs int64  `json:"duration_ms"`
	PositionMs int64  `json:"position_ms"`
	Segment    int64  `json:"segment"`
	Format     string `json:"format"`
}

type Conversion struct {
	Title     string `json:"title"`
	Format    string `json:"format"`
	Segment   int64  `json:"segment"`
	StartedMs int64  `json:"started_ms"`
	// This is nil if everyone lost interest first, or the run ended.
	FinishedMs *int64 `json:"finished_ms"`
	WasShown   bool   `json:"was_shown"`
}

// A Tally is all the work that was done, and the part of it that nobody saw.
type Tally struct {
	Total  Work `json:"total"`
	Wasted Work `json:"wasted"`
}

type Work struct {
	DiskBytes int64 `json:"disk_bytes"`
	// Divided by the server's ConversionPower, this is how many milliseconds it was converting.
	ConversionWork int64 `json:"conversion_work"`
	UploadBytes    int64 `json:"upload_bytes"`
}
