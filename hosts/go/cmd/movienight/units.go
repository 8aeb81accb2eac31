package main

import (
	"fmt"
	"time"
)

func megabytes(bytes int64) string { return fmt.Sprintf("%.1f MB", float64(bytes)/1e6) }

// duration is exact under a minute, and is otherwise rounded to a second.
func duration(ms int64) time.Duration {
	exact := time.Duration(ms) * time.Millisecond
	if exact < time.Minute {
		return exact
	}
	return exact.Round(time.Second)
}
