package main

import (
	"fmt"
	"strings"

	fs "fourscreens"
)

// Each resource's name in a settings file.
var settingNames = map[fs.Resource]string{
	fs.Disk:      "disk_bytes_per_second",
	fs.Converter: "conversion_power",
	fs.Upload:    "upload_bytes_per_second",
}

func adviceText(advice fs.Advice) string {
	var out strings.Builder
	night := advice.Scores.Night
	fmt.Fprintf(&out, "As it is: waited %s, %s\n", duration(night.WaitedMs), stallsAndHeightText(night))
	for _, remedy := range advice.Remedies {
		fmt.Fprintf(&out, "%s: saves %s, %s\n",
			changeText(remedy.Change), duration(remedy.SavedMs), stallsAndHeightText(remedy.Scores.Night))
	}
	if len(advice.Remedies) == 0 {
		out.WriteString("Nothing that was tried helps.\n")
	}
	return out.String()
}

func stallsAndHeightText(score fs.Score) string {
	return fmt.Sprintf("stalls: %d, average height: %d", score.Stalls, score.AverageHeight)
}

func changeText(change fs.Change) string {
	switch {
	case change.Prepare != nil:
		prepare := change.Prepare
		return fmt.Sprintf("Prepare %s of %s (%s, takes %s)",
			prepare.Format, prepare.Title, megabytes(prepare.Bytes), duration(prepare.TakesMs))
	case change.Raise != nil:
		return fmt.Sprintf("Raise %s to %d", settingNames[change.Raise.Resource], change.Raise.To)
	default:
		return "Without " + *change.Without
	}
}
