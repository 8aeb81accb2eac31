package main

// These are the nights that the tests share. A test varies one by passing edits to saved.

// This file is the example in README.md.
const annAndBoPath = "../../ann_and_bo.json"

// Ann can't play the stored format of "Otters". The recipe is for the one that she can.
const ottersNight = `{
	"server": {"disk_bytes_per_second": 10000000, "upload_bytes_per_second": 1000000, "conversion_power": 100},
	"titles": [{"name": "Otters", "segment_ms": 1000, "formats": [
		{"name": "4K", "codec": "hevc", "height": 2160, "segment_bytes": [400000, 400000, 400000, 400000]},
		{"name": "sd", "codec": "h264", "height": 480, "segment_bytes": [100000, 100000, 100000, 100000],
			"recipe": {"from": "4K", "cost": 150}}]}],
	"viewers": [{"name": "Ann", "title": "Otters",
		"device": {"codecs": ["h264"], "max_height": 1080, "start_ms": 1000},
		"actions": [{"at_ms": 0, "press": "play"}]}],
	"until_ms": 1000000000}`

// Ann is away. She can play every format of "Otters", but the cap leaves her only the shortest,
// which has to be converted.
const cappedNight = `{
	"server": {"disk_bytes_per_second": 10000000, "upload_bytes_per_second": 1000000, "conversion_power": 100,
		"max_away_height": 360},
	"titles": [{"name": "Otters", "segment_ms": 1000, "formats": [
		{"name": "hd", "codec": "h264", "height": 1080, "segment_bytes": [600000, 600000, 600000, 600000]},
		{"name": "md", "codec": "h264", "height": 720, "segment_bytes": [300000, 300000, 300000, 300000]},
		{"name": "sd", "codec": "h264", "height": 480, "segment_bytes": [100000, 100000, 100000, 100000]},
		{"name": "tiny", "codec": "h264", "height": 360, "segment_bytes": [50000, 50000, 50000, 50000],
			"recipe": {"from": "hd", "cost": 150}}]}],
	"viewers": [{"name": "Ann", "title": "Otters",
		"device": {"codecs": ["h264"], "max_height": 1080, "start_ms": 1000},
		"actions": [{"at_ms": 0, "press": "play"}]}]}`

// A segment lasts 4 s. It takes 5 s to convert, 5 s to send, and 1 ms to read or write.
const overloadedNight = `{
	"server": {"disk_bytes_per_second": 1000000000, "upload_bytes_per_second": 200000, "conversion_power": 40, "convert_ahead": 1},
	"titles": [{"name": "T", "segment_ms": 4000, "formats": [
		{"name": "4k", "codec": "hevc", "height": 2160, "segment_bytes": [1000000, 1000000, 1000000, 1000000]},
		{"name": "hd", "codec": "h264", "height": 720, "segment_bytes": [1000000, 1000000, 1000000, 1000000],
			"recipe": {"from": "4k", "cost": 50}}]}],
	"viewers": [{"name": "Ann", "title": "T", "device": {"codecs": ["h264"], "max_height": 1080},
		"actions": [{"at_ms": 0, "press": "play"}]}]}`

// A segment lasts 1 s. It takes 1.5 s to convert, 0.9 s to send, and 1 ms to read or write.
const slowNight = `{
	"server": {"disk_bytes_per_second": 1000000000, "upload_bytes_per_second": 10000, "conversion_power": 100, "convert_ahead": 1},
	"titles": [{"name": "T", "segment_ms": 1000, "formats": [
		{"name": "4k", "codec": "hevc", "height": 2160, "segment_bytes": [9000, 9000, 9000]},
		{"name": "hd", "codec": "h264", "height": 720, "segment_bytes": [9000, 9000, 9000], "recipe": {"from": "4k", "cost": 150}}]}],
	"viewers": [{"name": "Ann", "title": "T", "device": {"codecs": ["h264"], "max_height": 1080, "start_ms": 1000},
		"actions": [{"at_ms": 0, "press": "play"}]}]}`

// Nothing has to be converted, and a segment takes 110 ms to read and send.
const easyNight = `{
	"server": {"disk_bytes_per_second": 10000000, "upload_bytes_per_second": 1000000, "conversion_power": 100},
	"titles": [{"name": "T", "segment_ms": 1000, "formats": [
		{"name": "a", "codec": "h264", "height": 1080, "segment_bytes": [100000, 100000, 100000, 100000]}]}],
	"viewers": [{"name": "Ann", "title": "T", "device": {"codecs": ["h264"], "max_height": 2160, "start_ms": 1},
		"actions": [{"at_ms": 0, "press": "play"}]}]}`
