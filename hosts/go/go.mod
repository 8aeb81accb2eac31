module fourscreens

go 1.24
