# Notes

## Open questions
- **Is the disk limited in speed or in space?** "Disk and upload speed" is read as two speeds. The
  disk never fills, so a converted segment is kept for the whole run.
- **Does every viewer use the upload?** A screen in the same house wouldn't, so a viewer can be
  marked as at home. Viewers use it unless they're marked. Their own connections have no limit.

## What must always hold
1. A player shows only segments that have fully arrived.
2. A player shows a title in order, with nothing skipped or repeated, except after a seek.
3. A player never requests a format that it can't play.
4. Viewers who need the same segment in the same format share one conversion.
5. The server never does more than its disk, conversion power or upload allows.
6. Every moment that a viewer spends waiting is in a reported pause, which names its bottleneck.
7. A download or a conversion is called wasted exactly when nobody saw any of it.
