import /fourscreens { run }
import /src/samples { at, needing_conversion, night, stored, viewer }
import /src/scenario { Format }
import /src/waste { Tally, Work }

const on_disk: List<Format> = [stored("hd", 1080, 1000)]

const to_convert: List<Format> = needing_conversion(4000, 1000, cost: 50)

test "a title that's watched through wastes nothing, and its conversions are counted once" {
  report = run(night(to_convert, [viewer("ann"), viewer("bo")]))
  expect report.work.total == Work {
    disk_bytes: 4 * (4000 + 1000) + 8 * 1000,
    conversion_work: 4 * 50_000,
    upload_bytes: 8000,
  }

  expect report.work.wasted == Work {}
  expect report.viewers[1].work == Tally { total: Work { disk_bytes: 4000, upload_bytes: 4000 } }
}

test "a stop wastes the buffer and the download so far, but not a segment that was begun" {
  report = run(night(on_disk, [viewer("ann", [at(0, :play), at(280, :stop)])]))
  expect report.viewers[0].requests.map(each => each.was_shown) == [true, false, false]
  expect report.work.wasted == Work { disk_bytes: 2000, upload_bytes: 1500 }
  expect report.viewers[0].work == report.work
}

test "a seek wastes the segments that it skips" {
  report = run(night(on_disk, [viewer("ann", [at(0, :play), at(500, :seek(3000))])]))
  expect report.work.wasted == Work { disk_bytes: 2000, upload_bytes: 2000 }
}

test "a conversion is wasted only if nobody sees it" {
  ann = viewer("ann", [at(0, :play), at(300, :stop)])
  alone = run(night(to_convert, [ann]))
  expect alone.work.wasted == Work { disk_bytes: 4000, conversion_work: 260 * 100 }
  expect not alone.conversions[0].was_shown

  joined = run(night(to_convert, [ann, viewer("bo", [at(5000, :play)])]))
  expect joined.work.wasted == Work {} and joined.conversions[0].was_shown
}
