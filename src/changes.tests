import /fourscreens { run }
import ./samples { needing_conversion, night, otters, otters_with_hd, stored, viewer }

fn prices(scenario: Scenario) -> List<(Text, Int, Int)> {
  preparations(scenario).map(change => {
    :prepare(each) = change else panic("only preparations have prices")
    (each.format, each.bytes, Int(each.takes_ms))
  })
}

test "a price is for the segments that are left to convert" {
  expect prices(otters_with_hd(3)) == [("sd", 400_000, 6200), ("hd", 300_000, 3070)]
  expect prices(otters_with_hd(4)) == [("sd", 400_000, 6200)]
}

test "each stage of each segment is rounded up, as it is during a night" {
  // Reading takes 40.01 ms, converting 3 1/3 and writing 10.01.
  formats = needing_conversion(4001, 1001, cost: 1)
  var scenario = night(formats, [viewer("ann")])
  scenario.server.conversion_power = 300
  expect prices(scenario) == [("hd", 4004, 4 * (41 + 4 + 11))]
  expect run(scenario).conversions[0].finished_ms == 41 + 4 + 11
}

test "a format isn't prepared unless a viewer of its own title can play it" {
  var scenario = otters_with_hd(0)
  scenario.titles.push(Title {
    ..scenario.titles[0],
    name: "film",
    formats: [stored("hd", 1080, 1)],
  })

  scenario.viewers[0].device.max_height = 480
  scenario.viewers.push(viewer("Bo"))
  expect prices(scenario) == [("sd", 400_000, 6200)]
}

test "a price that doesn't fit in 64 bits is just too long" {
  most = 1_000_000_000_000
  formats = needing_conversion(most, most, cost: 1_000_000_000, count: 10_000)
  var scenario = night(formats, [viewer("ann")])
  scenario.server.disk_bytes_per_second = 1
  expect prices(scenario) == []
}

fn raised_values(resource: Resource, setting: Int) -> List<Int> {
  raises(raised(otters().server, Raise { resource, to: setting }), resource).map(change => {
    :raise(raise) = change else panic("these are all raises")
    raise.to
  })
}

test "a raise is rounded up" (resource: Resource) {
  expect raised_values(resource, 100) == [125, 150, 200, 400]
  expect raised_values(resource, 101) == [127, 152, 202, 404]
  expect raised_values(resource, 1) == [2, 2, 2, 4]
}

test "a setting is raised as far as its limit, and never past it" {
  (resource, most) = each(
    (Resource.disk, 1_000_000_000_000),
    (Resource.conversion, 1_000_000_000),
    (Resource.upload, 1_000_000_000_000),
  )
  expect raised_values(resource, most / 2) == [most / 8 * 5, most / 4 * 3, most]
  expect raised_values(resource, most / 2 + 1).size == 2
  expect raised_values(resource, most) == []
}
