const server = Server {
  disk_bytes_per_second: 90,
  upload_bytes_per_second: 10,
  conversion_power: 1,
}

fn rates(needs: [Resource]) -> List<Rate> {
  divide(server, needs.map(resource => transfer(resource, 1))).map(share => share.rate)
}

expect rates([]) == []
expect rates([:disk, :upload, :disk]) == [45 * parts, 10 * parts, 45 * parts]
expect rates([:upload, :upload, :upload]) == [2_402_400, 2_402_400, 2_402_400]
expect rates([:conversion, :conversion]) == [360_360, 360_360]

// 720,720 is 17 times 42,395, and 5 more.
expect rates(List.filled(17, Resource.conversion))
  == List.filled(5, 42_396) + List.filled(12, 42_395)

test "jobs get even shares of all of a resource" (needs: List<Resource>) {
  shares = divide(server, needs.map(resource => transfer(resource, 1)))
  expect shares.map(share => share.resource) == needs
  for share in shares {
    rivals = shares.filter(other => other.resource == share.resource)
    expect share.jobs == rivals.size
    expect rivals.sum(rival => rival.rate) == capacity(server, share.resource)
    expect rivals.all(rival => (rival.rate - share.rate).abs() <= 1)
  }
}

test "a job finishes each stage before it starts the next" {
  var job = Job { stages: [transfer(:disk, 1), transfer(:upload, 2)] }
  disk = Share { resource: :disk, rate: 300 * parts, jobs: 1 }
  expect job.stages[0].ms_left(disk) == 4
  expect job.stages[0].ms_left(Share { ..disk, rate: 0 }) is none

  job.advance(disk, 3)
  expect job.stage() == Stage { resource: :disk, amount: 1000 * parts, done: 900 * parts }
  job.advance(disk, 1)
  expect job.stage() == Stage { resource: :upload, amount: 2000 * parts, done: 0 }
  expect not job.is_done()

  job.advance(Share { resource: :upload, rate: 1000 * parts, jobs: 1 }, 2)
  expect job.is_done() and job.stage() is none
}
