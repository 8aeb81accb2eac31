const server = Server {
  disk_bytes_per_second: 90,
  upload_bytes_per_second: 10,
  conversion_power: 1,
}

fn rates(needs: [Resource]) -> List<Size> {
  divide(server, needs.map(resource => transfer(resource, 1))).map(share => share.rate)
}

expect rates([]) == []
expect rates([:disk, :upload, :disk]) == [45, 10, 45]
expect rates([:upload, :upload, :upload]) == [4, 3, 3]
expect rates([:conversion, :conversion]) == [1, 0]

test "jobs get even shares of all of a resource" (needs: List<Resource>) {
  shares = divide(server, needs.map(resource => transfer(resource, 1)))
  expect shares.map(share => share.resource) == needs
  for share in shares {
    rivals = shares.filter(other => other.resource == share.resource)
    expect share.jobs == rivals.size
    expect rivals.sum(rival => rival.rate) == capacity(server, share.resource)
    expect rivals.all(rival => (rival.rate - share.rate).abs() <= 1)
  }
}

test "a job finishes each stage before it starts the next" {
  var job = Job { stages: [transfer(:disk, 1), transfer(:upload, 2)] }
  disk = Share { resource: :disk, rate: 300, jobs: 1 }
  expect job.stages[0].ms_left(disk) == 4
  expect job.stages[0].ms_left(Share { ..disk, rate: 0 }) is none

  job.advance(disk, 3)
  expect job.stage() == Stage { resource: :disk, amount: 1000, done: 900 }
  job.advance(disk, 1)
  expect job.stage() == Stage { resource: :upload, amount: 2000, done: 0 }
  expect not job.is_done()

  job.advance(Share { resource: :upload, rate: 1000, jobs: 1 }, 2)
  expect job.is_done() and job.stage() is none
}
