// Work that the server does, and how its resources are divided among jobs.

import ./scenario { ByteCount, Length, Server }

pub type Resource = disk | conversion | upload

// Amounts are in units of which a resource does its `capacity` each millisecond. For the disk and
// the upload, those are thousandths of a byte.
pub data Stage { resource: Resource, amount: Int, done: Int = 0 } where 0 <= done <= amount

pub fn transfer(resource: Resource, bytes: ByteCount) -> Stage {
  Stage { resource, amount: bytes * 1000 }
}

pub fn Stage.bytes_done(self) -> Int { @done / 1000 }

// A job goes through its stages one at a time.
pub data Job { stages: List<Stage> }

pub fn Job.is_done(self) -> Bool { @stages.all(stage => stage.done == stage.amount) }

pub spec fn Job.amount_done(self) -> Int { @stages.sum(stage => stage.done) }

// Returns the stage that the job is at, or none if it's done.
pub fn Job.stage(self) -> Stage? { @stages.first_where(stage => stage.done < stage.amount) }

// What's left of the millisecond in which a stage ends goes unused.
pub fn Job.advance(edit self, share: Share, ms: Length) {
  claim 0 <= @amount_done() - (old self).amount_done() <= share.rate * ms

  edit stage = @stages.first_where(each => each.done < each.amount) else panic("the job is done")
  stage.done += min(share.rate * ms, stage.amount - stage.done)
}

// One job's part of a resource, which `jobs` jobs are using in all.
pub data Share { resource: Resource, rate: Size, jobs: Size }

// Returns how long the stage will take with this share, or none if the share is nothing.
pub fn Stage.ms_left(self, share: Share) -> Int? {
  if share.rate == 0 { none } else { (@amount - @done).ceil_div(share.rate) }
}

table capacity(server: Server, resource: Resource) -> Size {
  _ | :disk       => server.disk_bytes_per_second
  _ | :conversion => server.conversion_power
  _ | :upload     => server.upload_bytes_per_second
}

// Divides each resource evenly among the stages that need it, and returns a share for each stage.
// The earlier ones get any remainder.
pub fn divide(server: Server, stages: [Stage]) -> List<Share> {
  claim result.size == stages.size
  claim every i in 0..stages.size { result[i].resource == stages[i].resource }
  claim given(result, :disk) <= server.disk_bytes_per_second
  claim given(result, :conversion) <= server.conversion_power
  claim given(result, :upload) <= server.upload_bytes_per_second

  var pools = [Pool { left: 0 }; 3]
  for resource in Resource.all { pools[Int(resource)].left = capacity(server, resource) }
  for stage in stages { pools[Int(stage.resource)].jobs += 1 }

  var shares = List<Share>()
  for at, stage in stages {
    invariant shares.size == at
    invariant every resource: Resource {
      given(shares, resource) + pools[Int(resource)].left == capacity(server, resource)
    }

    edit pool = pools[Int(stage.resource)]
    rate = pool.left.ceil_div(pool.jobs - pool.served)
    pool.left -= rate
    pool.served += 1
    shares.push(Share { resource: stage.resource, rate, jobs: pool.jobs })
  }

  shares
}

spec fn given(shares: [Share], resource: Resource) -> Int {
  shares.sum(share => if share.resource == resource { Int(share.rate) } else { 0 })
}

type Pool { left: Size, jobs: Size = 0, served: Size = 0 }
