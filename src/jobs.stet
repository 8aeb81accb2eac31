// Work that the server does, and how its resources are divided among jobs.

import ./scenario { ByteCount, Length, Power, Server, max_ms }

pub type Resource = disk | conversion | upload

// Work is counted in parts, so that even a power of 1 can be shared. A speed of 1 does this many
// each millisecond. Every number up to 16 divides it.
pub const parts = 720_720
pub const parts_per_byte = 1000 * parts

pub type Rate = Int where it >= 0  // In parts per millisecond.

pub data Stage { resource: Resource, amount: i128, done: i128 = 0 } where 0 <= done <= amount

pub fn transfer(resource: Resource, bytes: ByteCount) -> Stage {
  Stage { resource, amount: i128(bytes) * parts_per_byte }
}

pub fn converting(cost: Power, video_ms: Length) -> Stage {
  Stage { resource: :conversion, amount: i128(cost) * video_ms * parts }
}

pub fn Stage.bytes_done(self) -> Int { Int(@done / parts_per_byte) }

pub fn Stage.conversion_work_done(self) -> Int { Int(@done / parts) }

pub spec fn Stage.used(self, resource: Resource) -> Int {
  if @resource == resource { @done } else { 0 }
}

// A job goes through its stages one at a time.
pub data Job { stages: List<Stage> }

pub fn Job.is_done(self) -> Bool {
  claim result == every stage in @stages { stage.done == stage.amount }

  @stages.all(stage => stage.done == stage.amount)
}

pub spec fn Job.amount_done(self) -> Int { @stages.sum(stage => stage.done) }

pub spec fn Job.used(self, resource: Resource) -> Int { @stages.sum(stage => stage.used(resource)) }

pub spec fn Job.can_use(self, share: Share) -> Bool { @stage()?.resource == share.resource }

pub spec fn Job.is_same_work_as(self, other: Job) -> Bool {
  @stages.size == other.stages.size and every i, stage in @stages {
    stage.resource == other.stages[i].resource and stage.amount == other.stages[i].amount
  }
}

pub spec fn Stage.is_transfer(self, resource: Resource, bytes: Int) -> Bool {
  @resource == resource and @amount == parts_per_byte * bytes
}

// Returns the stage that the job is at, or none if it's done.
pub fn Job.stage(self) -> Stage? { @stages.first_where(stage => stage.done < stage.amount) }

// What's left of the millisecond in which a stage ends goes unused.
pub fn Job.advance(edit self, share: Share, ms: Length) {
  proved require @can_use(share)
  claim 0 <= @amount_done() - (old self).amount_done() <= share.rate * ms
  claim @is_same_work_as(old self)
  claim every resource: Resource {
    @used(resource) <= (old self).used(resource) + share.rate_of(resource) * ms
  }

  edit stage = @stages.first_where(each => each.done < each.amount) else panic("the job is done")
  stage.done += min(i128(share.rate) * ms, stage.amount - stage.done)
}

// One job's part of a resource, which `jobs` jobs are using in all.
pub data Share { resource: Resource, rate: Rate, jobs: Size }

pub spec fn Share.rate_of(self, resource: Resource) -> Int {
  if @resource == resource { @rate } else { 0 }
}

// Returns how long the stage will take with this share, up to the length of the longest run.
// Returns none if the share is nothing.
pub fn Stage.ms_left(self, share: Share) -> Int? {
  if share.rate == 0 {
    none
  } else {
    Int(min((@amount - @done + share.rate - 1) / share.rate, max_ms))
  }
}

pub table capacity(server: Server, resource: Resource) -> Rate {
  _ | :disk       => server.disk_bytes_per_second * parts
  _ | :conversion => server.conversion_power * parts
  _ | :upload     => server.upload_bytes_per_second * parts
}

// Divides each resource evenly among the stages that need it, and returns a share for each stage.
// The earlier ones get any remainder.
pub fn divide(server: Server, stages: [Stage]) -> List<Share> {
  claim result.size == stages.size
  claim every i in 0..stages.size { result[i].resource == stages[i].resource }
  claim given(result, :disk) <= server.disk_bytes_per_second * parts
  claim given(result, :conversion) <= server.conversion_power * parts
  claim given(result, :upload) <= server.upload_bytes_per_second * parts

  // Nothing is held back from a resource that's needed.
  claim if needing(stages, :disk) > 0 {
    given(result, :disk) == server.disk_bytes_per_second * parts
  }

  claim if needing(stages, :conversion) > 0 {
    given(result, :conversion) == server.conversion_power * parts
  }

  claim if needing(stages, :upload) > 0 {
    given(result, :upload) == server.upload_bytes_per_second * parts
  }

  claim every i, share in result { share.is_fair(server, stages, i) }

  // In a household, no job gets more than another, however small the server's numbers are.
  claim every share in result {
    if share.jobs <= 16 { share.rate * share.jobs == capacity(server, share.resource) }
  }

  // So some job can always go on.
  claim if stages.size > 0 { result[0].rate > 0 }

  var pools = [Pool { left: 0 }; 3]
  for resource in Resource.all { pools[Int(resource)].left = capacity(server, resource) }
  for stage in stages { pools[Int(stage.resource)].jobs += 1 }

  var shares = List<Share>()
  for at, stage in stages {
    invariant every resource: Resource {
      given(shares, resource) + pools[Int(resource)].left == capacity(server, resource)
    }

    invariant every resource: Resource {
      pools[Int(resource)].jobs == needing(stages, resource)
        and pools[Int(resource)].served == needing(stages[..at], resource)
        and pools[Int(resource)].is_even(capacity(server, resource))
    }

    edit pool = pools[Int(stage.resource)]
    rate = pool.serve(proof_only(capacity(server, stage.resource)))
    shares.push(Share { resource: stage.resource, rate, jobs: pool.jobs })
  }

  shares
}

pub spec fn given(shares: [Share], resource: Resource) -> Int {
  shares.sum(share => share.rate_of(resource))
}

spec fn needing(stages: [Stage], resource: Resource) -> Int {
  stages.count(stage => stage.resource == resource)
}

// Says that this is the share that the stage at `at` is due.
spec fn Share.is_fair(self, server: Server, stages: [Stage], at: Int) -> Bool {
  0 <= at < stages.size
    and @jobs == needing(stages, @resource)
    and @rate == even_part(capacity(server, @resource), @jobs, needing(stages[..at], @resource))
}

// The part of `whole` that goes to one of `jobs` jobs, if `earlier` of them come before it.
spec fn even_part(whole: Int, jobs: Int, earlier: Int) -> Int {
  opaque
  if jobs <= 0 {
    0
  } else {
    whole / jobs + if earlier < whole % jobs { 1 } else { 0 }
  }
}

type Pool { left: Rate, jobs: Size = 0, served: Size = 0 }

// Says that what's left is just the even parts of the jobs that are still to be served.
spec fn Pool.is_even(self, whole: Int) -> Bool {
  opaque
  @jobs == 0 or @left == (@jobs - @served) * (whole / @jobs) + max(whole % @jobs - @served, 0)
}

fn Pool.serve(edit self, whole: ProofOnly<Rate>) -> Rate {
  proved require @served < @jobs and @is_even(whole)
  claim result == even_part(whole, @jobs, old @served) and @is_even(whole)
  claim @left == old @left - result and @served == old @served + 1 and @jobs == old @jobs
  claim if @served == @jobs { @left == 0 }

  rate = @left.ceil_div(@jobs - @served)
  @left -= rate
  @served += 1
  rate
}
