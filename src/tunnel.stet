// What's in the tunnel: the car, and the run that it's being fitted for.
import server/store
import ./parts { Name }

pub data Job { run: Text, parts: Set<Name>, is_released: Bool = false }

// `car` has the parts that mechanics have confirmed.
pub type Tunnel { pub readonly car: Set<Name> = Set(), pub readonly job: Job? = none }
  claim if @job is some(job) and job.is_released { @car == job.parts }

pub Tunnel is store.Row

pub fn Tunnel.new() -> Tunnel { Tunnel {} }

pub fn Tunnel.is_released(self) -> Bool { @job is some(job) and job.is_released }

pub fn Tunnel.has_run(self, run: Str) -> Bool { @job is some(job) and job.run == run }

pub fn Tunnel.fit(edit self, part: Name) {
  proved require not @is_released()

  @car.add(part)
}

pub fn Tunnel.remove(edit self, part: Name) {
  proved require not @is_released()

  @car.swap_remove(part)
}

pub fn Tunnel.start(edit self, run: Str, parts: [Name]) {
  proved require @job is none

  @job = Job { run, parts: Set.of(parts) }
}

// Returns false unless the car has exactly the job's parts.
pub fn Tunnel.release(edit self) -> Bool {
  claim result == (old @job is some(job) and job.parts == @car)
  claim result == @is_released()

  job = @job else return false
  if job.parts != @car { return false }
  @job = Job { ..job, is_released: true }
  true
}

// Gives the car back to the mechanics, who have to release it again.
pub fn Tunnel.hand_back(edit self) {
  if @job is some(job) { @job = Job { ..job, is_released: false } }
}

pub fn Tunnel.end_job(edit self) { @job = none }
