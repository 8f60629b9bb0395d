// What's in the tunnel.
import server/store
import ./parts { Name }

// The run that the crew is working on.
pub data Job { run: Text, parts: Set<Name> }

// `car` has the parts that mechanics have confirmed.
pub type Tunnel { pub readonly car: Set<Name> = Set(), pub readonly job: Job? = none }
pub Tunnel is store.Row

pub fn Tunnel.new() -> Tunnel { Tunnel {} }

pub fn Tunnel.fit(edit self, part: Name) { @car.add(part) }

pub fn Tunnel.remove(edit self, part: Name) { @car.swap_remove(part) }

pub fn Tunnel.start(edit self, run: Str, parts: [Name]) {
  require @job is none

  @job = Job { run, parts: Set.of(parts) }
}
