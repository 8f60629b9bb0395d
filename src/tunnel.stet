// What's in the tunnel.
import server/store
import ./parts { Name }

// `car` has the parts that mechanics have confirmed.
pub type Tunnel { pub readonly car: Set<Name> = Set() }
pub Tunnel is store.Row

pub fn Tunnel.new() -> Tunnel { Tunnel {} }

pub fn Tunnel.fit(edit self, part: Name) { @car.add(part) }

pub fn Tunnel.remove(edit self, part: Name) { @car.swap_remove(part) }
