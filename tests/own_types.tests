// Traces a program's own types, through only what the package offers to others.

import idmap { IdMap }
import qubits { Holdings, Qubit, Simulator, Traced }

type Cost = Decimal(2)
type StationId = index of Network.stations

type Station { qubit: Qubit, cost: Cost, next: StationId? = none }
type Network { stations: List<Station> }

Station is Traced { may read }
Network is Traced { may read }

// Another library's container has no line for the trait, so its owner says what it holds.
type Pool { spares: IdMap<Qubit> }

Pool is Traced {
  fn trace(self, edit found: Holdings) { @spares.values.trace(edit found) }
}

test "private fields and another library's containers can be traced" {
  var sim = Simulator.new(1, 1024), pool = Pool { spares: IdMap.new() }
  var network = Network { stations: [Station { qubit: sim.allocate(()), cost: 1.50 }] }
  network.stations[0].next = StationId.at(network.stations, 0)
  spare = pool.spares.add(sim.allocate(network))
  expect sim.collect((network, pool)).dropped_qubits == 0

  _ = pool.spares.remove(spare)
  expect sim.collect((network, pool)).dropped_qubits == 1 and sim.has(network.stations[0].qubit)
}
