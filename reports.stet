// The counts that a collection returns, and that a simulator adds up.

// What one or more collections did. It doesn't say how any hidden measurement came out.
pub data Report {
  collections: Size = 0,

  // Qubits that were measured out of a group that's still in use. Each halved that group's array.
  measured_qubits: Size = 0,

  // Wholly unreachable groups, and the qubits in them. None of those was measured.
  dropped_groups: Size = 0,
  dropped_qubits: Size = 0,

  freed_objects: Size = 0,
}

internal fn Report.add(edit self, other: Report) {
  @collections += other.collections
  @measured_qubits += other.measured_qubits
  @dropped_groups += other.dropped_groups
  @dropped_qubits += other.dropped_qubits
  @freed_objects += other.freed_objects
}
