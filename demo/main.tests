import system { FakeLog, FakeStdout }

test "the pair arrives intact, and every abandoned qubit is reclaimed" {
  var stdout = FakeStdout.new()
  code = with Console = edit stdout, Log = FakeLog.new() { main() }
  expect code == 0
  expect stdout.out.utf8_lossy() == """
    hop 1: 4 qubits in 256 bytes, 0 reclaimed
    hop 2: 6 qubits in 1024 bytes, 0 reclaimed
    hop 3: 8 qubits in 4096 bytes, 0 reclaimed
    hop 4: 4 qubits in 256 bytes, 6 reclaimed
    hop 5: 6 qubits in 1024 bytes, 6 reclaimed
    hop 6: 8 qubits in 4096 bytes, 6 reclaimed
    hop 100: 4 qubits in 256 bytes, 198 reclaimed
    after a last collection: 2 qubits in 64 bytes
    the pair arrived with fidelity 1.000000000000

    """
}
