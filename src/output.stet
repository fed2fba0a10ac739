// Standard output. All that either command prints goes through its one Output.
import io

// `bytes` is all that it has printed.
pub unique type Output { pub readonly bytes: ProofOnly<List<u8>> }

pub fn Output.new() -> Output {
  claim result.bytes == []

  Output { bytes: proof_only([]) }
}

pub fn Output.print(edit self, more: [u8]) {
  claim if succeeds { io.printed() == more and @bytes == old @bytes + more }

  io.write_stdout(more)
  @bytes = proof_only(@bytes + more)
}
