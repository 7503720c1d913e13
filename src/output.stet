// Ends a reply's lines, and passes them on in pieces, so that a large reply is never held whole.

// A piece has about this many bytes.
const piece_size = 16 << 10

pub spec fn on_wire(lines: [[u8]]) -> [u8] { lines.flat_map(line => line + "\r\n") }

pub type Output {
  unsent: Text = "",
  sent: ProofOnly<List<u8>> = proof_only([]),
  pub readonly lines: ProofOnly<List<List<u8>>> = proof_only([]),
}
  // No byte is lost, repeated or moved where one piece ends and the next begins.
  claim @sent + @unsent == on_wire(@lines)

pub fn Output.new() -> Output {
  claim result.lines == []

  Output {}
}

pub fn Output.add<E>(edit self, line: Str, send: fn(Str) fails E) fails E {
  claim if succeeds { @lines == old @lines + [line.bytes] }

  if @unsent.size >= piece_size { @flush(send) }
  @unsent.add(line)
  @unsent.add("\r\n")
  @lines = proof_only(@lines + [line.bytes])
}

// Sends what's left. For proofs, it returns all the bytes that were sent.
pub fn Output.finish<E>(edit self, send: fn(Str) fails E) -> ProofOnly<List<u8>> fails E {
  claim if succeeds { result == on_wire(old @lines) }

  @flush(send)
  @sent
}

// A proof can't see a call of `send`, and goes by `sent`. So call it nowhere else.
fn Output.flush<E>(edit self, send: fn(Str) fails E) fails E {
  send(@unsent)
  @sent = proof_only(@sent + @unsent)
  @unsent.clear()
}
