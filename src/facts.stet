// Claims that something is true partway through a function. It does nothing when it's run.
pub inline fn holds(fact: ProofOnly<Bool>) {
  proved require fact
}
