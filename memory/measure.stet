import unix { Process }

// What a load worked out, and the bytes that it took.
pub data Report { answer: Text, taken: Int }

// The most memory that the program has had so far.
pub fn peak() -> Int {
  :ok(_, _, bytes) = Process.resource_usage() else panic("the system doesn't report memory")
  bytes
}
