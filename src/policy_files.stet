// The company's policy has a file of its own, and each new claim starts with a copy of it.
import io
import json
import ./policies { Policy }

// Returns none if there's no such file.
pub fn load(path: Path) -> Policy? {
  bytes = io.read(path) catch io.Error { reason: :missing, .. } { return none }
  json.decode_saved<Policy>(bytes)
}

pub fn save(path: Path, policy: Policy) {
  io.update(path, wait: 2s, found => {
    // This fails for a file that holds anything else, such as a claim.
    if found is some(current) { _ = json.decode_saved<Policy>(current) }
    concat([json.pretty(json.encode(policy)), "\n"])
  })
}

pub fn is_policy(bytes: [u8]) -> Bool {
  _ = json.decode_saved<Policy>(bytes) catch _ { return false }
  true
}
