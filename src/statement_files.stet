// A claim's statement has a file beside the claim's own.
import io
import system { Setting }
import ./claim_files
import ./policy_files

pub type Refused = no_name | is_claim(Text) | is_policy(Text)

pub Refused is Shown {
  fn text(self) -> Text {
    match self {
      :no_name => "the claim's path doesn't end in a name"
      :is_claim(name) => "{name} is a claim, which it would replace"
      :is_policy(name) => "{name} is a company policy, which it would replace"
    }
  }
}

fn path_for(claim_name: Setting) -> Path? {
  name = try claim_name.with_extension("txt")
  "{name}"
}

// Returns the path that it wrote. It replaces anything there but a claim or a policy.
pub fn save(claim_name: Setting, policy_path: Path, text: Str) -> Path {
  // The limits allow any file, so these say which one it writes.
  claim never uses files except [files.read, io.update]
  claim before io.update(written, _, _, _) { identical(path_for(claim_name), some(written)) }
  claim if succeeds { io.update returned _ }

  path = path_for(claim_name) else fail Refused.no_name

  // Unlike is_same_file, this also protects a claim or a policy that hasn't been written yet.
  if io.is_within(path, "{claim_name}") { fail Refused.is_claim(path.display()) }
  if io.is_within(path, policy_path) { fail Refused.is_policy(path.display()) }

  io.update(path, wait: 2s, found => {
    if found is some(current) {
      if claim_files.is_claim(current) { fail Refused.is_claim(path.display()) }
      if policy_files.is_policy(current) { fail Refused.is_policy(path.display()) }
    }

    copy text.bytes
  })

  path
}
