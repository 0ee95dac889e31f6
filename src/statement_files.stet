// A claim's statement has a file beside the claim's own.
import io
import system { Setting }
import ./claim_files
import ./policy_files

pub type Refused = no_name | is_claim(Text) | is_policy(Text)

pub Refused is Shown {
  fn text(self) -> Text {
    match self {
      :no_name => "the claim's path doesn't end in a name"
      :is_claim(name) => "{name} is a claim, which it would replace"
      :is_policy(name) => "{name} is a company policy, which it would replace"
    }
  }
}

// Returns the path that it wrote. It replaces anything there but a claim or a policy.
pub fn save(claim_name: Setting, policy_path: Path, text: Str) -> Path {
  name = claim_name.with_extension("txt") else fail Refused.no_name
  path: Path = "{name}"

  // Unlike is_same_file, this also protects a claim or a policy that hasn't been written yet.
  if io.is_within(path, "{claim_name}") { fail Refused.is_claim(path.display()) }
  if io.is_within(path, policy_path) { fail Refused.is_policy(path.display()) }

  io.update(path, wait: 2s, found => {
    if found is some(current) {
      if claim_files.is_claim(current) { fail Refused.is_claim(path.display()) }
      if policy_files.is_policy(current) { fail Refused.is_policy(path.display()) }
    }

    copy text.bytes
  })

  path
}
