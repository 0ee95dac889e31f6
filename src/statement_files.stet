// A claim's statement has a file beside the claim's own.
import file_details
import io
import system { Setting }
import unicode
import ./claim_files
import ./policy_files

pub type Refused = no_name | is_claim(Text) | is_policy(Text) | may_be_damaged(Text)

pub Refused is Shown {
  fn text(self) -> Text {
    match self {
      :no_name => "the claim's path doesn't end in a name"
      :is_claim(name) => "{name} is a claim, which it would replace"
      :is_policy(name) => "{name} is a company policy, which it would replace"
      :may_be_damaged(name) => "{name} begins with \{, so it may be a damaged claim or policy"
    }
  }
}

fn path_for(claim_name: Setting) -> Path? {
  name = try claim_name.with_extension("txt")
  "{name}"
}

// Returns the path that it wrote. It replaces anything there but what may be a claim or a policy.
pub fn save(claim_name: Setting, policy_path: Path, text: Str) -> Path {
  // The limits allow any file, so these say which one it writes.
  claim never uses files except [files.read, io.update]
  claim before io.update(written, _, _, _) { identical(path_for(claim_name), some(written)) }
  claim if succeeds { io.update returned _ }

  path = path_for(claim_name) else fail Refused.no_name

  if lands_on(path, "{claim_name}") { fail Refused.is_claim(path.display()) }
  if lands_on(path, policy_path) { fail Refused.is_policy(path.display()) }

  io.update(path, wait: 2s, found => {
    if found is some(current) {
      if claim_files.is_claim(current) { fail Refused.is_claim(path.display()) }
      if policy_files.is_policy(current) { fail Refused.is_policy(path.display()) }
      if begins_with_brace(current) { fail Refused.may_be_damaged(path.display()) }
    }

    copy text.bytes
  })

  path
}

// Whether writing to either path would write one file, which needn't exist yet. By itself,
// is_within only follows a link that leads to something.
fn lands_on(path: Path, other: Path) -> Bool {
  target = file_details.resolve_link(path)

  // Nothing can be saved through such a link, as when it's a circle or its folder has gone.
  other_target = file_details.resolve_link(other) catch io.Error {
    reason: :denied | :invalid,
    ..,
  } {
    return false
  }

  io.is_within(target, other_target)
}

// An editor may have added a byte-order mark, and a cut may be in the middle of a character.
fn begins_with_brace(bytes: [u8]) -> Bool {
  unicode.trim(bytes.utf8_lossy().trim_prefix("\u{feff}")).starts_with("\{")
}
