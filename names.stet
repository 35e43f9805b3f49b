// The hierarchy of names, such as "sat1/power/battery".

pub const separator = '/'

// A name is one or more parts with slashes between them, and no part is empty.
pub fn is_name(text: Str) -> Bool { text.split(separator).all(part => not part.is_empty()) }

// A branch is a name, which stands for itself and all that's below it, or "" for every name.
pub fn is_branch(text: Str) -> Bool { text.is_empty() or is_name(text) }

pub spec fn is_below(name: [u8], branch: [u8]) -> Bool {
  branch.size == 0 or name.starts_with(branch + ['/'])
}

// A branch has its own name, and those below it.
pub spec fn is_in_branch(name: [u8], branch: [u8]) -> Bool {
  name == branch or is_below(name, branch)
}

// Returns whether a name is in one of the branches. It looks up the name's ancestors, so it takes
// no longer for a subscriber that has chosen thousands of branches.
pub fn is_in_branches(name: Str, branches: Set<Text>) -> Bool {
  claim result == any branch in branches {
    branch == "" or name == branch or name.bytes.starts_with(branch.bytes + ['/'])
  }

  claim result == is_chosen(name.bytes, branches)

  if branches.has("") or branches.has(name) { return true }
  for at, byte in name.bytes {
    if byte == separator and branches.has(name[..at]) { return true }
  }

  false
}

pub spec fn is_chosen(name: [u8], branches: Set<Text>) -> Bool {
  opaque
  any branch in branches { is_in_branch(name, branch.bytes) }
}
