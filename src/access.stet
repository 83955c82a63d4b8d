// Chooses a copy's permissions, so that what it had to go without lets in nobody new.

// What a copy has of its original's. It only has the `owner` if it has the group too.
pub data Kept { owner: Bool, group: Bool, list: Bool = true }

const set_id_bits = 0o6000
pub const all_rights = 0o7

// `group_rights` are those that the original's access list, if it has one, denies to no group.
pub fn mode_of_copy(mode: Int, kept: Kept, group_rights: Int = all_rights) -> Int {
  claim (result & ~mode) == 0 and (result & 0o700) == (mode & 0o700)
  claim if kept.owner and kept.group and kept.list { result == mode }
  claim if not kept.list { (result & ~0o700) == 0 }

  // With another group, anyone may have moved from the group to the others, or back.
  claim if not kept.group {
    ((result >> 3) & ~mode & 0o7) == 0 and (result & ~(mode >> 3) & 0o7) == 0
  }

  // A program mustn't run with the rights of an owner that it didn't have at the source.
  claim if not kept.owner { (result & 0o6000) == 0 }

  if not kept.list { return mode & 0o700 }
  safe = if kept.owner { mode } else { mode & ~set_id_bits }
  if kept.group { return safe }
  common = mode & (mode >> 3) & group_rights & all_rights
  (safe & ~0o77) | (common << 3) | common
}

// Whether this extended attribute says who may use the file or folder that has it.
pub fn is_list(attribute: Str) -> Bool {
  attribute is "system.posix_acl_access" | "system.nfs4_acl"
}

// A POSIX access list has a version and then its entries. Each has a tag, its rights and an id.
const version_size = 4
const entry_size = 8
const rights_offset = 2

const own_group_tag = 0x04
const named_group_tag = 0x08
const mask_tag = 0x10
const others_tag = 0x20

// With an access list, a mode's group bits are only a mask, and a group may have fewer rights.
pub fn rights_of_every_group(list: [u8]) -> Int {
  var rights = all_rights
  for at in version_size..=list.size - entry_size by entry_size {
    if list[at] == own_group_tag or list[at] == named_group_tag {
      rights &= Int(list[at + rights_offset])
    }
  }

  rights
}

// Changes the list as a chmod would. Setting a list sets the mode too, so a chmod would come late.
pub fn apply_mode(edit list: [u8], mode: Int) {
  for at in version_size..=list.size - entry_size by entry_size {
    if list[at] == mask_tag { list[at + rights_offset] = u8((mode >> 3) & all_rights) }
    if list[at] == others_tag { list[at + rights_offset] = u8(mode & all_rights) }
  }
}
