// The space that members offer for keeping files.
part of state

pub type Space = Int where 0 <= it <= 1 << 50

// `used_bytes` is the total of the files that the member is appointed to keep.
pub data Offer { space_bytes: Space = 0, used_bytes: Size = 0 } where used_bytes <= space_bytes

pub fn State.offer_of(self, member: Str) -> Offer { @space.get(member) else Offer {} }

pub fn State.offer_space(edit self, member: Str, space_bytes: Space) {
  if space_bytes == 0 { return @space.remove(member) }
  if not @sharers.has(member) {
    fail error.conflict("agree to share before you offer space", code: "not_sharing")
  }

  @space.put(member, Offer { ..@offer_of(member), space_bytes })
}
