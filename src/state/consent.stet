// Who agrees to share, and where. Consent is a member's, but households are sent to an address. So
// an address is one member's alone, and it's closed to everyone when that member stops sharing.
part of state

pub data SharerIndexes { endpoint: store.Index<Text> }

// The index isn't unique, since rows that were saved before this rule may have the same address.
pub SharerIndexes is store.Indexes<Text, Address> {
  fn add_keys(edit self, _member: Text, address: Address) { @endpoint.add(endpoint_of(address)) }
}

fn State.shares_at(self, member: Str, endpoint: Str) -> Bool {
  @sharers.get(member) is some(address) and endpoint_of(address) == endpoint
}

// Whether it's closed under any spelling.
fn State.is_closed(self, address: Str) -> Bool {
  claim if @closed_addresses.row(address) is not none { result }

  @closed_addresses.has(address)
    or @closed_addresses.all().keys().any(closed => endpoint_of(closed) == endpoint_of(address))
}

pub fn State.start_sharing(edit self, member: Str, address: Address) {
  claim if (old self).is_valid() { @is_valid() }
  claim if succeeds { @sharers.row(member) == address }

  @reopen_address_of(member)
  endpoint = endpoint_of(address)
  is_in_use = @sharers.count_by(it => it.endpoint, endpoint) > 0
  if @is_closed(address) or (is_in_use and not @shares_at(member, endpoint)) {
    fail error.conflict("another household has given that address", code: "address_taken")
  }

  @sharers.put(member, address)
}

pub fn State.stop_sharing(edit self, member: Str, batch: Batch = Batch {}) {
  claim if (old self).is_valid() { @is_valid() }
  claim if succeeds { @sharers.row(member) is none }
  claim if succeeds and (old @sharers).row(member) is some(was) {
    @closed_addresses.row(was) is not none
  }

  address = @sharers.get(member) else return

  // Only rows that are older than the rule can have the same address.
  var spellings = @sharers.all_with_key(it => it.endpoint, endpoint_of(address)).values()
  spellings.push_unique(address)
  rows = @sharers.all().to_list()
  for done, (sharer, given) in rows {
    invariant every (earlier, its_address) in rows[..done] {
      if spellings.has(its_address) { @is_unnamed(earlier) }
    }

    if spellings.has(given) { @withdraw_from(sharer, batch) }
  }

  @end_offer(member, batch)
  prove every sharer: Text {
    if @sharers.row(sharer) is some(given) and spellings.has(given) { @is_unnamed(sharer) }
  }

  for done, spelling in spellings {
    invariant every i in 0..done { @closed_addresses.row(spellings[i]) is not none }

    @close_address(spelling, member)
  }

  @sharers.remove(member)
}

fn State.close_address(edit self, address: Str, member: Str) {
  proved require every sharer: Text {
    if @sharers.row(sharer) == address { @is_unnamed(sharer) }
  }

  claim if (old self).is_valid() { @is_valid() }
  claim every other: Text {
    (@closed_addresses.row(other) is none)
      == (other != address and (old @closed_addresses).row(other) is none)
  }

  if not @closed_addresses.has(address) { @closed_addresses.insert(address, member) }
}

// A member only keeps its last address, so that nobody can hoard them.
fn State.reopen_address_of(edit self, member: Str) {
  claim every address: Text {
    if @closed_addresses.row(address) is some(closer) {
      closer != member and (old @closed_addresses).row(address) == closer
    }
  }

  for (address, closer) in @closed_addresses.all().to_list() {
    if closer == member { @closed_addresses.remove(address) }
  }
}
