// Every change to the game's tables. Each asks access.stet first, and refuses in words that the
// person can act on, where a broken rule would only give them an error.
part of state

// ## Fighters

// Returns the new fighter's id.
pub fn State.add_fighter(edit self, tx: Tx, profile: Profile) -> Int {
  check_designer(tx.role)
  id = @fighters.size() + 1
  @check_name_is_free(id, profile.name)
  @fighters.insert(id, Fighter { profile })
  id
}

fn State.check_name_is_free(self, id: Int, name: Str) {
  (holder_id, holder) = @fighters.find(it => it.name, unicode.name_key(name)) else return
  if holder_id != id {
    fail calls.invalid("There's already a fighter called {holder.profile.name}.", field: "name")
  }
}
