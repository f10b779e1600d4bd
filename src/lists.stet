// The names that the daemon has now, such as those of its volumes and pools.

// Lists of names, each known by its label. A list that was never given a name is empty. Several
// threads can parse and complete with one Lists at once, so long as none is changing it.
pub type Lists { names: Map<Text, Set<Text>> }

export fn Lists.new() -> Lists {
  claim every label: Text { result.is_empty(label) }

  Lists { names: Map() }
}

// Adds a copy of the name, which may be any bytes. Returns false if the list already had it, or if
// it's ignored because it can't be typed: it has a control character or isn't UTF-8.
export fn Lists.add(edit self, label: Str, name: [u8]) -> Bool {
  text = name.utf8() else return false
  not text.has_controls() and @names.get_or_insert(label, Set()).add(text)
}

// Returns false if the list didn't have the name.
export fn Lists.remove(edit self, label: Str, name: [u8]) -> Bool {
  text = name.utf8() else return false
  edit list = @names.get(label) else return false
  list.swap_remove(text)
}

// Replaces one list with these names, as `add` takes them. They may be in any order, or repeated.
export fn Lists.set(edit self, label: Str, names: [[u8]]) {
  _ = @names.swap_remove(label)
  for name in names { _ = @add(label, name) }
}

pub fn Lists.has(self, label: Str, name: Str) -> Bool {
  @names.get(label) is some(list) and list.has(name)
}

// Returns the names in any of these lists that begin with the prefix, in no order.
pub fn Lists.names_in(self, labels: [Str], prefix: Str = "") -> List<Str> {
  from self

  // Thousands of commands may take names from one list.
  var distinct = labels.sorted(), found = List<Str>()
  distinct.dedup()
  for label in distinct {
    list = @names.get(label) else continue
    for name in list {
      if name.starts_with(prefix) { found.push(name) }
    }
  }

  found
}

pub fn Lists.is_empty(self, label: Str) -> Bool {
  list = @names.get(label) else return true
  list.is_empty()
}
