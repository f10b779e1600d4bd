// The names that the daemon has now, such as those of its volumes and pools.

// Lists of names, each known by its label. A list that was never given a name is empty. Several
// threads can parse and complete with one Lists at once, so long as none is changing it.
pub type Lists { names: Map<Text, Set<Text>> }

export fn Lists.new() -> Lists {
  claim every label: Text { result.is_empty(label) }

  Lists { names: Map() }
}

// Adds a copy of the name, which may be any bytes. Returns false if the list already had it, or if
// it's ignored because it can't be typed: it has a control character or isn't UTF-8.
export fn Lists.add(edit self, label: Str, name: [u8]) -> Bool {
  claim result
    == (name.utf8() is some(text) and not text.has_controls() and not (old self).has(label, text))
  claim every list: Text, text: Text {
    @has(list, text)
      == ((old self).has(list, text) or (list == label and is_typable_as(name, text)))
  }

  text = name.utf8() else return false
  not text.has_controls() and @names.get_or_insert(label, Set()).add(text)
}

// Returns false if the list didn't have the name.
export fn Lists.remove(edit self, label: Str, name: [u8]) -> Bool {
  claim result == (name.utf8() is some(text) and (old self).has(label, text))
  claim every list: Text, text: Text {
    @has(list, text) == ((old self).has(list, text) and not (list == label and text.bytes == name))
  }

  text = name.utf8() else return false
  edit list = @names.get(label) else return false
  list.swap_remove(text)
}

// Replaces one list with these names, as `add` takes them. They may be in any order, or repeated.
export fn Lists.set(edit self, label: Str, names: [[u8]]) {
  claim every list: Text, text: Text {
    @has(list, text)
      == if list == label {
        any name in names { is_typable_as(name, text) }
      } else {
        (old self).has(list, text)
      }
  }

  _ = @names.swap_remove(label)
  for name in names { _ = @add(label, name) }
}

spec fn is_typable_as(name: [u8], text: Str) -> Bool {
  text.bytes == name and not text.has_controls()
}

pub fn Lists.has(self, label: Str, name: Str) -> Bool {
  @names.get(label) is some(list) and list.has(name)
}

// Returns the names in any of these lists that begin with the prefix, in no order.
pub fn Lists.names_in(self, labels: [Str], prefix: Str = "") -> List<Str> {
  from self
  claim every name in result {
    name.starts_with(prefix) and any label in labels { @has(label, name) }
  }

  claim every label in labels {
    every name: Text {
      if @has(label, name) and name.starts_with(prefix) { result.has(name) }
    }
  }

  // Thousands of commands may take names from one list.
  var distinct = labels.sorted(), found = List<Str>()
  distinct.dedup()
  for index, label in distinct {
    invariant every done in distinct[..index] {
      every name: Text {
        if @has(done, name) and name.starts_with(prefix) { found.has(name) }
      }
    }

    list = @names.get(label) else continue
    spec before = found
    for name in list {
      invariant every kept in before { found.has(kept) }
      invariant every done in list {
        _rest.has(done) or not done.starts_with(prefix) or found.has(done)
      }

      if name.starts_with(prefix) { found.push(name) }
    }
  }

  found
}

pub fn Lists.is_empty(self, label: Str) -> Bool {
  claim if result {
    every name: Text { not @has(label, name) }
  } else {
    @has(label, @example(label))
  }

  list = @names.get(label) else return true
  list.is_empty()
}

// Returns one of the list's names, if it has any. Only proofs need one.
pub fn Lists.example(self, label: Str) -> Str {
  from self

  if @names.get(label) is some(list) and not list.is_empty() { list.key_at(0) } else { "" }
}
