// For each key, a set of commands in script order. No call visits a whole set, since one can hold
// most of a script.
import sorted { SortedMap }
import ./command { CommandId }

pub type Index<K: Key> { groups: Map<K, Group> = Map() }

type Group { ids: SortedMap<CommandId, ()> = SortedMap.new() }
  claim @ids.is_valid()

pub spec fn Index.has<K: Key>(self, key: K, id: CommandId) -> Bool {
  opaque
  @groups.get(key) is some(group) and group.ids.has(id)
}

pub fn Index.new<K: Key>() -> Index<K> {
  claim every key: K {
    every id: CommandId { not result.has(key, id) }
  }

  Index {}
}

pub fn Index.add<K: Key + Copy + Owned>(edit self, key: K, id: CommandId) {
  claim every k: K {
    every i: CommandId {
      @has(k, i) == ((old self).has(k, i) or (k == key and i == id))
    }
  }

  _ = @groups.get_or_insert_by(key, () => Group {}).ids.put(id, ())
}

pub fn Index.remove<K: Key>(edit self, key: K, id: CommandId) {
  claim every k: K {
    every i: CommandId {
      @has(k, i) == ((old self).has(k, i) and not (k == key and i == id))
    }
  }

  if edit @groups.get(key) is some(group) { _ = group.ids.remove(id) }
}

pub fn Index.first<K: Key>(self, key: K) -> CommandId? {
  claim if result is some(id) { @has(key, id) }
  claim every other: CommandId {
    if @has(key, other) { result is some(id) and id <= other }
  }

  (try @groups.get(key)).ids.first()?.key
}

// Of the key's commands that are above this line in the script, the last.
pub fn Index.last_above<K: Key>(self, key: K, line: CommandId) -> CommandId? {
  claim if result is some(id) { @has(key, id) and id < line }
  claim every other: CommandId {
    if @has(key, other) and other < line { result is some(id) and id >= other }
  }

  var above = (try @groups.get(key)).ids.iter().less_than(line).descending()
  above.next()?.key
}
