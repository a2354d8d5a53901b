// A map's objects, in a list whose copies share most of their memory.
import ./level { Object }

// A change copies one chunk, and a pointer for each of the others. Even with an object on every
// tile, that's about what a dab copies.
const chunk_size = 256

type Chunk = Frozen<List<Object>>

// `==` also compares where the chunks begin. So a method leaves the list just as it was unless it
// changes an object, and other code can still tell that an action has done nothing.
pub type ObjectList { chunks: List<Chunk> = [] }

pub spec fn ObjectList.items(self) -> [Object] {
  opaque
  joined(@chunks)
}

spec fn joined(chunks: [Chunk]) -> [Object] { chunks.flat_map(chunk => chunk.value) }

pub fn ObjectList.of(objects: [Object]) -> ObjectList {
  claim result.items() == objects

  var list = ObjectList {}
  list.extend(objects)
  list
}

pub fn ObjectList.count(self) -> Int { @chunks.sum(chunk => chunk.value.size) }

pub fn ObjectList.map<R: Owned>(self, f: fn(Object) -> R) -> List<R> {
  claim identical(result, @items().map(f))

  @chunks.flat_map(chunk => chunk.value.map(f))
}

pub fn ObjectList.list(self) -> List<Object> { @map(object => object) }

pub fn ObjectList.filter(self, is_wanted: fn(Object) -> Bool) -> List<Object> {
  claim result == @items().filter(is_wanted)

  @chunks.flat_map(chunk => chunk.value.filter(is_wanted))
}

pub fn ObjectList.extend(edit self, objects: [Object]) {
  claim @items() == (old self).items() + objects

  var done = 0
  while done < objects.size {
    if @chunks.last() is none or @chunks[@chunks.size - 1].value.size >= chunk_size {
      @chunks.push(Frozen.of([]))
    }

    edit last = @chunks[@chunks.size - 1]
    added = objects[done..].first_items(chunk_size - last.value.size)
    last.edit_value(chunk => chunk.extend(added))
    done += added.size
  }
}

// Returns whether there was one to remove.
pub fn ObjectList.remove_last_where(edit self, is_wanted: fn(Object) -> Bool) -> Bool {
  claim if result {
    any index, object in (old self).items() {
      is_wanted(object) and @items() == (old self).items().without(index)
    }
  } else {
    identical(self, old self)
  }

  for at in reverse 0..@chunks.size {
    index = @chunks[at].value.find_last_where(is_wanted) else continue
    @chunks[at].edit_value(chunk => _ = chunk.remove(index))
    if @chunks[at].value.is_empty() { _ = @chunks.remove(at) }
    return true
  }

  false
}

pub fn ObjectList.retain(edit self, is_wanted: fn(Object) -> Bool) {
  claim @items() == (old self).items().filter(is_wanted)

  var kept = List<Chunk>()
  for done, chunk in @chunks {
    invariant joined(kept) == joined(@chunks[..done]).filter(is_wanted)

    if chunk.value.all(is_wanted) {
      kept.push(chunk)
    } else if chunk.value.any(is_wanted) {
      kept.push(Frozen.of(chunk.value.filter(is_wanted)))
    }
  }

  @chunks = kept
}

// Puts what `f` returns in place of each object.
pub fn ObjectList.update(edit self, f: fn(Object) -> Object) {
  claim @items() == (old self).items().map(f)

  var updated = List<Chunk>()
  for done, chunk in @chunks {
    invariant joined(updated) == joined(@chunks[..done]).map(f)

    changed = chunk.value.map(f)
    updated.push(if changed == chunk.value { chunk } else { Frozen.of(changed) })
  }

  @chunks = updated
}
