import ./samples { at }

type Count = Int where 0 <= it <= 600
type Step = add(Count) | remove(Count) | remove_range(Count, Count) | move_range(Count, Count)
type Steps = List<Step> where it.size <= 12

test "a list agrees with a plain one, and equals its old self just when no object has changed" (
  steps: Steps,
) {
  var list = ObjectList.of([]), model = List<Object>()
  for number, step in steps {
    (list_before, model_before) = (list, model)
    match step {
      :add(count) => {
        added = List.filled_by(count, x => Object { stamp: "{number}", at: at(x, 0) })
        list.extend(added)
        model.extend(added)
      }
      :remove(x) => {
        found = model.find_last_where(object => object.at.x == x)
        if found is some(index) { _ = model.remove(index) }
        expect list.remove_last_where(object => object.at.x == x) == (found is not none)
      }
      :remove_range(low, high) => {
        list.retain(object => not low <= object.at.x < high)
        model.retain(object => not low <= object.at.x < high)
      }
      :move_range(low, high) => {
        list.update(object => object.moved(0, Int(low <= object.at.x < high)))
        model = model.map(object => object.moved(0, Int(low <= object.at.x < high)))
      }
    }

    expect list.list() == model and list.count() == model.size
    expect (list == list_before) == (model == model_before)
    expect list.chunks.all(chunk => 1 <= chunk.value.size <= chunk_size)
  }
}
