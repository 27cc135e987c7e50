// A step adds an item with that priority, or takes the first batch if it's none.
test "it agrees with a plain list" (steps: List<u8?>) {
  var agenda = Agenda.new<u8, Int>(), model = List<(u8, Int)>()
  for item, step in steps {
    if step is some(number) {
      agenda.add(number % 4, item)
      model.push((number % 4, item))
    } else if model.min() is some((lowest, _)) {
      batch = model.filter(each => each.0 == lowest).map(each => each.1)
      expect agenda.take_first() == (lowest, batch)
      model.retain(each => each.0 != lowest)
    } else {
      expect agenda.take_first() is none
    }
  }
}
