// What `roll_up` has added so far, once it has been through the categories from `done` on.
part of classification

spec fn Classification.is_added(self, done: Int, cause: Int, heading: Int) -> Bool {
  decreases cause
  claim if result { heading <= cause }
  claim if done == 0 { result == @is_within(cause, heading) }

  cause == heading
    or (cause >= done and @parent(cause) is some(parent) and @is_added(done, parent, heading))
}

spec fn Classification.added(self, counts: [Int], done: Int, heading: Int) -> Int {
  range_list(0, counts.size).sum(cause => {
    if @is_added(done, cause, heading) { counts[cause] } else { 0 }
  })
}

proof fn step_adds_count(list: Classification, counts: [Int], at: Int, heading: Int) {
  spec is_parent = list.parent(at) is some(parent) and parent == heading
  claim list.added(counts, at, heading)
    == list.added(counts, at + 1, heading)
      + if is_parent { list.added(counts, at + 1, at) } else { 0 }

  prove every cause in 0..counts.size {
    Int(list.is_added(at, cause, heading))
      == Int(list.is_added(at + 1, cause, heading))
        + Int(is_parent and list.is_added(at + 1, cause, at))
  }
}
