// Declares a flag and a mode, and then one more thing.
fn problem_with(declaration: Declaration) -> NameProblem? {
  _ = Schema([:flag("read", 0x1), :mode("sync", 0x30, []), declaration]) catch error {
    expect error.declaration == 2
    return error.problem
  }

  none
}

test problem_with {
  :flag("top", 0x8000_0000_0000_0000)            => none
  :flag("write", 0)                              => :not_one_bit
  :flag("write", 0x6)                            => :not_one_bit
  :flag("write", 0x1)                            => :overlaps("read")
  :flag("write", 0x20)                           => :overlaps("sync")
  :flag("sync", 0x2)                             => :duplicate_name("sync")
  :flag("a|b", 0x2)                              => :bad_name("a|b")
  :mode("level", 0x6, [("read", 3), ("max", 3)]) => none
  :mode("level", 0, [])                          => :empty_mask
  :mode("level", 0x18, [])                       => :overlaps("sync")
  :mode("level", 0x6, [("max", 4)])              => :value_too_large("max")
  :mode("level", 0x6, [("a", 1), ("a", 2)])      => :duplicate_name("a")
  :mode("level", 0x6, [("2", 1)])                => :bad_name("2")
}
