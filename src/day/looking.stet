// Looking about, which is all that ever changes her map.
part of day

fn Day.look(edit self) {
  claim identical(self, Day { ..old self, memory: @memory, flags: @flags })
  claim identical(@scene(), old @scene())
  claim @has_just_looked() and @memory.keeps_the_rest_of(old @memory)
  claim @flags_match_news()

  @memory.look(@scene(), @crowd, @basilisk)

  // Flags are on the map, so like the rest of it they stand still while her eyes are shut.
  @flags = @news.filter_map(flag_for)
}

// What `Day.play` claims about her memory.
spec fn Day.follows_memory_rules(self, before: Day) -> Bool {
  // With her eyes shut, her picture of the town doesn't change.
  if not @has_eyes_open { return identical(@memory, before.memory) }

  // With them open, every move ends in a look, even one that takes no time or ends the day.
  if not before.is_over {
    @has_just_looked() and @memory.keeps_the_rest_of(before.memory)
  }
}

spec fn Day.has_just_looked(self) -> Bool {
  opaque  // The proof of a move runs out of time if it looks in here.

  identical(@memory.in_view, memory.field_of_view(@scene(), @basilisk))
    and @memory.is_up_to_date(@scene(), @crowd, @basilisk)
}
