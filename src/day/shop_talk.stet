// Hearing out a shop's keeper, which is how an errand gets done.
part of day

fn Day.converse(edit self, is_listening: Bool, beats: Size) {
  claim identical(self, Day { ..old self, errands: @errands, news: @news })
  claim @errands.size == (old @errands).size
  claim every i, before in old @errands {
    @errands[i].shop == before.shop
      and @errands[i].lines == before.lines
      and (if not @can_still_do(before) { @errands[i] == before })
  }

  claim every i, before in old @errands {
    if @errands[i].lines_heard > before.lines_heard {
      @errands[i].lines_heard == before.lines_heard + 1
    }
  }

  claim every i, before in old @errands {
    (@errands[i].lines_heard > before.lines_heard)
      == (is_listening and @can_still_do(before) and @is_attending_to(before.shop))
  }

  for i in 0..@errands.size {
    shop = @errands[i].shop
    if not @can_still_do(@errands[i]) { continue }

    is_attentive = is_listening and @basilisk.at == shop.mat and @gaze_rests_on(shop.keeper_at)
    edit errand = @errands[i]
    if is_attentive {
      @news.push(:said(shop, errand.hear_line()))
      if errand.is_done() { @news.push(:received(errand.item)) }
    } else if errand.neglect(beats) {
      @news.push(:lost_thread(shop))
    }
  }
}

// Keepers are used to the street, and turn only for chimes. So their next glance can be foretold.
pub fn keeper_facing(shop: Shop, beat: Size) -> Direction {
  noise.turn_toward(chimes(beat), shop.keeper_at) else shop.glance(beat)
}

pub fn Day.is_keeper_stone(self, shop: Shop) -> Bool {
  @crowd.any(person => person.shop == shop and person.is_stone)
}

pub fn Day.can_still_do(self, errand: Errand) -> Bool {
  not errand.is_done() and not @is_keeper_stone(errand.shop)
}

pub fn Day.has_nothing_left_to_do(self) -> Bool {
  not @errands.any(errand => @can_still_do(errand))
}

// What `Day.play` claims about errands.
spec fn Day.follows_shop_rules(self, before: Day, action: Action) -> Bool {
  opaque  // lemmas.stet proves this, so the proof of a move needn't look in here.

  @errands.size == before.errands.size and every i, earlier in before.errands {
    @errands[i].shop == earlier.shop
      and @errands[i].lines == earlier.lines
      // Once an errand is done, it stays done.
      and (if earlier.is_done() { @errands[i].is_done() })
      // It moves on by one line at a time, while she stands open-eyed before a keeper who isn't
      // stone.
      and (if @errands[i].lines_heard > earlier.lines_heard {
        @errands[i].lines_heard == earlier.lines_heard + 1
          and @has_eyes_open
          and @basilisk.at == earlier.shop.mat
          and not before.is_keeper_stone(earlier.shop)
          and not @is_keeper_stone(earlier.shop)
      })
      // It moves on exactly when she listens with her gaze on the keeper, and they survive it.
      and (@errands[i].lines_heard > earlier.lines_heard)
        == (not before.is_over
          and action is :wait
          and earlier.lines_heard < earlier.lines.size
          and @is_attending_to(earlier.shop)
          and not @has_lost_keeper(before, earlier.shop))
  }
}

spec fn Day.is_attending_to(self, shop: Shop) -> Bool {
  @has_eyes_open
    and @basilisk.at == shop.mat
    and sight.gaze_rests_on(@scene(), @basilisk, shop.keeper_at)
}

// Whether this move found the shop's keeper stone or made them so, even if they've since woken.
spec fn Day.has_lost_keeper(self, before: Day, shop: Shop) -> Bool {
  any i, person in before.crowd {
    person.shop == shop and (person.is_stone or @has_caught(before, i))
  }
}
