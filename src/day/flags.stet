// Flags, which mark on the map where she has just heard a noise. `Day.look` puts them up.
part of day

fn flag_for(event: Event) -> Spot? {
  :heard(made) = event else return none
  match made.sound {
    :sneeze | :bark | :cuckoo => made.at
    :bell | :splash | :yelp | :hello => none
  }
}

// What `Day.play` claims about flags.
spec fn Day.follows_flag_rules(self, before: Day) -> Bool {
  // With her eyes shut, no flag comes or goes.
  if not @has_eyes_open { return @flags == before.flags }

  if not before.is_over { @flags_match_news() }
}

// Whether the flags are on just the squares of the sneezes, barks and cuckoos in the news.
spec fn Day.flags_match_news(self) -> Bool {
  opaque  // `look` proves this, so the proof of a move needn't look in here.

  every spot: Spot { @flags.has(spot) == has_noise_at(@news, spot) }
}

// Whether the news has a sneeze, a bark or a cuckoo that was made on this square.
spec fn has_noise_at(news: [Event], spot: Spot) -> Bool {
  news.has(:heard(Noise { sound: :sneeze, at: spot }))
    or news.has(:heard(Noise { sound: :bark, at: spot }))
    or news.has(:heard(Noise { sound: :cuckoo, at: spot }))
}
