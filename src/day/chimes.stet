// The noises that keep to the clock: the hourly bell, and Mr Cogg's cuckoo.
part of day

// The cuckoo calls at 10:06, and every ten minutes from then on.
const first_cuckoo_beat = 3
const beats_between_cuckoos = 5

fn is_on_the_hour(beat: Int) -> Bool { beat % beats_per_hour == 0 }

fn is_cuckoo_due(beat: Int) -> Bool { beat % beats_between_cuckoos == first_cuckoo_beat }

fn chimes(beat: Int) -> List<Noise> {
  claim every made in result { made.sound is not :hello }

  var noises = List<Noise>()
  if is_on_the_hour(beat) { noises.push(Noise { sound: :bell, at: town.belfry }) }
  if is_cuckoo_due(beat) { noises.push(Noise { sound: :cuckoo, at: town.cuckoo_clock }) }
  noises
}

fn Day.warn_of_bell(edit self) {
  // A step with her eyes shut can take in both the warning and the bell.
  @news.retain(event => event is not :bell_creaked)
  if is_on_the_hour(@beat + 1) { @news.push(:bell_creaked) }
}
