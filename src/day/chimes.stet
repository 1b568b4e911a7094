// The noises that keep to the clock: the hourly bell, and Mr Cogg's cuckoo.
part of day

fn is_on_the_hour(beat: Int) -> Bool { beat % beats_per_hour == 0 }

fn chimes(beat: Int) -> List<Noise> {
  claim every made in result { made.sound is not :hello }

  var noises = List<Noise>()
  if is_on_the_hour(beat) { noises.push(Noise { sound: :bell, at: town.belfry }) }
  if beat % 5 == 3 { noises.push(Noise { sound: :cuckoo, at: town.cuckoo_clock }) }
  noises
}

fn Day.warn_of_bell(edit self) {
  // A step with her eyes shut can take in both the warning and the bell.
  @news.retain(event => event is not :bell_creaked)
  if is_on_the_hour(@beat + 1) { @news.push(:bell_creaked) }
}
