// Puts what happens into words.
import ./day { Event }
import ./grid { Spot }
import ./noise { Noise }
import ./story { Weekday }
import ./week

pub fn event_text(event: Event, listener: Spot) -> Text {
  match event {
    :petrified(name, false) => "Oh dear. You meet {name}'s eye. Stone until evening."
    :petrified(name, true) => "Oh dear. You meet {name}'s eye in a reflection. Stone until evening."
    :bumped(name) => "You bump into {name}, and apologize."
    :gave_way(name) => "{name} lets you by."
    :moved_statue(name) => "You shuffle {name} aside, minding the paintwork."
    :felt_wall => "You feel something solid in the way."
    :heard(made) => noise_text(made, listener)
    :bell_creaked => "The belfry creaks. Everyone is about to look at it!"
    :said(shop, line) => "{shop.keeper}: \"{line}\""
    :received(item) => "Into the basket: {item}."
    :lost_thread(shop) => "{shop.keeper}: \"You weren't attending. Where was I? I'll start again.\""
    :home_too_soon => "Home already? There's still shopping on your list."
    :greeted(name) => "{name}: \"{story.answer(name)}\""
    :greeted_nobody => "Nobody answers your hello."
  }
}

fn noise_text(made: Noise, listener: Spot) -> Text {
  way = listener.direction_to(made.at)
  match made.sound {
    :splash => "SPLASH! Anyone nearby turns to look at you."
    :yelp => "\"Oof!\" Anyone nearby turns to look at you."
    :sneeze => "ATCHOO! Somebody sneezes, to the {way}."
    :bark => "WOOF! The dog barks, to the {way}."
    :cuckoo => "CUCKOO! goes Mr Cogg's clock."
    :hello => "Your HELLO! makes any walkers nearby turn to look at you."
    :bell => "BONG! The whole town turns to the belfry."
  }
}

pub fn stars_text(stars: Size) -> Text {
  "★".repeat(stars) + "☆".repeat(week.stars_per_day - stars)
}

pub fn verdict(stars: Map<Weekday, Size>, friends: [Text]) -> Text {
  if stars.values().sum() == stars.size * week.stars_per_day {
    "The whole town comes to your party, and nobody so much as stiffens. You are home."
  } else if friends.last() is some(last) {
    others = [Text("Miss Tansy")] + friends[..friends.size - 1]
    "{others.join(", ")} and {last} come to your party. It's just the right size."
  } else {
    "Only Miss Tansy comes to your party. You both face the wall, and have a lovely time."
  }
}

test "every star brings the whole town to the party, and anything less just Miss Tansy and friends" {
  perfect = Map.of_pairs<Weekday, Size>([(:thursday, 4), (:friday, 4)])
  expect verdict(perfect, ["Gus"]).starts_with("The whole town")

  stars = Map.of_pairs<Weekday, Size>([(:thursday, each(0..4)), (:friday, each(0, 4))])
  expect verdict(stars, []).starts_with("Only Miss Tansy comes")
  expect verdict(stars, ["Gus"]).starts_with("Miss Tansy and Gus come to")
  expect verdict(stars, ["Gus", "Ida"]).starts_with("Miss Tansy, Gus and Ida come to")
}
