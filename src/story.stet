// Her first week in town: each day's weather, crowds and conversations.
import ./day { Plan }
import ./errands { Errand }

pub table Weekday | title: Str {
  monday          | "Monday"
  tuesday         | "Tuesday"
  wednesday       | "Wednesday"
  thursday        | "Thursday"
  friday          | "Friday"
}

pub table morning_note(weekday: Weekday) -> Str {
  :monday    => "You are a basilisk, new in town and anxious to be liked. Anyone who meets your eye turns to stone until evening. Also, the larder is empty."
  :tuesday   => "It rained in the night. Every puddle is a mirror now, and people turn to look when you splash in one."
  :wednesday => "The glazier is moving premises, and half the town is helping to carry the mirrors. You have decided to give a housewarming."
  :thursday  => "Market day. The streets are full, and tomorrow's party won't shop for itself."
  :friday    => "Your housewarming is at six. It has poured, the glazier is moving back, and everybody is out. Five shops to go."
}

pub fn plan(weekday: Weekday) -> Plan {
  match weekday {
    :monday => Plan { errands: monday, walkers: 7, hellos_wanted: 1 }
    :tuesday => Plan { errands: tuesday, walkers: 9, puddles: 14, hellos_wanted: 2 }
    :wednesday => Plan { errands: wednesday, walkers: 11, porters: 5, puddles: 4, hellos_wanted: 2 }
    :thursday => Plan { errands: thursday, walkers: 16, porters: 2, puddles: 6, hellos_wanted: 3 }
    :friday => Plan { errands: friday, walkers: 16, porters: 4, puddles: 16, hellos_wanted: 3 }
  }
}

// What each walker says when she greets them.
pub table answer(walker: Str) -> Str {
  "Agnes"  => "Hello, dear. At my age a little stiffness goes unnoticed."
  "Dora"   => "Oh, it's you in the glass! I thought I'd come out in scales."
  "Edwin"  => "Good day! I shall raise my hat to your reflection."
  "Fern"   => "Hello! If you do slip, aim for my garden. It wants a statue."
  "Gus"    => "Afternoon! Or morning. I never look at anything, me."
  "Ida"    => "Hello, love! Don't mind my sneezing. It's only the feathers."
  "Jonah"  => "Ahoy! I was swallowed once, so I don't hold with grudges."
  "Kit"    => "Hello! Could you do my teacher? Only until Friday."
  "Lottie" => "Cooee! I'm waving. You'll have to take my word for it."
  "Milo"   => "Hello! I'm a sculptor. Do leave a little work for me."
  "Nell"   => "Hello yourself! They say you've lovely eyes. Briefly."
  "Otto"   => "Good day. I took you for a draught excluder. Forgive me."
  "Rosa"   => "Hello, petal! Could you have a stern look at my slugs?"
  "Silas"  => "Hm. Forty years here, and you're the first to say hello."
  "Una"    => "Hello! We needn't see eye to eye to get along."
  "Vera"   => "How do you do? If I must be marble, this is my good side."
  "Wilf"   => "Wotcher! Staring contest? No, you're right. Best not."
  "Zara"   => "Hello! On reflection, I like you very much."
  else     => panic("every walker has an answer")
}

const monday: List<Errand> = [
  Errand(
    :bakery,
    "buns",
    """
      You'll be the new lady at number nine!
      Don't be shy, dear. Nobody here bites.
      I'd offer you a rock cake, but I hear you make your own.
      Six buns, then, and a seventh for luck.
      """,
  ),
  Errand(
    :post,
    "stamps",
    """
      Name? Is that one S or two?
      Previous address: 'a well'. No postcode, I take it.
      I pride myself on looking every customer in the eye.
      Can't seem to catch yours. Never mind. Your stamps.
      """,
  ),
]

const tuesday: List<Errand> = [
  Errand(
    :tea,
    "camomile",
    """
      Oh! I'm round here. I do better in a mirror.
      You don't care for eye contact either? How restful.
      Mother says I freeze whenever a customer comes in.
      Camomile. It's very good for stiffness. Do come again.
      """,
  ),
  Errand(
    :hats,
    "rain hat",
    """
      Non. Do not speak. I am looking at the crest.
      It is magnificent. It is also soaking wet.
      I could do you a veil, but the lace is a month away.
      For now, oilskin. I shall cut a little slot.
      Voila. You will stop people dead in the street.
      """,
  ),
  Errand(
    :bakery,
    "crumpets",
    """
      Wipe your tail, dear, I've just mopped.
      There was a lovely statue of a pigeon on my sill.
      Gone by teatime! People will steal anything.
      Crumpets. Toast them, don't just glare at them.
      """,
  ),
]

const wednesday: List<Errand> = [
  Errand(
    :clocks,
    "alarm clock",
    """
      Mind the cuckoo. I can never help looking.
      An alarm clock? This one crows like a cockerel.
      No? Fatal, you say? Runs in the family?
      Then I won't show you the one that goes pop, with the weasel.
      A plain bell. Very wise. Wind it on Sundays.
      """,
  ),
  Errand(
    :post,
    "invitations",
    """
      Invitations! Gilt edge or plain?
      'At home, Friday. Dark glasses will be provided.'
      Very continental. Twenty-three, was it?
      That's the whole town, you know. Even me.
      I shall deliver mine first.
      """,
  ),
  Errand(
    :hats,
    "ribbon",
    """
      All these mirrors in the street! I see myself everywhere.
      It has been the best day of my life.
      A ribbon to match your eyes? Let me just...
      No? Then I shall guess. Yellow.
      """,
  ),
]

const thursday: List<Errand> = [
  Errand(
    :bakery,
    "flour",
    """
      Baking for the party yourself? You brave thing.
      The secret of a sponge is not to look at it too soon.
      In your case, perhaps not at all.
      Self-raising. Stone-ground, but don't take it personally.
      """,
  ),
  Errand(
    :tea,
    "teacups",
    """
      I got your invitation. I read it eleven times.
      I don't go to parties, as a rule. People look at one.
      Might I sit facing the wall? You'll be doing the same?
      Then I should love to come.
      Borrow the good cups. No, I insist.
      """,
  ),
  Errand(
    :clocks,
    "egg timer",
    """
      Three minutes for a hen's egg, four for a duck's.
      Hatched by a toad, were you? How long did that take?
      Nine years! I haven't the sand.
      I lost an afternoon once. Woke with a pigeon on my head.
      Best rest I ever had. Here's your timer.
      """,
  ),
  Errand(
    :post,
    "parcel",
    """
      Parcel for you, from a Miss Medusa. An aunt?
      It's hissing. I'm obliged to mention it.
      The last three postmen on her round are in a museum.
      Steady work, I suppose. Sign here.
      """,
  ),
]

const friday: List<Errand> = [
  Errand(
    :bakery,
    "cake",
    """
      There she is! Don't look, I'm still icing it.
      Well, I needn't tell you that, need I?
      We all know, dear. We've known since Monday.
      And we've seen the trouble you take.
      It's marble cake. I couldn't resist.
      """,
  ),
  Errand(
    :post,
    "dark glasses",
    """
      Twenty-three pairs of dark glasses, by express.
      I took the liberty of trying one on.
      Mrs Penny says I look like a man with a past.
      Six o'clock. I shall be punctual.
      """,
  ),
  Errand(
    :tea,
    "best oolong",
    """
      I've been practising small talk. Shall I do some?
      'What a lot of puddles.' That's all I have so far.
      You think so? Truly?
      This is the oolong I was saving for a friend.
      """,
  ),
  Errand(
    :hats,
    "party hat",
    """
      The lace came early. I have not slept.
      Eleven layers of veil, and a small wax pear.
      You will be able to look anybody in the face.
      It must settle in its box until six. Do not peep.
      Go, before I weep on the felt.
      """,
  ),
  Errand(
    :clocks,
    "doorbell",
    """
      A doorbell! So you're expecting to be visited.
      This one gives you ten seconds to shut your eyes.
      I made it specially. It's only a few cogs.
      Put your purse away. Welcome to the town.
      """,
  ),
]
