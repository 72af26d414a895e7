// Puts notes into the parents' words. A note names just the cribs, colors and babies that its event
// does, since the player will take any that they read as a clue.
import ./events { Direction, Sign }
import ./notes { Note, Parent, Time }
import ./nursery { Baby, Color, Crib }

pub fn words(note: Note) -> Text {
  choices = match note.event {
    :recognized(sign, baby) => recognized(who(sign), baby)
    :mistaken(sign, baby) => mistaken(who(sign), baby.title)
    :spotted(crib, sleeper) => spotted(crib, sleeper)
    :bottle(sign) => bottle(who(sign))
    :changed(sign, sleeper) => changed(who(sign), sleeper)
    :swapped(one, other) => swapped("{one.name} and {other.name}")
    :muddled(one, other) => muddled("{one.name} and {other.name}")
    :shifted(direction) => shifted(direction)
    :small_talk => small_talk(note.parent.partner())
  }

  sentence = choices[note.phrasing % choices.size]
  sentence[..1].upper_ascii() + sentence[1..]
}

// As in "11:05 pm".
pub fn clock(time: Time) -> Text {
  (hour, half) = hour_of(time)
  "{hour}:{(time % 60).zero_pad(2)} {half}"
}

// As in (11, "pm").
pub fn hour_of(time: Time) -> (Int, Str) {
  hour = (21 + time / 60) % 24
  ((hour + 11) % 12 + 1, if hour < 12 { "am" } else { "pm" })
}

fn who(sign: Sign) -> Text {
  match sign {
    :in_crib(crib) => "the {crib.name}-crib baby"
    :wearing(sleeper) => "the one in {sleeper.name}"
  }
}

table habit(baby: Baby) -> Str {
  :ada  => "hiccup"
  :bo   => "snore"
  :cleo => "hum"
}

fn recognized(who: Str, baby: Baby) -> List<Text> {
  [
    "{who} is {baby.title}. I'd know that {habit(baby)} anywhere.",
    "A tiny {habit(baby)} from {who}. Hello, {baby.title}.",
    "{who} has to be {baby.title}. Nobody else {habit(baby)}s.",
    "That {habit(baby)}! So {who} is {baby.title}.",
  ]
}

fn mistaken(who: Str, name: Str) -> List<Text> {
  [
    "{who} isn't {name}. Wrong eyebrows.",
    "{who} hates the duck song, so not {name}.",
    "Not sure who {who} is, but not {name}.",
    "{who} can't be {name}. Too dignified.",
  ]
}

fn spotted(crib: Crib, sleeper: Color) -> List<Text> {
  place = "{crib.name} crib"
  color = sleeper.name
  [
    "{place}: {color} sleeper, both fists in the air.",
    "The one in {color} is out cold in the {place}.",
    "A {color} foot is poking out of the {place}.",
    "Sang to the one in {color}, in the {place}. Twice.",
    "{place}: a small {color} starfish, snoozing.",
    "Someone in {color} is staring at me from the {place}.",
    "Pacifier returned to the one in {color}, {place}.",
    "The one in {color} has gone sideways in the {place}.",
    "{place}, {color} sleeper: a smile! Or gas.",
    "Patted a {color} back in the {place}. Fine burp.",
    "The one in {color} is lecturing the {place}'s mobile.",
    "Someone in {color} has my finger. Stuck at the {place}.",
  ]
}

fn bottle(who: Str) -> List<Text> {
  [
    "Early bottle for {who}. Every last drop.",
    "{who} had the early bottle. Bliss.",
    "Gave in. Gave {who} the early bottle.",
  ]
}

fn changed(who: Str, sleeper: Color) -> List<Text> {
  color = sleeper.name
  [
    "Spit-up. Changed {who} into {color}.",
    "Changed {who} into {color}. Don't ask.",
    "{who} sprang a leak. Now in {color}.",
    "Put {who} into {color}. So many snaps.",
    "Drool flood. Changed {who} into {color}.",
    "Wrestled {who} into {color}. Close match.",
    "Changed {who} into {color}, warm from the dryer.",
    "An incident. Changed {who} into {color}.",
  ]
}

fn swapped(pair: Str) -> List<Text> {
  [
    "Swapped the {pair} babies. Worth a try.",
    "The {pair} babies traded cribs. Peace!",
    "Swapped {pair}, on a hunch about drafts.",
    "Switched the {pair} babies, on tiptoe.",
    "Swapped {pair}. The book says it helps.",
    "{pair} babies swapped, for a new view.",
  ]
}

fn muddled(pair: Str) -> List<Text> {
  [
    "Rocked {pair} together. May have swapped them.",
    "Had {pair} both out. Swapped? No idea.",
    "Dozed holding {pair}. Maybe swapped them.",
    "Walked {pair} around. Might have swapped them.",
  ]
}

fn shifted(direction: Direction) -> List<Text> {
  route = match direction {
    :toward_door => "window to middle, middle to door, door to window"
    :toward_window => "door to middle, middle to window, window to door"
  }

  ["Musical cribs: {route}.", "Moved all three: {route}.", "Everybody along one: {route}."]
}

fn small_talk(partner: Parent) -> List<Text> {
  [
    "Found my tea in the microwave. It's from Tuesday.",
    "{partner.title} is asleep standing up. Leaving well alone.",
    "All three quiet at once. Afraid to breathe.",
    "Caught myself rocking the laundry basket.",
    "The third floorboard creaks. AVOID the third floorboard.",
    "{partner.title} just shushed the refrigerator.",
    "Thirty toes. Counted them just because.",
    "The cat looked in, thought better of it, and left.",
    "Idea: name tags. Tomorrow, for sure.",
    "Left the last cookie for {partner.title}. Most of it.",
    "The moon is out. Nobody else here is impressed.",
    "So tired. Wouldn't trade it. Would trade a bit of it.",
    "Forgot the second verse. Sang the grocery list.",
    "{partner.title}, if you're reading this: you're doing great.",
  ]
}
