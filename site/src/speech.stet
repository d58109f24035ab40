// What the puppet says.
import ./hunt { FalseMatch, false_match_penalty }
import ./news { News }
import ./puppet { Mood }
import ./sock { Feature }
import ./wash { Wash }
import ./words

pub data Speech { mood: Mood, cry: Text, detail: Text }

pub fn speech(wash: Wash, news: News) -> Speech {
  match news {
    :dealt | :tapped(:put_down) => Speech {
      mood: :lost,
      cry: greetings[wash.earlier.size],
      detail: "Tap the only two socks that match exactly.",
    }
    :tapped(:picked_up) => Speech {
      mood: :curious,
      cry: "Ooh, is that me?",
      detail: "Tap its twin, or tap it again to put it down.",
    }
    :tapped(:false_match(pair)) => Speech {
      mood: :dismayed,
      cry: "That's not us! +{words.seconds(false_match_penalty)}",
      detail: mismatch(wash, pair),
    }
    :hinted(feature) => Speech {
      mood: :curious,
      cry: "Wait, I remember…",
      detail: memory(wash, feature),
    }
    :tapped(:found) => Speech { mood: :overjoyed, cry: "There you are!", detail: forecast(wash) }
  }
}

const greetings: List<Text> = [
  "I'm in there, with my twin!",
  "Oh no. Washed again.",
  "Who keeps doing this?",
  "That was the spin cycle.",
  "One last heap!",
]

fn mismatch(wash: Wash, pair: FalseMatch) -> Text {
  [feature] = pair.skipped else return "The {words.plurals(pair.skipped)} are different."
  first = wash.load().word_for(wash.hunt.heap.socks[pair.first], feature)
  second = wash.load().word_for(wash.hunt.heap.socks[pair.second], feature)
  "Look at the {feature.name}s: {first} and {second}."
}

fn memory(wash: Wash, feature: Feature) -> Text {
  word = wash.load().word_for(wash.hunt.puppet(), feature)
  if feature == :pattern { "I have {word}!" } else { "My {feature.name} is {word}!" }
}

fn forecast(wash: Wash) -> Text {
  skipped = wash.hunt.skips().above_zero()
  if wash.practicing is not none { return practice_forecast(wash, skipped) }
  if wash.is_on_last_heap() {
    return "That's the whole wash, and I know how you look at socks."
  }

  if skipped.is_empty() {
    return "No false matches! Next, a few more near twins of every kind."
  }

  "You skipped {words.plurals(skipped)}. The next heap has more near twins that differ only there."
}

// The next heap is dealt by an extra skip, for which the player isn't blamed.
fn practice_forecast(wash: Wash, skipped: [Feature]) -> Text {
  if wash.is_on_last_heap() { return "That's the whole practice. Let's see how it went." }

  review = if skipped.is_empty() {
    "No false matches!"
  } else {
    "You skipped {words.plurals(skipped)}."
  }

  promised = words.plurals(wash.skips_to_deal_by().above_zero())
  "{review} The next heap has more near twins in {promised}."
}
