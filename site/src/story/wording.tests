import random
import ../rules/remark { Memory }
import ../rules/samples { random_journey }
import ../rules/stay { Train }
import ./crossing { Service, Ticket }
import ./reader { Reading, readings }
import ./sample_crossing { small_crossing }

fn worded(memory: Memory) -> Text {
  remark = Remark { speaker: 0, memory }
  "{quote(small_crossing(), remark)} {meaning(small_crossing(), remark)}"
}

test "details name the right station, sight and bunk" {
  expect worded(:own(:boarded_at(1)))
    == "“I only just caught the train at Brume.” My bar starts at Brume."
  expect worded(:own(:left_at(4)))
    == "“I stepped off at Elsk, still half asleep.” My bar ends at Elsk."
  expect worded(:own(:rode(1)))
    == "“I rode one leg, and felt every mile.” My bar is exactly one leg long."
  expect worded(:own(:on_tier(0)))
    == "“I had a lower bunk. I don’t trust ladders.” My bar is in a row marked lower."
  expect worded(:own(:on_tier(1)))
    == "“I climbed into one of the upper bunks.” My bar is in a row marked upper."
  expect worded(:own(:in_compartment(0)))
    == "“There was a brass 1 on my door.” My bar is in compartment 1."
  expect worded(:own(:saw(2)))
    == "“I watched the volcano go by from my pillow.” My bar includes the leg from Corvo to Dorn."
  expect worded(:own(:missed(0)))
    == "“A pity I wasn’t aboard for the castle.” My bar leaves out the leg from Arden to Brume."
}

// A phrase that each link's quote has to have, and one that its meaning has to have.
table telling_words(link: Link) -> (Str, Str) {
  :overhead          => ("the violinist was right above me", "directly above mine")
  :underneath        => ("the violinist just below", "directly below mine")
  :roommate          => ("the violinist in my compartment", "another bunk in my compartment")
  :neighbor          => ("the violinist through the wall", "at my height, in a compartment next to mine")
  :warmed_bunk       => ("still warm from the violinist", "had my bunk, and left at the station")
  :had_bunk_earlier  => ("violinist had my bunk at some time before", "had my bunk earlier")
  :left_as_i_boarded => ("I boarded just as the violinist left", "where I boarded, from any bunk")
  :boarded_with      => ("violinist and I squeezed aboard", "boarded at the same station")
  :left_with         => ("violinist got off with me", "left at the same station")
  :never_met         => ("never on the train together", "violinist rode none of the legs")
  :outlasted         => ("violinist was aboard before my station", "earlier station than I did, and left at a later")
}

test "each link is worded as what it is" {
  for link in Link.all {
    (said, meant) = telling_words(link)
    expect worded(:named(link, 3)).contains(said) and worded(:named(link, 3)).contains(meant)
  }
}

test "counts are exact" {
  expect worded(:counted(:overhead, 2))
    .starts_with("“All told, I had two different people directly overhead.” Exactly two people had")
  expect worded(:counted(:underneath, 0))
    .starts_with("“The bunk right below mine was empty for my whole ride.” Nobody had")
  expect worded(:counted(:roommate, 1))
    .starts_with("“In all, I shared my compartment with one person.” Exactly one person had")
  expect worded(:counted(:had_bunk_earlier, 3))
    .starts_with("“Three different people had used my bunk before me.")
}

// Everything that the generator might have this passenger remember, whether it's true or not.
fn possible_memories(train: Train, speaker: Int) -> List<Memory> {
  var details = List<Detail>()
  for leg in 0..train.legs {
    details.extend([:boarded_at(leg), :left_at(leg + 1), :rode(leg + 1), :saw(leg), :missed(leg)])
  }

  for tier in 0..train.tiers { details.push(:on_tier(tier)) }
  for compartment in 0..train.compartments { details.push(:in_compartment(compartment)) }
  var memories = details.map(detail => Memory.own(detail))
  for other in 0..train.passengers {
    if other != speaker {
      memories.append(Link.all.map(link => Memory.named(link, other)))
    }
  }

  for link in [Link.overhead, :underneath, :roommate, :had_bunk_earlier] {
    for people in 0..train.passengers { memories.push(:counted(link, people)) }
  }

  memories
}

// False remarks matter too. Words that said less than their remark would leave a second answer.
test "a quote and its exact meaning are true of just the journeys that their remark is" {
  set_time_limit(120s)
  crossing = Crossing(Ticket { service: Service.all[each(0..4)], number: 1 })
  var rng = random.new(1)
  for _ in 0..50 {
    stays = random_journey(crossing.train(), edit rng)
    for speaker in 0..stays.size {
      known = readings(crossing, stays, speaker)
      for memory in possible_memories(crossing.train(), speaker) {
        remark = Remark { speaker, memory }
        expect known.get(quote(crossing, remark))
          == Reading { meaning: meaning(crossing, remark), is_true: remark.is_true_of(stays) }
      }
    }
  }
}

test "every quote of a real crossing reads as true of its hidden journey" {
  set_time_limit(120s)
  crossing = Crossing(Ticket { service: Service.all[each(0..4)], number: each(1..9) })
  for remark in crossing.puzzle.remarks {
    known = readings(crossing, crossing.puzzle.journey, remark.speaker)
    expect known.get(quote(crossing, remark))
      == Reading { meaning: meaning(crossing, remark), is_true: true }
  }
}
