// Tells a run that's one client's own, such as a magazine's issues, from one that clients share.
import ./date_sense
import ./examples { Examples }
import ./figures
import ./sequences { Entry, Sequence }
import ./serials { Identity }
import ./wording/topics

// What the present client's suggestion comes from.
pub type Source = sequence(Sequence) | ordinary(Ordinary)

// The examples without any client's own run. `withheld` has the numbers that those runs have used,
// or any run that no sequence follows.
pub data Ordinary { examples: Examples, withheld: Set<Identity> = Set() }

// What one client's answers do by themselves, apart from the families that are shared.
data Own { sequence: Sequence, is_rising: Bool }

// `positions` says where each of `entries` was among all the answers.
data Rest { entries: List<Entry> = [], positions: List<Int> = [], withheld: Set<Identity> = Set() }

pub fn source(examples: Examples) -> Source {
  question = examples.question

  // A session that hasn't named its client isn't for the client of a run.
  client_cue = examples.now.client_cue() else examples.past.last()?.situation.client_cue()
  if topics.asks_for_serial(question) or client_cue == question {
    if sequences.learn(examples) is some(sequence) { return :sequence(sequence) }
    withheld = match date_sense.at(question) {
      :serial => figures.used_in_runs(examples)
      :date => Set<Identity>()
    }

    return :ordinary(Ordinary { examples, withheld })
  }

  entries = sequences.entries(examples, client_cue)
  by_client = own_sequences(question, entries)
  rest = without_own_runs(entries, by_client)
  common = sequences.follow(question, rest.entries)
  is_common_rising = common.is_rising(question)
  client = sequences.client_in(examples.now, client_cue)
  if client != "" and by_client.get(client) is some(own) and own.is_rising {
    // A client who's in a shared run as well goes on with whichever they last had a number from.
    has_moved_on = is_common_rising
      and sequences.follow(question, entries).family_of(client) is some(family)
      and common.risen.has(family)
    if not has_moved_on { return :sequence(own.sequence) }
  }

  if is_common_rising { return :sequence(common) }
  :ordinary(Ordinary { examples: examples.only(rest.positions), withheld: rest.withheld })
}

// Returns nothing until a second client has answered, as the first one's run may be for everyone.
fn own_sequences(question: Str, entries: [Entry]) -> Map<Text?, Own> {
  var found = Map<Text?, Own>()
  groups = entries.group_by(entry => entry.client)
  if groups.size < 2 { return found }

  shared = shared_families(entries)
  for client, answers in groups {
    unshared = answers.map(entry => {
      is_shared = entry.readings().any(number => shared.has(number.family))
      if is_shared { entry.without_number() } else { entry }
    })

    sequence = sequences.follow(question, unshared)
    found[client] = Own { is_rising: sequence.is_rising(question), sequence }
  }

  found
}

// A family is shared if two numbers in a row have gone to different clients.
fn shared_families(entries: [Entry]) -> Set<Text> {
  var clients = Map<Identity, Set<Text?>>()
  for entry in entries {
    for number in entry.readings() {
      clients.get_or_insert(number.identity, Set()).add(entry.client)
    }
  }

  var shared = Set<Text>()
  for number, these in clients {
    if number.previous() is some(previous)
        and clients.get(previous) is some(those)
        and these.union(those).size > 1 {
      shared.add(serials.family_of(number.series))
    }
  }

  shared
}

fn without_own_runs(entries: [Entry], by_client: Map<Text?, Own>) -> Rest {
  var rest = Rest {}
  for at, entry in entries {
    readings = entry.readings()
    if by_client.get(entry.client) is some(own)
        and readings.any(number => own.sequence.risen.has(number.family)) {
      if own.is_rising {
        rest.withheld.extend(readings.map(number => number.identity))
        continue
      }

      // Its steps mustn't add up with another client's to a sequence for everyone.
      rest.entries.push(entry.without_number())
    } else {
      rest.entries.push(entry)
    }

    rest.positions.push(at)
  }

  // Another client's usual fee is still theirs, if a run's client once paid the same.
  for entry in rest.entries {
    for number in entry.readings() { _ = rest.withheld.swap_remove(number.identity) }
  }

  rest
}

pub fn Ordinary.withholds(self, text: Str) -> Bool {
  not @withheld.is_empty() and serials.identify(text) is some(number) and @withheld.has(number)
}
