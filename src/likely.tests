// Chooses steps that suit the model as it stands. Generated steps know nothing of it, so many name
// something that isn't there, and few runs of them get far.
import random { Rng }
import ./comparison { Action, DaysFromNow, Pause, Sent, Step }
import ./model { Leg, Model, Outsider, Person }
import ./party { Kind }
import ./rights { Level, Rights }

fn one_of<T: Copy>(edit rng: Rng, items: [T]) -> T {
  rng.choice(items) else panic("nothing to choose")
}

// One to three of the fitting items, or now and then of all, so that some requests are refused.
fn some_of<T: Copy>(edit rng: Rng, fitting: [T], all: [T]) -> List<T> {
  items = if fitting.is_empty() or rng.chance(0.1) { all } else { fitting }
  count = 1 + rng.below(min(items.size, 3))
  rng.sample(items, count)
}

fn maybe<T: Owned>(edit rng: Rng, take value: T) -> T? {
  if rng.chance(0.7) { value } else { none }
}

fn free_legs(now: Model, people: [Person]) -> List<Leg> {
  Leg.all.filter(leg => not people.any(person => now.is_booked(person, leg)))
}

fn any_rights(edit rng: Rng) -> Rights {
  Rights {
    contact: one_of(edit rng, Level.all),
    document: one_of(edit rng, Level.all),
    seat: one_of(edit rng, Level.all),
    fare: one_of(edit rng, Level.all),
  }
}

fn next_action(edit rng: Rng, now: Model, home: Int) -> Action {
  people = some_of(edit rng, now.people(home), Person.all)
  theirs = Leg.all.filter(leg => people.any(person => now.legs(home, person).has(leg)))
  legs = some_of(edit rng, theirs, Leg.all)
  holders = Outsider.all.filter(party => now.insiders(home).has(party.id))
  holder = some_of(edit rng, holders, Outsider.all)[0]
  (first, second) = (one_of(edit rng, Sent.all), one_of(edit rng, Sent.all))
  match rng.below(20) {
    0..=4 => :grant(one_of(edit rng, Outsider.all), people, legs, any_rights(edit rng))
    5..=6 => :revoke(holder, maybe(edit rng, people[0]), maybe(edit rng, legs[0]))
    7 => :split(people)
    8..=11 => {
      aboard = now.people(home).filter(person => now.legs(home, person).has(legs[0]))
      named = some_of(edit rng, aboard, Person.all)
      var onto = some_of(edit rng, free_legs(now, named), Leg.all)
      onto.truncate(rng.below(3))
      :reroute(if rng.chance(0.7) { some(named) } else { none }, legs[0], onto)
    }
    12 => :transfer(some_of(edit rng, [Outsider.globe, :rival], Outsider.all)[0])
    13 => if rng.chance(0.5) { :replace_code } else { :remove_flights(people[0]) }
    14..=16 => :edit_details(maybe(edit rng, holder), people[0], first, second)
    else => :edit_pairing(maybe(edit rng, holder), people[0], legs[0], first, second)
  }
}

// With a pause, these reach the days on either side of each change of stage. The last three are too
// long ago for a report to be accepted.
const retimings: List<DaysFromNow> = [91, 4, 1, 0, -1, -2, -3, -89, -90]

pub fn next_step(edit rng: Rng, now: Model) -> Step {
  match rng.below(39) {
    0..=1 => {
      people = some_of(edit rng, Person.all, Person.all)
      legs = some_of(edit rng, free_legs(now, people), Leg.all)
      agency = some_of(edit rng, [Outsider.globe, :rival], Outsider.all)[0]
      :book(maybe(edit rng, agency), people.map(person => (person, comparison.Legs(legs))))
    }
    2..=5 => :retime(one_of(edit rng, Leg.all), one_of(edit rng, retimings))
    6..=7 => :pause(one_of(edit rng, [Pause.short, :short, :short, :medium, :medium, :long]))
    8 => :crash
    9 => :cancel(one_of(edit rng, Leg.all))
    10..=13 => {
      leg = one_of(edit rng, Leg.all)
      aboard = Person.all.filter(person => now.is_booked(person, leg))
      named = some_of(edit rng, aboard, Person.all)
      var onto = some_of(edit rng, free_legs(now, named), Leg.all)
      onto.truncate(rng.below(3))
      :reroute_flight(if rng.chance(0.5) { some(named) } else { none }, leg, onto)
    }
    14 => :dismiss(one_of(edit rng, Outsider.all))
    15..=17 => {
      idle = Outsider.all.filter(party => not now.involves(0, party))
      :register_again(some_of(edit rng, idle, Outsider.all)[0], one_of(edit rng, Kind.all))
    }
    else => {
      home = rng.below(now.agencies.size)
      :act(u8(home), next_action(edit rng, now, home))
    }
  }
}
