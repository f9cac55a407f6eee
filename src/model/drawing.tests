// Draws the steps of a long run, in proportions that reach every kind of answer.
import random
import ./steps { Act, Measured, Person, Place, Reading, Sender, Shares, Step }

fn pick<T: Copy>(edit rng: random.Rng, choices: [T]) -> T { choices[rng.below(choices.size)] }

fn draw_act(edit rng: random.Rng) -> Act {
  liters = 1 + rng.below(320)
  (a, b) = (rng.below(101), rng.below(101))
  shares = Shares { low: min(a, b), high: max(a, b) }
  width = rng.below(12)
  reading = Reading { low: pick(edit rng, [0, min(a, 100 - width)]), width }
  match rng.below(20) {
    0..=1 => :collect(liters, shares)
    2 => :collect(liters, none)
    3..=5 => :transfer(pick(edit rng, Place.all), liters)
    6 => :drain(liters)
    7 => :lose(liters)
    8 => :sample(shares)
    9..=10 => :reassess(shares, pick(edit rng, [some(true), false, none]))
    11..=13 => :skim(pick(edit rng, Place.all), liters, reading)
    14..=16 => :decant(pick(edit rng, Place.all), liters, reading)
    else => :dispatch(pick(edit rng, [Person.onne, :eleme]))
  }
}

pub fn draw_step(edit rng: random.Rng) -> Step {
  sender = if rng.below(2) == 0 { Sender.owner } else { pick(edit rng, Sender.all) }
  (place, recent) = (pick(edit rng, Place.all), rng.below(3))
  match rng.below(34) {
    0..=2 => :confirm(sender, recent, pick(edit rng, [Measured(0), 90, 90, 400]))
    3 => :return_truck(pick(edit rng, [Place.truck, :tanker]))
    4 => :set_retired(place, rng.below(3) == 0)
    5..=6 => :wait(1 + rng.below(12))
    7..=9 => :repeat(sender, recent)
    10..=11 => :reuse_ticket(recent, draw_act(edit rng))
    12..=14 => :void(sender, recent)
    15..=17 => :void(:coordinator, 0)  // A dispatch has to be voided soon, and by a coordinator.
    18..=19 => :extend(sender, recent, 1 + rng.below(24))
    20..=21 => :share_ticket(recent, place, draw_act(edit rng))
    else => :record(sender, place, draw_act(edit rng))
  }
}
