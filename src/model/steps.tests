// The people, containers and steps of a run, which both the model and the server are put through.

// Two crews and two sites. Each has one account, and `party_id` is the crew's or the site's id.
pub table Person | party_id: Int {
  admin          | 0
  bodo           | 1
  goi            | 2
  onne           | 1
  eleme          | 2
}

pub table Place | capacity: Int | crew: Person? {
  boat          | 500           | :bodo
  tank          | 900           | :bodo
  barge         | 700           | :goi
  truck         | 400           | none
  tanker        | 600           | none
}

pub fn Place.id(self) -> Int { Int(self) + 1 }

type Volume = Int where 1 <= it <= 320
pub type Measured = Int where 0 <= it <= 640
type Share = Int where 0 <= it <= 100
pub data Shares { low: Share, high: Share } where low <= high
pub data Reading { low: Share, width: Width } where low + width <= 100
type Width = Int where 0 <= it <= 11  // The last is too wide.
pub type Site = Person where it is :onne | :eleme
type Hours = Int where 1 <= it <= 12
pub type TripHours = Int where 1 <= it <= 720

// Counts back from the latest load or entry, so that a step usually names one that exists.
pub type Recent = Int where 0 <= it <= 2

// Whether a step is sent by the person whose business it is, or by someone else.
pub type Sender = owner | coordinator | stranger

pub type Act =
  | collect(Volume, Shares?)
  | transfer(Place, Volume)
  | skim(Place, Volume, Reading)
  | decant(Place, Volume, Reading)
  | drain(Volume)
  | lose(Volume)
  | sample(Shares)
  | reassess(shares: Shares, is_new_oil: Bool?)
  | dispatch(Site)

pub fn Reading.shares(self) -> Shares { Shares { low: @low, high: @low + @width } }

pub fn Act.layer_reading(self) -> Reading? {
  match self {
    :skim(_, _, reading) | :decant(_, _, reading) => reading
    else => none
  }
}

pub type Step =
  | record(Sender, Place, Act)
  | repeat(Sender, Recent)
  | reuse_ticket(Recent, Act)
  | share_ticket(Recent, Place, Act)
  | void(Sender, Recent)
  | confirm(Sender, Recent, Measured)
  | extend(Sender, Recent, TripHours)
  | return_truck(Place)
  | set_retired(Place, Bool)
  | wait(Hours)

pub type Steps = List<Step> where it.size <= 24

pub type Outcome = accepted | refused | already_recorded | ticket_taken

pub fn Sender.instead_of(self, owner: Person) -> Person {
  match self {
    :owner => owner
    :coordinator => :admin
    :stranger => match owner {
      :admin | :goi => :bodo
      :bodo => :goi
      :onne => :eleme
      :eleme => :onne
    }
  }
}

pub data Record { by: Person, place: Place, ticket: Int, act: Act }
pub data Receipt { by: Person, load_id: Int, liters: Measured, replaces_id: Int? }

// A step, once the model has said who sends it and what it's about.
pub type Request =
  | record(Record)
  | void(Person, Int)
  | confirm(Receipt)
  | extend(by: Person, load_id: Int, hours: TripHours)
  | return_truck(Place)
  | set_retired(Place, Bool)
  | wait(Hours)

pub fn case_name(printed: Str) -> Text { printed.trim_prefix(":").cut('(').0 }
