// Applies the log's entries to the site's piles, in the order that they were written.
import time
import ./entry { Entry, Mistake }
import ./pile { Pile }

// Where the log started a batch of fresh material.
pub data Batch { name: Text, date: time.Date, line_number: Int }

// How a pile came to an end.
pub data Fate { date: time.Date, change: Change }
pub type Change = split(pieces: List<Text>) | merged(into: Text)

pub fn Fate.describe(self) -> Text {
  match @change {
    :split(pieces) => "split into {pieces.join(", ")} on {@date}"
    :merged(into) => "merged into {into} on {@date}"
  }
}

// What a name stands for now.
pub type Slot = standing(Pile) | gone(Fate)

pub type Site {
  last_date: time.Date? = none,
  batches: List<Batch> = [],       // A pile's BatchIds are positions in this.
  slots: Map<Text, Slot> = Map(),  // These are in the order that the log first names them.
}

// The site at the end of the log's last day.
pub data Survey { date: time.Date, batches: List<Batch>, slots: Map<Text, Slot> }

pub fn Site.new() -> Site { Site {} }

// A mistake may leave the entry half applied, so give up on the site after one.
pub fn Site.apply(edit self, entry: Entry, line_number: Int) {
  date = entry.date
  if @last_date is some(last) and date < last {
    fail Mistake { message: "the log has to be in date order, but {date} follows {last}" }
  }

  @last_date = date
  today = date.day_number()
  match entry.event {
    :start(name) => {
      @place(name, Pile.fresh(@batches.size, today))
      @batches.push(Batch { name, date, line_number })
    }
    :observe(name, observations) => {
      edit pile = @standing(name)
      pile.advance_to(today)
      for observation in observations { pile.observe(observation) }
    }
    :split(name, pieces) => {
      pile = @remove(name, Fate { date, change: :split(pieces) })
      for piece in pieces { @place(piece, pile) }
    }
    :merge(names, into) => {
      fate = Fate { date, change: :merged(into) }
      var merged = @remove(names[0], fate)
      for name in names[1..] { merged.mix_in(@remove(name, fate)) }
      @place(into, merged)
    }
  }
}

// Ends the log's last day. Returns none if the log had no entries.
pub fn Site.finish(take self) -> Survey? {
  date = try @last_date
  for _, edit slot in @slots {
    if edit slot is :standing(pile) { pile.advance_to(date.day_number() + 1) }
  }

  Survey { date, batches: @batches, slots: @slots }
}

pub fn Survey.passes(self) -> Bool {
  @slots.all((_, slot) => slot is not :standing(pile) or pile.passes())
}

fn Site.standing(self, name: Str) -> edit Pile fails Mistake {
  edit slot = @slots.get(name) else fail Mistake { message: "pile {name} hasn't been started" }
  match edit slot {
    :standing(pile) => pile
    :gone(fate) => fail Mistake { message: "pile {name} is gone: it was {fate.describe()}" }
  }
}

// Returns the pile as it is on the day of its fate.
fn Site.remove(edit self, name: Str, fate: Fate) -> Pile {
  var pile = copy @standing(name)
  @slots[name] = :gone(fate)
  pile.advance_to(fate.date.day_number())
  pile
}

fn Site.place(edit self, name: Str, take pile: Pile) {
  if @slots.get(name) is some(:standing(_)) {
    fail Mistake { message: "there's already a pile named {name}" }
  }

  @slots[name] = :standing(pile)
}
