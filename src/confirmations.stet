// Keeps track of the confirmations that are on their way to the disk.
import tasks

const one_ended = tasks.Notify.new()

pub shared port Confirmations = Saving { begin, end, is_empty }

pub type Saving { tickets: Set<Int> = Set(), last_ticket: Int = 0 }

pub fn Saving.new() -> Saving { Saving {} }

// A confirmation counts as on its way until this is dropped.
pub unique type Ticket { id: Int } cleanup Confirmations.end(id)

pub fn Saving.begin(edit self) -> Ticket {
  @last_ticket += 1
  @tickets.add(@last_ticket)
  Ticket { id: @last_ticket }
}

fn Saving.end(edit self, id: Int) {
  @tickets.swap_remove(id)
  one_ended.wake_all()
}

pub fn Saving.is_empty(self) -> Bool { @tickets.is_empty() }

// Waits until there are none. Returns false if it's canceled first.
pub fn wait_for_all() -> Bool {
  one_ended.wait_until(forever, () => Confirmations.is_empty())
}
