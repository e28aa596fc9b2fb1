// Stops the data from growing while there's still room for all that has to work: every connection
// that the listener lets in, and the small changes that sales and sign-ins make.
import runtime
import serving
import ./talk

const page_size = 4_096

// Of the memory that a connection takes, the runtime counts this much along with the data. It keeps
// some of that for later connections. Both were measured, and are rounded down.
const lasting_while_open = 10 << 10
const kept_after_close = 6 << 10

pub shared port Slots = SlotCounts { add, lasting_bytes }
default Slots = SlotCounts {}

pub type SlotCounts { open: Int = 0, most: Int = 0 }

fn SlotCounts.add(edit self, count: Int) {
  @open += count
  @most = max(@most, @open)
}

fn SlotCounts.lasting_bytes(self) -> Int {
  @open * lasting_while_open + (@most - @open) * kept_after_close
}

// Each connection has one of these.
pub unique type Slot {} cleanup Slots.add(-1)

pub fn Slot.new() -> Slot {
  Slots.add(1)
  Slot {}
}

// Each kind of growth stops once the data takes `alone` percent of the memory, or would take
// `when_crowded` beside a full listener. The store refuses even small additions from 77%, and the
// runtime may stop a sale from 86%. A listener that's full and busy takes up to a tenth more of a
// small memory than its share.
pub table Growth | alone: Int | when_crowded: Int {
  watch          | 50         | 64
  listing        | 50         | 64  // of items for a review, one by one
  wave           | 68         | 70
  item           | 74         | 82
}

pub fn has_room_for(growth: Growth) -> Bool {
  crowd = talk.options.effective_max_connections() * talk.options.memory_per_connection
  not serving.lasts_past(growth.alone, 0)
    and not serving.lasts_past(growth.when_crowded, (crowd - Slots.lasting_bytes()) / page_size)
    and percent_in_use() < growth.when_crowded  // Busy connections can take more than their share.
}

fn percent_in_use() -> Int {
  limit = runtime.read(:memory_limit) else return 0
  (runtime.read(:memory) else 0) * 100 / limit
}
