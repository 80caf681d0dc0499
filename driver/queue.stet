// The rows that the paper hasn't moved past yet, in the order that they'll be printed.
import ../row { DotCount, Row }

// Looking ahead reads each row's count many times.
type Queued { dots: Row, count: DotCount }
  claim @count == @dots.count()

pub type Queue { entries: Deque<Queued> = Deque(), pub readonly size: Size = 0 }
  claim @size == @rows().size

pub spec fn Queue.rows(self) -> [Row] { @entries.items().map(queued => queued.dots) }

fn Queued.new(dots: Row) -> Queued { Queued { dots, count: dots.count() } }

pub fn Queue.new() -> Queue {
  claim result.rows().is_empty()

  Queue {}
}

// The row that's under the head.
pub fn Queue.first(self) -> Row {
  require @size > 0
  claim result == @rows()[0]

  @entries[0].dots
}

// The number of black dots in the row that's this far behind the first.
pub fn Queue.count_at(self, ahead: Size) -> DotCount { @entries[ahead].count }

pub fn Queue.push(edit self, dots: Row) {
  claim @rows() == (old self).rows() + [dots]

  @entries.push_back(Queued.new(dots))
  @size += 1
}

// Records that the paper has moved past the first row.
pub fn Queue.feed(edit self) {
  require @size > 0
  claim @rows() == (old self).rows()[1..]

  _ = @entries.pop_front()
  @size -= 1
}

pub fn Queue.abandon(edit self, is_row_begun: Bool) {
  require not is_row_begun or @size > 0
  claim @rows() == (old self).rows()[..Int(is_row_begun)]

  @entries = if is_row_begun { Deque.of([@entries[0]]) } else { Deque() }
  @size = Int(is_row_begun)
}
