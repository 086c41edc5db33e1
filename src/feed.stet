// The input that one version has still to be given. It's queued, so that the other version can read
// any distance ahead.
import children { Children }
import ./side { Side }
import ./spool { Spool }

pub type Feed {
  side: Side,
  queue: Spool,
  unsent: List<u8>? = none,  // the chunk that its pipe had no room for
  is_open: Bool = true,
}

pub fn Feed.new(side: Side) -> Feed { Feed { side, queue: Spool() } }

// Whether the version could take more input than has been read so far.
pub fn Feed.is_starved(self) -> Bool { @is_open and @unsent is none and @queue.is_empty() }

pub fn Feed.add(edit self, chunk: [u8]) {
  if @is_open { @queue.push(chunk) }
}

// Sends as much as the version has room for, and ends its input once it has had all of it.
pub fn Feed.send(edit self, edit running: Children<Side>, has_input_ended: Bool) {
  while @is_open {
    chunk = @unsent.take() else @queue.pop() else break
    match running.send(@side, chunk) {
      :queued => {}
      :closed => @stop()
      :full => {
        @unsent = chunk
        return
      }
    }
  }

  if @is_open and has_input_ended {
    running.close(@side)
    @stop()
  }
}

// Drops what's queued, and all that's added later.
pub fn Feed.stop(edit self) {
  @is_open = false
  @unsent = none
  @queue = Spool()
}
