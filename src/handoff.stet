// Carries the versions' output, a chunk at a time, from the thread that runs them to the one that
// compares it.
import io
import tasks
import ./endings { Ending }
import ./pipeline { Unchecked }
import ./side { Side }

pub locked port Handoff = Slots { has_room, put, next, ask, demand, give_up, has_given_up }

pub const changed = tasks.Notify.new()

// `errors` is the end of the version's standard error.
pub data Exit { ending: Ending, errors: List<u8> }

// Each version has any number of chunks, and then its exit.
pub type Piece = chunk(List<u8>) | exit(Exit)

// Why there's no verdict.
pub type Trouble =
  | unreadable_input(io.Error)
  | no_temporary_file(io.Error)
  | unchecked(Side, Unchecked)
  | interrupted

// The comparison wants more output, either for when it has finished a chunk or to go on at all.
pub type Demand = soon | now

pub type Slots {
  pieces: [Piece?; 2] = [none, none],
  trouble: Trouble? = none,
  has_news: Bool = false,
  wanted: Demand? = none,
}

pub fn Slots.new() -> Slots { Slots {} }

fn Slots.has_room(self, side: Side) -> Bool { @pieces[Int(side)] is none }

fn Slots.put(edit self, side: Side, take piece: Piece) {
  require @has_room(side)

  @pieces[Int(side)] = piece
  @announce()
}

fn Slots.next(edit self, side: Side) -> Piece? fails Trouble {
  if @trouble is some(trouble) { fail trouble }
  piece = try @pieces[Int(side)].take()
  @want(:soon)
  piece
}

// The comparison calls this when it has run out of work. It returns whether anything has come since
// the last call.
fn Slots.ask(edit self) -> Bool {
  if replace(edit @has_news, false) { return true }
  @want(:now)
  false
}

fn Slots.want(edit self, demand: Demand) {
  if replace(edit @wanted, demand) != demand { changed.wake_all() }
}

// A demand for more soon is only given once.
fn Slots.demand(edit self) -> Demand? {
  if @wanted is some(:soon) { @wanted.take() } else { @wanted }
}

// Either thread may give up, and the other then does too.
fn Slots.give_up(edit self, take trouble: Trouble) {
  if @trouble is none { @trouble = trouble }
  @announce()
}

fn Slots.has_given_up(self) -> Bool { @trouble is not none }

fn Slots.announce(edit self) {
  @has_news = true
  if @wanted is some(:now) { @wanted = none }
  changed.wake_all()
}
