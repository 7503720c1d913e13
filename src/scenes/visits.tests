// Clients that read slowly or stall, for the scenes on time limits and on stopping.
import net
import tasks
import server/scenarios { wait }
import ./helpers { goodbye, running, send }

// A client that reads only as much as it's told to.
pub data Reader { socket: net.Conn, received: List<u8> = [] }

// Connects, reads the banner, and sends these commands.
pub fn Reader.new(commands: Str) -> Reader {
  socket = net.connect("127.0.0.1", scenarios.port)
  expect socket.next() is some(banner) and banner.ends_with("\r\n")
  socket.add(commands)
  Reader { socket }
}

// Returns false if the connection ends before it has given this many bytes.
pub fn Reader.read(edit self, size: Int) -> Bool {
  end = @received.size + size
  while @received.size < end {
    wanted = end - @received.size
    if tasks.limit_waits(1s, () => Net.read(@socket, edit @received, wanted)) is not :ok(_) {
      return false
    }
  }

  true
}

// Reads on for as long as anything arrives, and returns all that has.
pub fn Reader.read_rest(edit self) -> Text {
  while @read(1 << 20) {}
  @received.utf8_lossy()
}

// The simulated client's system takes this much without being asked, and the server's holds as much
// again. Once the client's has all of a reply, the server can't see whether it's being read.
pub const buffer_size = 32 << 10

// What a client sends after its requests, and before it reads anything.
pub type Sequel = nothing | part_of_a_command | quit | half_close

pub table Pause | seconds: Int {
  brief         | 1
  medium        | 200
  longest       | 595
}

// A client pauses, perhaps sending a command each minute, and then reads a little at 1 KB a second.
pub data Turn { pause: Pause, keeps_sending: Bool, kilobytes: Kilobytes }
pub type Turns = List<Turn> where it.size <= 4

// The listener doesn't count a read of a KB or two, which no real socket would show it.
pub type Kilobytes = Int where 10 <= it <= 20

// With this many requests, the replies may all have been written before the client reads, or not.
pub type RequestCount = Int where 11 <= it <= 50

pub data Habits { request_count: RequestCount, sequel: Sequel, turns: Turns }

// A client with those habits, and the replies that it's owed so far.
pub data Visit { reader: Reader, sequel: Sequel, short_list: Text, owed: Text }

// Its reply has 3 KB.
pub const list_ten = "MATCH v prefix 00\r\n"

// Has a client take its turns, which leave more unread than its system holds.
pub fn Visit.new(habits: Habits) -> Visit {
  short_list = send("a", list_ten)
  var visit = Visit {
    reader: Reader(list_ten.repeat(habits.request_count)),
    sequel: habits.sequel,
    short_list,
    owed: short_list.repeat(habits.request_count),
  }

  match habits.sequel {
    :nothing => {}
    :part_of_a_command => visit.reader.socket.add("STA")
    :quit => {
      visit.reader.socket.add("QUIT\r\n")
      visit.owed.add(goodbye)
    }
    :half_close => Net.shutdown(visit.reader.socket)
  }

  for turn in habits.turns {
    if visit.unread_size() - turn.kilobytes * 1000 <= buffer_size { break }
    visit.pause(turn.pause.seconds, turn.keeps_sending)
    for _ in 0..turn.kilobytes {
      wait(1s)
      expect visit.reader.read(1000)
    }
  }

  visit
}

pub fn Visit.unread_size(self) -> Int { @owed.size - @reader.received.size }

pub fn Visit.pause(edit self, seconds: Int, keeps_sending: Bool) {
  for _ in 0..seconds / 60 {
    wait(1m)
    if keeps_sending { @send_command() }
  }

  wait(Duration.from_seconds(seconds % 60))
}

pub fn Visit.send_command(edit self) {
  match @sequel {
    :nothing => {
      @reader.socket.add(list_ten)
      @owed.add(@short_list)
    }
    :part_of_a_command => {
      @reader.socket.add("TUS\r\nSTA")
      @owed.add(running)
    }
    :quit => @reader.socket.add("STATUS\r\n")
    :half_close => {}
  }
}
