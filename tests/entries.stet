// Looks into the entries that a read returns. This isn't a .tests file, so that the scripts in
// test/ can import it too.
import fairlog { Entry }

pub fn arrival_of(entry: Entry) -> Size {
  match entry {
    :message(message) => message.arrival
    :loss(loss) => loss.arrival
    :closing(_) => panic("a closing entry has no arrival number")
  }
}

// A loss has the number of the last message that it stands for.
pub fn number_of(entry: Entry) -> Size {
  match entry {
    :message(message) => message.number
    :loss(loss) => loss.lost.messages
    :closing(_) => panic("a closing entry has no number")
  }
}
