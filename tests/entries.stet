// Looks into the entries that a read returns, and calls none of the package's code. This isn't a
// .tests file, so that the scripts in test/ can import it too.
import fairlog { Amount, Entry }

pub fn arrival_of(entry: Entry) -> Size {
  match entry {
    :message(message) => message.arrival
    :loss(loss) => loss.arrival
    :closing(_) => panic("a closing entry has no arrival number")
  }
}

// A loss has the number of the last message that it stands for.
pub fn number_of(entry: Entry) -> Size {
  match entry {
    :message(message) => message.number
    :loss(loss) => loss.lost.messages
    :closing(_) => panic("a closing entry has no number")
  }
}

pub fn amount_of(texts: [List<u8>]) -> Amount {
  Amount { messages: texts.size, bytes: texts.sum(text => text.size) }
}
