// The staff's list of seal phrases.
import unicode

// A seal phrase doesn't count where it's part of an exception, as 押印 is of 押印を要しない.
pub data Phrases { seals: List<Text> = [], exceptions: List<Text> = [] }

pub type Invalid = no_phrases | idle_exception(Text)

pub Invalid is Shown {
  fn text(self) -> LogLine {
    match self {
      :no_phrases => "it has no seal phrases"
      :idle_exception(exception) => "the exception {exception} has no seal phrase in it"
    }
  }
}

// Reads a phrase from each line. An exception begins with ! and a comment with #, in either width.
pub fn parse(text: Str) -> Phrases {
  var list = Phrases {}
  for untrimmed in text.trim_prefix("\u{feff}").lines() {
    line = unicode.trim(untrimmed)
    var rest = line
    match rest.next_char() else continue {
      '#' | '＃' => {}
      '!' | '！' => list.exceptions.push(unicode.trim(rest))
      else => list.seals.push(line)
    }
  }

  // With no phrases, the report would say that every seal is gone.
  if list.seals.is_empty() { fail Invalid.no_phrases }
  for exception in list.exceptions {
    if not list.seals.any(seal => exception.contains(seal)) {
      fail Invalid.idle_exception(exception)
    }
  }

  list
}

// The lines of a clause's text that demand a seal.
pub fn Phrases.demanding_lines(self, text: Str) -> List<Text> {
  text.lines().filter(line => @demands_seal(line)).map(line => copy line)
}

pub fn Phrases.demands_seal(self, line: [u8]) -> Bool {
  claim result == any seal in @seals {
    any at in 0..line.size { @counts_at(line, seal, at) }
  }

  @seals.any(seal => @has_unexcused(line, seal))
}

spec fn Phrases.counts_at(self, line: [u8], seal: [u8], at: Int) -> Bool {
  appears_at(line, seal, at)
    and every exception in @exceptions { not covers(line, exception, at, at + seal.size) }
}

fn Phrases.has_unexcused(self, line: [u8], seal: [u8]) -> Bool {
  claim result == any at in 0..line.size { @counts_at(line, seal, at) }

  first = line.find_bytes(seal) else return false
  for at in first..line.size {
    invariant every earlier in 0..at { not @counts_at(line, seal, earlier) }

    counts = line[at..].starts_with(seal)
      and not @exceptions.any(exception => is_within(line, exception, at, at + seal.size))
    if counts { return true }
  }

  false
}

spec fn covers(line: [u8], exception: [u8], start: Int, end: Int) -> Bool {
  any at in 0..line.size {
    appears_at(line, exception, at) and at <= start and end <= at + exception.size
  }
}

// Whether line[start..end] lies within an occurrence of the exception.
fn is_within(line: [u8], exception: [u8], start: Size, end: Size) -> Bool {
  require start < line.size
  claim result == covers(line, exception, start, end)

  any at in max(end - exception.size, 0)..start + 1 { line[at..].starts_with(exception) }
}
