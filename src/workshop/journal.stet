// What has happened lately, as the Orders page tells it.
part of workshop

const journal_size = 40
const large_scrap_area = 30

pub type Tone = plain | good | bad
pub data Entry { tick: Size, tone: Tone, text: Text }

fn Workshop.note(edit self, tone: Tone, take text: Text) {
  if @journal.size >= journal_size { @journal.remove(0) }
  @journal.push(Entry { tick: @now, tone, text })
}

// Gives each large one of these scraps a line in the journal, and returns the last such line.
fn Workshop.tell_of_waste(edit self, lost: [Piece]) -> Text? {
  claim @has_told_of(lost)

  lines = lost.filter(scrap => scrap.area() >= large_scrap_area).map(waste_line)
  for at, line in lines {
    invariant @journal.size >= min(at, 40)
      and every back in 1..=min(at, 40) { @journal[@journal.size - back].text == lines[at - back] }

    @note(:bad, line)
  }

  lines.last()
}

fn waste_line(scrap: Piece) -> Text {
  "The basket was full, and {scrap.size_text()} of {scrap.fabric.title} went to waste."
}

// Says that the journal ends with a line for each of these scraps that has 30 squares or more, in
// their order, as far as its 40 lines allow.
spec fn Workshop.has_told_of(self, lost: [Piece]) -> Bool {
  large = lost.filter(scrap => scrap.length * scrap.width >= 30)
  @journal.size >= min(large.size, 40) and every back in 1..=min(large.size, 40) {
    @journal[@journal.size - back].text == waste_line(large[large.size - back])
  }
}
