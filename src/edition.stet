// Writes the records out again, with their corrections and a note for each.
import ./choice { Choice }
import ./correction { Correction }
import ./parser { Site, line_ends }

// The corrections to one game, in the order of their moves. Games are counted from 0.
pub data Revision { game: Int, choices: List<Choice> }

// A move that's replaced. `doubt` is what its note says of any rivals.
data Slip { site: Site, number: Int, replacement: Text, doubt: Text }

// The output is made of these.
type Span = kept(Site) | corrected(Slip) | note(Slip)

// The text has to have been accepted, and the revisions have to be in order.
pub fn write(text: [u8], revisions: [Revision]) -> List<u8> {
  // The output is some spans that lose nothing of the text, one after another.
  claim any spans(_, _) returned all {
    lose_nothing(all, text) and result == all.flat_map(span => span.printed(text))
  }

  spans(text, slips_in(text, revisions)).flat_map(span => span.printed(text))
}

// Putting back the corrected moves and removing the notes gives the text. And each corrected move
// has a note, in the same order.
spec fn lose_nothing(all: [Span], text: [u8]) -> Bool {
  restored(all, text) == text and noted(all) == corrected(all)
}

spec fn restored(all: [Span], text: [u8]) -> [u8] {
  all.flat_map(span => match span {
    :kept(site) => bytes_at(site, text)
    :corrected(slip) => bytes_at(slip.site, text)
    :note(_) => []
  })
}

spec fn corrected(all: [Span]) -> [Slip] {
  all.flat_map(span => if span is :corrected(slip) { [slip] } else { [] })
}

spec fn noted(all: [Span]) -> [Slip] {
  all.flat_map(span => if span is :note(slip) { [slip] } else { [] })
}

spec fn bytes_at(site: Site, text: [u8]) -> [u8] {
  if site.end <= text.size { text[site.start..site.end] } else { [] }
}

fn Span.printed(self, text: [u8]) -> List<u8> {
  // What's kept is printed as it was, and a note quotes its move as it was.
  claim if self is :kept(site) { result == bytes_at(site, text) }
  claim if self is :note(slip) {
    result == "  # move {slip.number} was ".bytes + bytes_at(slip.site, text) + slip.doubt.bytes
  }

  match self {
    :kept(site) => copy text[site.start..site.end]
    :corrected(slip) => copy slip.replacement.bytes
    :note(slip) =>
      concat(["  # move {slip.number} was ", text[slip.site.start..slip.site.end], slip.doubt])
  }
}

fn slips_in(text: [u8], revisions: [Revision]) -> List<Slip> {
  games = revisions.map(revision => revision.game)
  var slips = List<Slip>()
  for at, sites in parser.find_moves(text, games) {
    for choice in revisions[at].choices {
      doubt = if choice.first_rival is some(rival) {
        next = "move {rival.at + 1} as {spelled(rival, text, sites)}"
        " (1 of {choice.rival_count + 1}; next is {next})"
      } else {
        ""
      }

      slips.push(Slip {
        site: sites[choice.made.at],
        number: choice.made.at + 1,
        replacement: spelled(choice.made, text, sites),
        doubt,
      })
    }
  }

  slips
}

// A move can be written in just one way, but for the case of its promotion's letter.
fn spelled(correction: Correction, text: [u8], sites: [Site]) -> Text {
  var notation = correction.move.notation()
  if correction.move.promotion is not none {
    _ = notation.pop()
    notation.push(text[sites[correction.at].end - 1])
  }

  notation
}

fn spans(text: [u8], slips: [Slip]) -> List<Span> {
  claim lose_nothing(result, text)

  // The slips from `waiting` on get their notes when there are no more on their line.
  var all = List<Span>(), done: Size = 0, waiting: Size = 0
  for at, slip in slips {
    invariant done <= text.size and restored(all, text) == text[..done]
    invariant waiting <= at and (at < slips.size or waiting == at)
    invariant corrected(all) == slips[..at] and noted(all) == slips[..waiting]

    next = slips.get(at + 1)?.site.start else text.size
    end = slip.site.end + text[slip.site.end..next].find_in_or_end(line_ends)
    add_slip(edit all, text, Site { start: done, end }, slip)
    done = end
    if done < next or at + 1 == slips.size {
      add_notes(edit all, slips[waiting..at + 1])
      waiting = at + 1
    }
  }

  all.push(:kept(Site { start: done, end: text.size }))
  all
}

// Adds a stretch of the text that has one slip in it.
fn add_slip(edit all: List<Span>, text: [u8], stretch: Site, slip: Slip) {
  require stretch.end <= text.size
  claim restored(all, text) == restored(old all, text) + text[stretch.start..stretch.end]
  claim corrected(all) == corrected(old all) + [slip] and noted(all) == noted(old all)

  all.push(:kept(Site { start: stretch.start, end: slip.site.start }))
  all.push(:corrected(slip))
  all.push(:kept(Site { start: slip.site.end, end: stretch.end }))
}

fn add_notes(edit all: List<Span>, slips: [Slip]) {
  claim every text: [u8] { restored(all, text) == restored(old all, text) }
  claim corrected(all) == corrected(old all) and noted(all) == noted(old all) + slips

  for slip in slips { all.push(:note(slip)) }
}
