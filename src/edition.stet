// Writes the records out again, with their corrections and a note for each.
import ./choice { Choice }
import ./correction { Correction }
import ./load
import ./parser { Site, line_ends }

// The corrections to one game, in the order of their moves. Games are counted from 0.
pub data Revision { game: Int, choices: List<Choice> }

// A move that's replaced. `doubt` is what its note says of any rivals.
data Slip { site: Site, number: Int, replacement: Text, doubt: Text }

// The output is made of these.
type Span = kept(Site) | corrected(Slip) | note(Slip)

// The text has to have been accepted, and the revisions have to be in order.
pub fn write(text: [u8], revisions: [Revision]) -> List<u8> {
  var output = List<u8>()
  for span in spans(text, slips_in(text, revisions)) {
    match span {
      :kept(site) => output.extend(text[site.start..site.end])
      :corrected(slip) => output.extend(slip.replacement)
      :note(slip) => {
        was = text[slip.site.start..slip.site.end]
        output.extend(concat(["  # move {slip.number} was ", was, slip.doubt]))
      }
    }
  }

  output
}

fn slips_in(text: [u8], revisions: [Revision]) -> List<Slip> {
  games = revisions.map(revision => revision.game)
  var slips = List<Slip>()
  for at, sites in parser.find_moves(text, load.first_line_start(text), games) {
    for choice in revisions[at].choices {
      doubt = if choice.first_rival is some(rival) {
        next = "move {rival.at + 1} as {spelled(rival, text, sites)}"
        " (1 of {choice.rival_count + 1}; next is {next})"
      } else {
        ""
      }

      slips.push(Slip {
        site: sites[choice.made.at],
        number: choice.made.at + 1,
        replacement: spelled(choice.made, text, sites),
        doubt,
      })
    }
  }

  slips
}

// A move can be written in just one way, but for the case of its promotion's letter.
fn spelled(correction: Correction, text: [u8], sites: [Site]) -> Text {
  var notation = correction.move.notation()
  if correction.move.promotion is not none {
    _ = notation.pop()
    notation.push(text[sites[correction.at].end - 1])
  }

  notation
}

fn spans(text: [u8], slips: [Slip]) -> List<Span> {
  var all = List<Span>(), notes = List<Span>(), done: Size = 0
  for at, slip in slips {
    all.push(:kept(Site { start: done, end: slip.site.start }))
    all.push(:corrected(slip))
    notes.push(:note(slip))

    // The notes wait until there are no more slips on their line.
    next = slips.get(at + 1)?.site.start else text.size
    done = slip.site.end + text[slip.site.end..next].find_in_or_end(line_ends)
    all.push(:kept(Site { start: slip.site.end, end: done }))
    if done < next or at + 1 == slips.size { all.append(replace(edit notes, [])) }
  }

  all.push(:kept(Site { start: done, end: text.size }))
  all
}
