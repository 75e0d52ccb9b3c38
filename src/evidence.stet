// Boils the records down to what each kind of piece did, and what it had the chance to do.
//
// The moves that were played eliminate rules, and every one of them is sifted. The chances only
// rank the rules that survive: a rule that permits many moves that nobody played is unlikely. For
// that, a turn only counts once, since a game that was copied twice or a stock opening is no fresh
// sign that a move was avoided.
import parallel
import random { Rng }
import ./board { Kind, Move, kind_count }
import ./ledger { Ledger, Tables }
import ./movement { Stride }
import ./position { Position, kind_of, side_bits }
import ./records { Records }
import ./repeats
import ./sieve { Profile, Sieve, hopeless }
import ./tape

// How many of a piece's turns are searched for its chances.
const sample_size = 2048

pub data Tally { profile: Profile, count: Int }

pub data PieceEvidence {
  kind: Kind,
  played: List<Tally>,    // The commonest come first.
  distinct: List<Tally>,  // These are the same moves, without the repeated turns.
  chances: List<Tally>,   // These are estimated from a sample of the distinct turns.
}

pub data Evidence {
  pieces: List<PieceEvidence>,  // These are the kinds that made a move which some rule permits.
  hopeless_moves: Int,
  ledgers: List<Ledger>,
}

// A position in which a piece was about to be moved.
data Turn { position: Position, mover: u8 }

type Collector {
  kind: Kind,
  played: Map<Profile, Int> = Map(),
  distinct: Map<Profile, Int> = Map(),
  turns: Int = 0,
  sample: List<Turn> = [],
}

pub fn gather(records: Records) -> Evidence {
  tables = Tables.new(records.shape)
  ledgers = repeats.marked_ledgers(records, tables)
  var collectors = List.filled_by(kind_count, kind => Collector { kind: u8(kind) })
  var hopeless_moves = 0
  for part in ledgers {
    for class, verdict in part.verdicts {
      if verdict.profile != hopeless and verdict.kind is some(kind) {
        collectors[kind].add(verdict.profile, part.counts[class], part.repeats[class])
      } else {
        hopeless_moves += part.counts[class]
      }
    }
  }

  var rng = random.new(0)  // The seed is fixed, so that the same records give the same report.
  for part in ledgers {
    var word: Size = 0, move = Move.blank()
    for volume in records.volumes_in(part.stretch) {
      start = Position.of(volume.start)
      for game, heading in volume.headings {
        var position = copy start, at = heading.first_word
        while at < volume.end_of(game) {
          is_fresh = part.labels[word + at] < ledger.repeat_bit
            and part.verdicts[part.class_at(word + at)].profile != hopeless
          at = tape.read_move(volume.words, at, records.shape, edit move)
          mover = position.mover(move)
          if is_fresh { collectors[kind_of(mover)].offer(position, mover, edit rng) }
          position.play(move)
        }
      }

      word += volume.words.size
    }
  }

  collectors.retain(collector => not collector.played.is_empty())
  strides = sieve.strides(records.shape)
  Evidence {
    pieces: parallel.map(collectors, collector => collector.finish(tables.sieve, strides)),
    hopeless_moves,
    ledgers,
  }
}

fn Collector.add(edit self, profile: Profile, moves: Int, repeated: Int) {
  @played.get_or_insert(profile, 0) += moves
  if moves > repeated { @distinct.get_or_insert(profile, 0) += moves - repeated }
}

// This is reservoir sampling, which gives every turn the same chance of being kept.
fn Collector.offer(edit self, position: Position, mover: u8, edit rng: Rng) {
  @turns += 1
  if @sample.size < sample_size {
    @sample.push(Turn { position, mover })
  } else {
    slot = rng.below(@turns)
    if slot < sample_size { @sample[slot] = Turn { position, mover } }
  }
}

fn Collector.finish(self, sifter: Sieve, strides: [Stride]) -> PieceEvidence {
  var chances = Map<Profile, Int>()
  for turn in @sample { turn.count_chances(sifter, strides, edit chances) }
  for _, edit count in chances { count = count * @turns / @sample.size }

  // The sample can miss a rare kind of move. It was played, so its chances weren't really 0, and a
  // rule that's made up to fit it shouldn't come free.
  for profile, _ in @played {
    chances.get_or_insert(profile, 0) += @turns / @sample.size - 1
  }

  PieceEvidence {
    kind: @kind,
    played: tallies(@played),
    distinct: tallies(@distinct),
    chances: tallies(chances),
  }
}

// Counts the moves that any rule would permit to any of the side's pieces of this kind. A capture
// of several pieces is left out, since each of its victims is counted alone.
fn Turn.count_chances(self, sifter: Sieve, strides: [Stride], edit chances: Map<Profile, Int>) {
  shape = @position.shape
  for from in shape.squares() {
    if @position.at(from) != @mover { continue }
    for stride in strides {
      to = shape.offset(from, stride.files, stride.ranks) else continue
      profile = sifter.profile(@position, Move { from, to })
      if profile == hopeless { continue }
      chances.increment(profile)
      if @position.at(to) != 0 { continue }
      movement.each_exposed_square(shape, from, to, victim => {
        if @position.at(victim) & side_bits & ~@mover == 0 { return }
        capture = sifter.profile(@position, Move { from, to, taken: [victim] })
        if capture != hopeless { chances.increment(capture) }
      })
    }
  }
}

fn tallies(counts: Map<Profile, Int>) -> List<Tally> {
  counts.map((profile, count) => Tally { profile, count }).sorted_by(tally => -tally.count)
}

// Counts the moves that a rule permits, given its own profile.
pub fn count_permitted(tallies: [Tally], rule: Profile) -> Int {
  tallies.sum(tally => if tally.profile.includes(rule) { tally.count } else { 0 })
}
