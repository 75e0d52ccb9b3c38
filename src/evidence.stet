// Boils the records down to what each kind of piece did, and what it had the chance to do.
//
// The moves that were played eliminate rules, and every one of them is sifted. The chances only
// rank the rules that survive: a rule that permits many moves that nobody played is unlikely. For
// that, a turn only counts once, since a game that was copied twice or a stock opening is no fresh
// sign that a move was avoided.
import parallel
import ./board { Kind, kind_count }
import ./chances { Chances, Chart }
import ./ledger { Ledger, Tables }
import ./position { Position, kind_of }
import ./records { Bookmark, Place, Records, Stretch }
import ./repeats
import ./replay { Replay, chunk_words }
import ./sample
import ./sieve { Profile }

// How many of a piece's turns are searched for its chances.
const sample_size = 2048

pub data Tally { profile: Profile, count: Int }

pub data PieceEvidence {
  kind: Kind,
  move_count: Int,        // This includes its hopeless moves, which the tallies leave out.
  played: List<Tally>,    // The commonest come first.
  distinct: List<Tally>,  // These are the same moves, without the repeated turns.
  chances: List<Tally>,   // These are estimated from a sample of the distinct turns.
}

pub data Evidence {
  pieces: List<PieceEvidence>,  // These are the kinds that made a move which isn't hopeless.
  hopeless_moves: Int,
  ledgers: List<Ledger>,
}

type Collector {
  kind: Kind,
  move_count: Int = 0,
  played: Map<Profile, Int> = Map(),
  distinct: Map<Profile, Int> = Map(),
}

pub fn gather(records: Records) -> Evidence {
  claim ledger.are_true_to(result.ledgers, records)

  tables = Tables.new(records.shape)
  chart = Chart.new(records.shape, tables.sieve)
  ledgers = repeats.marked_ledgers(records, tables)
  var collectors = List.filled_by(kind_count, kind => Collector { kind: u8(kind) })
  var hopeless_moves = 0
  for part in ledgers {
    for class, verdict in part.verdicts {
      if verdict.kind is some(kind) { collectors[kind].move_count += part.counts[class] }
      if verdict.explicable_kind() is some(kind) {
        collectors[kind].add(verdict.profile, part.counts[class], part.repeats[class])
      } else {
        hopeless_moves += part.counts[class]
      }
    }
  }

  picked = sample.pick(ledgers, sample_size)
  sampled = parallel.filled_by(ledgers.size, at => {
    var by_kind = List.filled(kind_count, Chances.new())
    each_turn(records, ledgers[at].stretch, picked[at], (position, mover) => {
      by_kind[kind_of(mover)].add_turn(chart, position, mover)
    })

    by_kind
  })

  collectors.retain(collector => not collector.played.is_empty())
  Evidence {
    pieces: parallel.map(collectors, collector => collector.finish(chart, sampled)),
    hopeless_moves,
    ledgers,
  }
}

fn Collector.add(edit self, profile: Profile, moves: Int, repeated: Int) {
  @played.get_or_insert(profile, 0) += moves
  if moves > repeated { @distinct.get_or_insert(profile, 0) += moves - repeated }
}

// Replays the games as far as each of these words, and visits the position and the piece to move.
inline fn each_turn(records: Records, stretch: Stretch, words: [Size], visit: fn(Position, u8)) {
  var start = Position { shape: records.shape }, replay = Replay.new(records.shape)
  var last: Place? = none, bookmark = Bookmark.new(stretch)
  for index in 0..words.size {
    place = records.place_of(words, index, edit bookmark)
    volume = records.volumes[place.volume]
    if last?.volume != place.volume { start = Position.of(volume.start) }
    var at = place.game_start
    if last is some(earlier) and earlier.game == place.game {
      at = earlier.word
    } else {
      replay.position.restart(start)
    }

    while at < place.word {
      size = min(place.word - at, chunk_words)
      replay.load(volume.words[at..], size)
      at += replay.play(volume.words[at..], 0, size)
    }

    visit(replay.position, replay.position.mover(records.move_at(place.volume, place.word)))
    last = place
  }
}

fn Collector.finish(self, chart: Chart, sampled: [List<Chances>]) -> PieceEvidence {
  turns = @distinct.values().sum()
  in_sample = min(turns, sample_size)
  var chances = Map<Profile, Int>()
  for by_kind in sampled { by_kind[@kind].add_to(chart, edit chances) }
  for _, edit count in chances { count = count * turns / in_sample }

  // The sample can miss a rare kind of move. It was played, so its chances weren't really 0, and a
  // rule that's made up to fit it shouldn't come free.
  for profile, _ in @played { chances.get_or_insert(profile, 0) += turns / in_sample - 1 }

  PieceEvidence {
    kind: @kind,
    move_count: @move_count,
    played: tallies(@played),
    distinct: tallies(@distinct),
    chances: tallies(chances),
  }
}

fn tallies(counts: Map<Profile, Int>) -> List<Tally> {
  counts.map((profile, count) => Tally { profile, count }).sorted_by(tally => -tally.count)
}
