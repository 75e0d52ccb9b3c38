// Searches for each piece's readings, and picks those that make the best use of a limit on errors.
//
// A reading only counts its own piece's errors, without the hopeless moves that no rule explains.
// Every other count of errors here is for all of the records, and includes those.
import parallel
import ./board { kind_count }
import ./cover { Cover }
import ./evidence { Evidence }
import ./readings { Dossier, error_price }
import ./search { Found }

pub type Survey { ladders: List<Ladder>, hopeless_moves: Int }

// The readings of one piece that have been found, from the likeliest to one with the fewest errors.
data Ladder { dossier: Dossier, fewest: Cover, rungs: List<Found> }

pub data Finding { dossier: Dossier, reading: Cover, is_cut_short: Bool }

// A reading for each piece, and the errors that they leave.
pub data Selection { findings: List<Finding>, errors: Int }

// What the searches found before there was a limit to keep within.
pub data Outlook {
  fewest_errors: Int,
  errors_with_no_limit: Int,
  fewest_by_kind: [Int; kind_count],  // These are the pieces' own, without the hopeless moves.
}

pub fn Survey.new(gathered: Evidence, rules_per_piece: Int) -> Survey {
  ladders = parallel.map(gathered.pieces, piece => Ladder.new(Dossier.new(piece, rules_per_piece)))
  Survey { ladders, hopeless_moves: gathered.hopeless_moves }
}

pub fn Survey.outlook(self) -> Outlook {
  var fewest_by_kind = [0; kind_count]
  for ladder in @ladders {
    fewest_by_kind[ladder.dossier.kind] = ladder.fewest.errors.all
  }

  Outlook {
    fewest_errors: @hopeless_moves + fewest_by_kind.sum(),
    errors_with_no_limit: @errors_with_no_limit(),
    fewest_by_kind,
  }
}

fn Survey.errors_with_no_limit(self) -> Int {
  @hopeless_moves + @ladders.sum(ladder => ladder.rungs[0].cover.errors.all)
}

// The limit mustn't be below the fewest errors.
pub fn Survey.select(take self, limit: Int) -> Selection {
  if @errors_with_no_limit() > limit { @ladders.parallel_each((_, edit ladder) => ladder.extend()) }
  choices = @ladders.map(ladder => ladder.rungs.map(rung => rung.cover))
  share = share_errors(choices, @hopeless_moves, limit)
  var selection = Selection { findings: [], errors: share.errors }
  for at, ladder in take @ladders { selection.findings.push(ladder.finding(share.picks[at])) }
  selection.spend_spare_errors(limit)
  selection
}

fn Ladder.new(take dossier: Dossier) -> Ladder {
  fewest = dossier.fewest_errors()
  likeliest = dossier.likeliest(error_price, fewest)
  Ladder { dossier, fewest, rungs: [likeliest] }
}

// Raises the price of an error until the reading has as few as it can. That must happen by the time
// that one error costs more than all of `fewest`'s rules, since each search starts from it.
fn Ladder.extend(edit self) {
  var times = 1.0
  while @rungs[@rungs.size - 1].cover.errors.all > @fewest.errors.all {
    times *= 4.0
    @rungs.push(@dossier.likeliest(@dossier.raised_price(times), @fewest))
  }
}

fn Ladder.finding(take self, pick: Int) -> Finding {
  rung = copy @rungs[pick]
  Finding { dossier: take @dossier, reading: rung.cover, is_cut_short: rung.is_cut_short }
}

// A ladder has gaps, so some errors may be left over that would buy a piece a likelier reading.
fn Selection.spend_spare_errors(edit self, limit: Int) {
  var is_settled = false
  while not is_settled {
    is_settled = true
    for edit finding in @findings {
      other_errors = @errors - finding.reading.errors.all
      polished = finding.dossier.polish(finding.reading, limit - other_errors)
      if polished == finding.reading { continue }
      @errors = other_errors + polished.errors.all
      finding.reading = polished
      is_settled = false
    }
  }
}

data Share { picks: List<Int>, errors: Int, total: F64 }

// Picks one of each piece's readings, for the lowest total within the limit. There has to be a way
// to keep within it.
fn share_errors(choices: [List<Cover>], hopeless_moves: Int, limit: Int) -> Share {
  var shares: List<Share> = [Share { picks: [], errors: hopeless_moves, total: 0.0 }]
  for readings in choices {
    var longer = List<Share>()
    for share in shares {
      for pick, reading in readings {
        errors = share.errors + reading.errors.all
        total = share.total + reading.total(error_price)
        if errors <= limit {
          longer.push(Share { picks: share.picks + [pick], errors, total })
        }
      }
    }

    // A share is only worth its errors if it's cheaper than all that have fewer.
    longer.sort_by(share => (share.errors, share.total))
    shares.clear()
    for share in take longer {
      if shares.last() is some(last) and last.total <= share.total { continue }
      shares.push(share)
    }
  }

  shares.pop() else panic("the limit is below the fewest errors")
}
