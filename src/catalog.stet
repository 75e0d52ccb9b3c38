// The candidate rules. They never depend on the records, so more records can't bring one back.
import ./board { Board, Move }
import ./movement { Capture, Gait, Heading, Stride, Zone }

const base_price = 6

pub data Rule { gait: Gait, heading: Heading, capture: Capture, zone: Zone }
  where gait.is_line == heading.is_line

pub const all_rules: List<Rule> = list_rules()

pub fn list_rules() -> List<Rule> {
  // The catalog is just the sensible rules.
  claim every rule: Rule { result.has(rule) == rule.is_sensible() }

  var rules = List<Rule>()
  for z, zone in Zone.all {
    for c, capture in Capture.all {
      // Like the inner loop, this one has listed every rule that comes before its place.
      invariant has_those_before(rules, z, c, 0, 0)

      for g, gait in Gait.all {
        for h, heading in Heading.all {
          invariant has_those_before(rules, z, c, g, h)

          if gait.is_line != heading.is_line { continue }
          rule = Rule { gait, heading, capture, zone }
          if rule.is_sensible() { rules.push(rule) }
        }
      }
    }
  }

  rules
}

spec fn has_those_before(rules: [Rule], zone: Int, capture: Int, gait: Int, heading: Int) -> Bool {
  every rule: Rule {
    place = (Int(rule.zone), Int(rule.capture), Int(rule.gait), Int(rule.heading))
    rules.has(rule) == (rule.is_sensible() and place < (zone, capture, gait, heading))
  }
}

pub fn Rule.is_sensible(self) -> Bool {
  match @capture.style {
    some(:hopping) => @gait.is_hop
    some(:approach | :withdrawal) => @gait.is_line
    some(:landing | :flanking) | none => true
  }
}

// Returns roughly how many bits it takes to describe the rule.
pub fn Rule.price(self) -> Int {
  base_price + @gait.price + @heading.price + @capture.price + @zone.price
}

// Says whether the piece on the move's first square could make it, if this were one of its rules.
pub fn Rule.permits(self, position: Board, move: Move) -> Bool {
  // No rule explains nonsense.
  claim if result {
    position.shape.has(move.from) and position.shape.has(move.to)
  }

  claim if result {
    position.at(move.from) is some(mover)
      and move.to != move.from
      and not position.has_friend(move.to, mover.side)
      and every victim in move.taken { position.has_enemy(victim, mover.side) }
  }

  side = position.at(move.from)?.side else return false
  @heading.allows(side, Stride.between(move.from, move.to))
    and position.fault(move) is none
    and @gait.allows(position, move)
    and @capture.allows(position, side, move)
    and @zone.allows_start(position.shape, side, move.from)
    and @zone.allows_end(position.shape, side, move.to)
}

pub fn Rule.description(self) -> Text {
  text = "{@gait.phrase} {@heading.phrase}, {@capture.phrase}"
  if @zone == :anywhere { text } else { "{text}, {@zone.phrase}" }
}

// Finds the rule that has this description.
pub fn Rule.parse(text: Str) -> Rule? {
  all_rules.first_where(rule => text.starts_with(rule.gait.phrase) and rule.description() == text)
}
