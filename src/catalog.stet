// The candidate rules. They never depend on the records, so more records can't bring one back.
import ./board { Board, Move }
import ./movement { Capture, Gait, Heading, Stride, Zone }

const base_price = 6

pub data Rule { gait: Gait, heading: Heading, capture: Capture, zone: Zone }
  where gait.is_line == heading.is_line

pub const all_rules: List<Rule> = list_rules()

fn list_rules() -> List<Rule> {
  var rules = List<Rule>()
  for zone in Zone.all {
    for capture in Capture.all {
      for gait in Gait.all {
        for heading in Heading.all {
          if gait.is_line != heading.is_line { continue }
          rule = Rule { gait, heading, capture, zone }
          if rule.is_sensible() { rules.push(rule) }
        }
      }
    }
  }

  rules
}

fn Rule.is_sensible(self) -> Bool {
  match @capture.style {
    some(:hopping) => @gait.is_hop
    some(:approach | :withdrawal) => @gait.is_line
    some(:landing | :flanking) | none => true
  }
}

// Returns roughly how many bits it takes to describe the rule.
pub fn Rule.price(self) -> Int {
  base_price + @gait.price + @heading.price + @capture.price + @zone.price
}

// Says whether the piece on the move's first square could make it, if this were one of its rules.
pub fn Rule.permits(self, position: Board, move: Move) -> Bool {
  // No rule explains nonsense.
  claim if result {
    position.shape.has(move.from) and position.shape.has(move.to)
  }

  claim if result {
    position.at(move.from) is some(mover)
      and move.to != move.from
      and not position.has_friend(move.to, mover.side)
      and every victim in move.taken { position.has_enemy(victim, mover.side) }
  }

  side = position.at(move.from)?.side else return false
  @heading.allows(side, Stride.between(move.from, move.to))
    and position.fault(move) is none
    and @gait.allows(position, move)
    and @capture.allows(position, side, move)
    and @zone.allows_start(position.shape, side, move.from)
    and @zone.allows_end(position.shape, side, move.to)
}

pub fn Rule.description(self) -> Text {
  text = "{@gait.phrase} {@heading.phrase}, {@capture.phrase}"
  if @zone == :anywhere { text } else { "{text}, {@zone.phrase}" }
}

// Finds the rule that has this description.
pub fn Rule.parse(text: Str) -> Rule? {
  all_rules.first_where(rule => text.starts_with(rule.gait.phrase) and rule.description() == text)
}
